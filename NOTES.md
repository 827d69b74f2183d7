# Notes

## Rules that must always hold

### Firm and optional rules
- No planned slot breaks a firm rule, even if that leaves it empty. Every optional rule that was
  relaxed is listed beside its slot, and no other rule is. Both hold whether the tracks involved are
  aired, kept, pinned, premieres or new.
- Optional rules give way in the editor's order, and only when the slot has no better track or its
  track is kept, pinned or having its premiere.

### Performers and songs
- A performer, lead or guest, never comes back too soon unreported: not in the next hour, after
  midnight or in the next week. That holds in every spelling that README.md or these notes give, and
  whatever filler or suffix is beside the name.
- Another recording of a song counts as that song, in each of those spellings too.

### Slots and rotation
- Every slot of the pattern is in the playlist, and holds only a track of its own category. Before
  `--from`, the aired rows take the place of the slots.
- Songs take turns, and none repeats in a slot that an unheard song could take at no cost. The same
  one doesn't open every morning, unless the editor's rules and their order, or the tracks that are
  kept, pinned, held or having their premiere, leave no other. README.md says when that is, and where
  the search falls short.

### Blank cells
- A filler in a `guests`, `song` or `premiere` cell plans the same week as a blank does, and a library
  with no `premiere` column gets the same answers as one whose column is blank.

### Revisions and premieres
- What has aired is never changed.
- A revision moves no track without one of the reasons in README.md, and lists every change.
- No track is planned before its premiere, whether it's new, kept or pinned.
- A revision never gives a second premiere to a track that has had one, and never drops one from the
  line that hasn't.

## Other rules that a user would notice

### Time and the pattern's rules
- Slots start on whole minutes, and spacing is measured between their starts. A service whose tracks
  run shorter than their slots should allow for that in its spacing.
- Every day has 24 hours, so a change of the clocks is ignored.
- When two plays are too close, the relaxed rule is listed beside the later one.
- A spacing rule that has to give way is bent by as few minutes as possible, even if that relaxes a
  rule that's listed above it.
- A rule with `for` applies when either of the two plays is in one of its categories.
- For mood rules, tracks on each side of an empty slot or a silent hour follow one another.
- A `for` that names a category that no hour plays is refused. So is a mood that no track has, if it
  holds a day, a time such as "22:00", "10pm" or "midnight", or a word such as "after", "on", "for"
  or "or", as in `no sad after loud for new`.
- Any other mood that no track has is accepted, even in a firm rule. So `no loud after dark` or a
  misspelled mood forbids nothing, and the exit code can be 0.

### Choosing tracks
- The same files and options always give the same week.
- The hardest slots are those with the fewest songs or lead artists to choose from, once the hour's
  banned moods and the tracks that are still held are left out.
- If filling those first leaves a slot empty or relaxes a rule, the week is also tried in order of
  time, up to 8 times. The try with the fewest empty slots is kept, and among those the one that bends
  the rules least, taking the last to give way first. A try that doesn't help is the last, unless some
  category has from 1 to 300 empty slots. So a week that only relaxes rules may get fewer than 8.
- Rules come before rotation. Among the tracks that suit the rules best, the song that has rested
  longest plays, so a song whose artist is always on may not get a turn.
- When an unheard song replaces a repeat, aired rows count as plays of the week, and the earliest slot
  that it could take goes first. A song that plays once keeps its slot, even if it was heard the week
  before.

### Titles and songs
- Names of songs and performers ignore case, accents and punctuation.
- A bracket or a spaced dash after the first word always starts an ending, so "Rain (On Me)" is
  "Rain", and only the `song` column can join it to "Rain On Me". No other punctuation starts one, so
  that column is also needed for "Rain: Live" and "Rain—Live", and to join "(Just Like) Rain" to
  "Rain".
- "〈", "《" and "<" are brackets too, but "<" only if a ">" of its own follows. So "Rain <3 You <Live>"
  is "Rain <3 You".
- A title's first word never starts an ending, so "Ft. Worth Blues feat. Cy" is "Ft. Worth Blues".

### Credits and performers
- A credit is split at commas, "&", "and", "with", "x", "vs", "versus" and the like. Up to 8 pieces
  that only punctuation parts are also read as one name, so "AC/DC" is spaced from "AC-DC", and
  "Ann, Lee" from "Ann Lee".
- A suffix such as ", Jr." has to be a whole part, with no punctuation but dots, so "Ann, Jr. Walker"
  and "Ann, SR-71" each credit two. The name that it follows has to be in the same cell, with no ";"
  or line break between them, and a filler isn't a name. So "JR" is a performer in "n/a, JR". A
  bracket may come between, or a comma before "and", as in "Ann, Bo, and Friends".
- "X Jr", "The The Jr" and "!!! Jr" are read as "JR". So that they're still spaced from "X, Jr." and
  the like, "Jr" and "Sr" count as performers after those few names.
- A title's credit runs to a spaced dash, or to the brackets that follow it. So "Rain (feat. Cy (UK)
  & Bo) (Live)" credits Cy and Bo, and "Rain (feat. Cy - Bo)" only Cy. It goes on past a dash right
  after "feat", and past a bracket where a name is due, as in "Rain feat. Bo & [Alexandros]". So "No
  Mean Feat (Live)" has a guest called "Live".

### Cells and files
- Categories, moods and column names ignore case, width and invisible characters. A comma or a line
  break parts moods and guests as ";" does.
- A filler ignores width and invisible characters too, and has to be the whole cell. So "Bo; -" still
  has a guest called "-". A row that holds nothing but fillers is skipped, as a blank one is.
- Cells are copied to the playlists as they are, with no marks to stop a spreadsheet reading a formula.
- `--out` replaces an existing file, all at once, but never one of the inputs.

### Earlier weeks
- A play from an earlier week takes the library's current tags if its id, its title and one of its
  performers still match, and otherwise those in its own row. If the id and title match, the
  performers in both count.
- Those current tags include the category, so a rule `for new` stops covering last week's plays of a
  track that's now a favorite.
- A play on or after the start date is refused, and one that two files list counts once.

### The note
- A category is too thin if any of its slots is empty or has a relaxed rule.
- A song that the rules gave no turn is counted as unplayed.
- Lead artists are counted by their first piece, so to the note "AC/DC" and "AC-DC" are two.
- It points out a mood that no track has, a category that no hour plays and an unknown column.

### Revisions
- An open slot that would part two kept or pinned tracks for a firm mood rule is filled before any
  other, and those that pins need come first. If no track is found for it, the last kept track in the
  clash goes. If the clash has no kept track, the pin is refused: a kept track elsewhere isn't moved
  to let that slot be filled.
- A slot that can only be filled once a kept track has gone is filled then. Say a calm and a loud track
  are kept around an open slot whose tracks are all calm, under `no loud after calm`. The loud one
  goes, with that rule as its reason, although the two were only neighbors while the slot was empty.
- The library isn't asked for a cell that an aired row lacks, since the id may have gone to another
  track.
- Aired rows are written in order of time, under the playlist's usual columns. A column that the kept
  file lacks is blank in them, and one that the editor added is left out.
- If more rows than slots share a minute, the last of them have no such slot. A row with a blank id
  and no slot is dropped without being listed.
- Giving the same pin twice is fine. A pin of the track that's kept there isn't a change.

### Premieres
- A premiere waits for firm rules only on account of the hour, earlier weeks, aired plays, pins and
  premieres in earlier slots. New tracks give way to it as they do to a pin, even if that leaves their
  slots empty.
- It also waits if a firm mood rule would be broken across slots that can't be filled. If it's only a
  kept track elsewhere that keeps them from being filled, that stays, and no premiere gets that slot.
- While a premiere waits, the next in turn may have the slot. The note doesn't remark on the wait.
- A pin of a premiere's own track is its premiere if it hasn't had a slot by then, and otherwise a
  second play.
