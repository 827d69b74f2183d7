# playlists

Expands an editor's hourly pattern of song categories into a week of playlists. It fills the hardest
slots first, rotates through each category, spaces out artists and moves repeats around the day.

Build it with `stet build`, and then plan a week and the one after it:

    tmp/main example/pattern.txt example/tracks.csv --start 2027-01-11 --out tmp/week1.csv
    tmp/main example/pattern.txt example/tracks.csv --start 2027-01-18 --out tmp/week2.csv --after tmp/week1.csv

The playlists are one CSV file, with a row for each slot. Its last column lists the optional rules
that were relaxed there. A note on which categories are too thin is printed, with lines such as:

    Too thin: new
    - "song spacing 7h" needs at least 10 songs, and it has 7.

`--after` carries spacing and rotation on from an earlier week, and may be repeated. Rules only see
the weeks that are given, so the note says if one looks back further.

The exit code is 0 for a full week, 1 if firm rules, held tracks or a lack of tracks left slots empty,
2 for bad input and 3 if the output couldn't be written.

## Revising a week
Say that you pull track 201 on Wednesday afternoon. This changes only the slots that still had it:

    grep -v '^201,' example/tracks.csv > tmp/tracks.csv
    tmp/main example/pattern.txt tmp/tracks.csv --start 2027-01-11 --out tmp/week1b.csv \
      --keep tmp/week1.csv --from "2027-01-13 14:00"

The note then ends with `No changes.`, or with every row or slot whose id changed:

    Changes
    - 2027-01-14 15:50: 201 -> 152 (not in the library)
    - 2027-01-17 07:50: 201 -> 113 (not in the library)

Next, pin track 107 on Sunday night:

    tmp/main example/pattern.txt tmp/tracks.csv --start 2027-01-11 --out tmp/week1c.csv \
      --keep tmp/week1b.csv --from "2027-01-13 14:00" --pin "2027-01-17 23:10=107"

Then revise the week after it, which was already planned, to fit both. Give `--after` only the latest
version of the first week, or the plays of both versions will count.

    tmp/main example/pattern.txt tmp/tracks.csv --start 2027-01-18 --out tmp/week2b.csv \
      --keep tmp/week2.csv --after tmp/week1c.csv

**`--keep FILE`** starts from this week's playlists, which you may have edited. Rows match slots by
`date` and `time`, in order if they share a minute. The `id` alone chooses the track, and no other
column is needed. A kept track stays in its slot unless one of these applies, and the first is listed:

| Reason | |
|-|-|
| `no such slot` | The pattern no longer has the slot. |
| `pinned` | A pin puts another track there. This is the reason for any change that a pin makes in its slot. |
| `premiere` | A premiere takes the slot. This is the reason for any change in an unpinned slot that one takes. |
| `not in the library` | No track has that id. |
| `wrong category` | The track isn't in the slot's category. |
| `before its premiere` | The slot starts before the track's premiere. |
| A firm rule, in quotes | The track breaks it, alone or with earlier weeks, aired plays, pins, premieres, or kept tracks that stay before it. Of several, it's the first in the pattern. |

Freed slots are filled as usual around what stays. So are those with a blank id or no row, whose reason
is `was empty`. A slot stays empty rather than move a kept track, and tracks with open slots between
them are neighbors for a mood rule only if those slots can't be filled. Optional rules never move a
kept or pinned track, and the `relaxed` column is worked out afresh.

**`--from TIME`** needs `--keep`, and says that the rows before that time have aired. They're copied as
they stand, whatever the library and pattern now say. They count for rules and rotation like plays from
`--after`, and need the same cells: id, title, artist and category. The note's counts and the exit code
cover only the slots from that time on, but "Worth checking" covers the whole week.

**`--pin TIME=ID`** puts a track in the first slot that starts at that minute. It may be repeated, and
works with or without `--keep`. Kept tracks give way to a pin, even earlier ones.

These are bad input:
- A kept row whose date or time is unreadable or outside the week, or an `--out` that is the kept file.
- A `--from` outside the week, after its last slot, or without `--keep`.
- A pin with no slot still to be planned, an unknown id or the wrong category, or two for one slot that
  differ.
- A pin before its track's premiere.
- A pin that breaks a firm rule, alone or with earlier weeks, aired plays or other pins.

## Premieres
Say that a single comes out on Friday at 08:00. Add it to the library with that time under `premiere`:

    sed '1s/$/,premiere/; 2,$s/$/,/' example/tracks.csv > tmp/single.csv
    echo '202,First Light,Lena Marsh,,,new,bright,2027-01-15 08:00' >> tmp/single.csv
    tmp/main example/pattern.txt tmp/single.csv --start 2027-01-11 --out tmp/friday.csv

Track 202 first plays on Friday at 08:00, and then takes its turn with the other new songs. To fit it
into the week that you had already planned, add `--keep tmp/week1.csv`, and the note ends with:

    Changes
    - 2027-01-15 08:00: 106 -> 202 (premiere)

- The track is held out of every slot that starts before its time, even one that then stays empty.
  Other recordings of its song aren't held, and the note counts a held track like any other. Slots
  where all of a category's tracks are held get their own line there.
- It plays in the first slot of its category that starts at or after its time, whatever rotation and
  the optional rules would prefer. Kept tracks give way to it, even earlier ones.
- Premieres that want the same slot take that category's slots in turn: earliest time first, and then
  in the library's order. A slot that's pinned to another track is passed over, so give that pin again
  when you revise the week.
- A firm rule is never broken for a premiere, which waits for the first slot where it keeps them all.
  Had the single been sad, `no sad on mon-fri 06-09` would have held it until 09:10.
- With `--from`, what aired decides. A track has had its premiere if an aired row has its id at or
  after its time. Any other is still in line, and takes its turn from `--from` on.
- It gets no such slot if its time is before the week, or if the week has none left. It then only
  rotates.

## The tracks
A CSV file, such as [example/tracks.csv](example/tracks.csv).

| Column | |
|-|-|
| `id`, `title`, `artist`, `category` | Required. Each id is different. |
| `guests` | Other performers, separated by `;`. Credits such as "feat. Bo" in the artist or the title count too. |
| `song` | The song that this is a recording of, if the title doesn't say. "Rain", "Rain (Live)" and "Rain - 2011 Remaster" are already one song, whoever performs them. Write "Rain" to add a translation, or "Rain by Cy" to set an unrelated song apart. |
| `mood` | Any tags, separated by `;`. |
| `premiere` | When the track comes out, such as `2027-01-15 08:00`, or a date alone for 00:00. Anything else but a blank is bad input. The playlists don't copy it. |

A `guests`, `song` or `premiere` cell counts as blank if it holds only dashes (hyphen, en or em), "n/a"
or "none", in any case. That goes for earlier weeks' files too. The playlists copy the first two as
written.

An ending comes after the name, so "[Live] Rain" needs the `song` column. A `song` cell loses its
ending too, so "Intro (Ann)" and "Intro (Bo)" are one song there as well.

A space or any punctuation may follow "feat", "ft" or "featuring". "Ann presents Bo" isn't split, so it
needs the `guests` column.

Each part of a credit counts as a performer, so "Ann & The Cats" is spaced from "Ann" and from "Cats".
These parts are the exceptions, in any case and with any dots:
- "Jr" or "Sr", after a comma that follows a name.
- "Friends", "His Orchestra" or "Her Orchestra", after an "&" or "and" that follows a name.

So "Sammy Davis, Jr." is spaced from "Sammy Davis Jr", but not from "Hank Williams, Jr.". Anywhere
else those words are performers, as in "Cy feat. JR" or "Cy; JR". Every other shared part still
counts, so two acts that both end in "(UK)" or "& Sons" are spaced from each other.

## The pattern
A text file, such as [example/pattern.txt](example/pattern.txt). `#` always starts a comment.

    daily: favorite, new, favorite, discovery
    mon-fri 06-09: new, favorite, new, favorite, favorite
    firm: artist spacing 1h
    optional: no loud after calm

Days are `daily`, `mon`, `mon-fri` or `sat, sun`, and hours may run past midnight, as in `22-02`. A
later line replaces an earlier one in the hours that they share, and an hour with no line is silent.
An hour's slots share it evenly.

A `firm` rule is never relaxed. `optional` rules give way from the top down.

| Rule | |
|-|-|
| `artist spacing 90m` | Tracks that share any performer start at least this far apart. Times are in `m`, `h` or `d`. |
| `song spacing 3h` | So do recordings of one song. |
| `repeat shift 2h over 3 days` | A song stays 2 hours away from the times at which it played on the 3 days before. |
| `no sad on mon-fri 06-09` | Keeps a mood out of those hours. |
| `no loud after calm` | One mood doesn't directly follow another. |
| `at most 2 calm in a row` | Limits a run of one mood. |

The first three may end with categories, as in `song spacing 2d for favorite, discovery`. A category
that has no rule of their kind gets `repeat shift 1h over 2 days` and `artist spacing 1h`, which give
way in that order, before any of yours. To turn one off, write your own with `0m`.

The last three can't be combined or take a `for`, so `no sad after calm on mon` is refused.

A song doesn't repeat within the week in a slot that an unheard one could take. That's one that plays
neither that week nor in the earlier weeks given, isn't held, and clashes with no rule there. Aired,
kept, pinned and premiere slots stay as they are.

### When one song opens every morning
If spacing needs all of a category's songs, they can only play in one cycle. If the category plays
around the clock and that cycle goes evenly into a day, the same song opens every morning, with the
repeat shift listed as relaxed. In 4 slots an hour, that happens to 4 songs under the default rules,
and to 12 under `song spacing 3h`. A station that isn't on around the clock can have it too, as with
12 songs under `daily 06-10: a, a, a` and `firm: song spacing 1d`. It also happens if only one song
can take the morning's slot.

Add songs or shorten the spacing. Or, to have the spacing bend instead, make it optional and list a
repeat shift below it:

    optional: song spacing 3h
    optional: repeat shift 1h over 2 days

For the 4 songs, the first of those lines would be `optional: artist spacing 1h`.

## Limits
The search isn't exhaustive.
- With barely enough tracks, it may relax a rule or leave a slot empty where a different week wouldn't
  have to. Mood rules can be relaxed, or leave slots empty, even with plenty of tracks.
- One song can open all seven mornings although others could at no cost. That's rare, and has been
  seen with a mood rule and very few artists, or very few songs without that mood.
- It may miss a way to fill the slots between two tracks that a firm mood rule keeps apart, and so
  move a kept track, refuse a pin, or delay a premiere or leave it without a slot.
- If a premiere has to wait because those slots can't be filled, the next ones with the same moods
  aren't tried in that slot, so one that would fit can lose it.

The rules can work out in ways that you didn't mean.
- If every track is calm or loud, `no loud after calm` may never get back to loud, so one calm song
  can fill a week.
- With no song spacing, the default repeat shift can make a song play twice in an hour.

Some mistakes pass without a remark.
- Once a track's title is corrected, it isn't spaced from its earlier play as the same song.
- A file that's cut short at the end of a row can be taken as whole.
- A second `--keep` replaces the first.
- The note doesn't say that a premiere got no slot.
- "Ann feat. Versus" needs the `guests` column, since "versus" is read as joining two names.

Planning or revising a week of 2,520 slots from 50,000 tracks takes under a second. If a huge category
is held or can't keep its rules it takes some seconds, and about half a minute at most if it falls just
short of a firm one.

## What's proved, and what's tested
**Checked on every run:** no firm rule is broken, each track is in its slot's category, and no track
plays before its premiere. That goes for new, kept and pinned tracks and premieres alike, but aired
rows aren't judged again. It's proved that the check finds exactly what the rules forbid, and that only
a week that passed it is saved. If the planner ever failed it, the program would stop and write nothing.

**Proved** of that week:
- It has every slot of the pattern, from `--from` on if that's given.
- It was checked against all your rules, and against every play from `--after` or before `--from`.
- Your rules are listed in your order, after any defaults, and a default is never firm.
- The rules listed for a slot are exactly those that its track breaks.
- So a performer or a song never comes back too soon unreported, across hours, midnight or the
  earlier weeks given. That includes rules with `for`, and every day of a repeat shift.
- Nor does a mood go unreported in a banned hour, after the wrong mood or in too long a run, even
  across empty slots.
- Planning leaves the aired rows as they were read.
- An earlier play loses none of its performers when it takes the library's current tags.

The proofs don't cover reading the files or writing the CSV. So they take on trust the slots, rules and
premiere times that were read, and which names are the same performer or song. Nor do they say that any
slot is filled, or that a pin, a kept track or a premiere gets its slot.

Of the note's list of changes, only the comparison is proved: it finds exactly the places where the old
and new ids differ. Looking up those ids, giving the reasons and printing the list are only tested.

**Only tested:**
- Reading the files, slot times, which categories get a default rule, writing the CSV, the exit code,
  which categories the note calls too thin, and whether it puts their empty slots down to held tracks
  or firm rules. Two weeks of randomly drawn patterns and libraries are compared with a model that
  shares no code with the program, and so, but for those causes, are two from 50,000 tracks.
- Revising: which rows have aired and that they're copied unchanged, matching rows to slots, that pins
  are placed, that a kept track moves only for the reason that's printed, and that revising again
  with the same `--from` and pins changes nothing. Randomly drawn revisions are compared with the same
  model, and the two weeks from 50,000 tracks are revised too. Rows that share a minute, and most
  refusals, are tested on examples.
- Premieres: reading their times, which have aired, which slot each of the others gets, and the two
  reasons for a change. Randomly drawn ones are compared with the model, in new weeks and in
  revisions, and so are some thousands among the 50,000 tracks. Where a mood rule reaches across open
  slots, the slot that one gets is tested on examples alone.
- Telling which names are the same performer or song, on examples and on randomly drawn spellings,
  endings and suffixes. NOTES.md says where that stops.
- The quality of the plan, against a slow model: that rules give way in the order of that list and by
  as little as they can, that no other track would do in a slot that's empty or relaxed, that filling
  the slots in order of time wouldn't do better, that a week with a few empty slots gets all 8 more
  tries, that songs take turns in whatever order the slots are filled, and that none repeats in a slot
  that an unheard song could take at no cost.
- That fillers such as "-" change neither the plan nor the note, on randomly drawn stations.
- That splitting or repeating the earlier weeks' files changes nothing, and that the note asks for
  more of them when a rule needs them.
- On examples alone: that hard slots are filled first, that tracks are moved to make room, that the
  morning's first song changes, the rest of the note, and that `--out` never replaces an input.
  Failed saves and two runs at once are simulated.
