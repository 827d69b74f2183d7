# Reviews

## 2027-01-09, at 5686234
Tried: 120,000 small random stations with premieres, pins, `--keep` and `--from`, against a checker of
my own; about 20 libraries of 300 to 50,000 tracks; odd premiere cells, credits, titles and CSV; and
links, pipes and files cut short. Nothing panicked, no firm rule was broken, no relaxed rule went
unlisted and no track played before its premiere. There are four bugs, worst first. Every command
below has `--start 2027-01-11`.

### 1. Revising with a later `--from` drops a planned premiere, or gives one twice
The pattern is `fri 08-09: new, new, new`, and the tracks are:

    id,title,artist,category,premiere
    1,Rain,Ann,new,
    2,Sun,Bo,new,2027-01-15 08:00
    3,Moon,Cy,new,2027-01-15 08:00
    4,Wind,Di,new,

Plan with `--pin "2027-01-15 08:00=1"`, which gives 1, 2, 3. Change nothing, and revise that week with
`--keep` and `--from "2027-01-15 08:10"`.

- **Right:** `No changes.` Track 1 aired at 08:00, so track 2 is still first in line, and its slot
  isn't before `--from`.
- **Seen:** `08:20: 2 -> 3 (premiere)`, and exit 0. Track 2 never plays, and track 3 plays twice in a
  row. README.md says to give the pin again, but that's refused with exit 2, as its slot has aired.

It also happens with no pin. Plan the example's week, where Wren Adair plays on Friday at 07:50. Add a
`premiere` column and these tracks:

    202,First Light,Wren Adair,,,new,bright,2027-01-15 08:00
    203,Second Wind,Omar Diaz,,,new,bright,2027-01-15 08:00

Revising with `--from "2027-01-15 08:00"` rightly gives 203 at 08:00 and 202 at 09:10. Now revise the
result with `--from "2027-01-15 08:10"`.

- **Right:** `No changes.` Track 203 has had its premiere, and "after that it rotates as usual".
- **Seen:** `11:10: 104 -> 203 (premiere)`. A kept track goes, and `song spacing 7h` is relaxed, for
  the premiere of a track that aired at 08:00.

NOTES.md says that turns before `--from` ignore pins and what aired, but not that this follows.
Five of the random stations, with firm rules and no pins, also had a new week changed by nothing but
`--keep` and `--from`. In the three that I read, it was for a premiere that had waited.

### 2. Mood tags that no rule names turn seconds of planning into minutes
The pattern is `daily:` with `new, fav, disc` five times over, and `firm: artist spacing 2h`. This
prints the tracks, where `new` has nine artists and needs ten:

    import random
    R = random.Random(1)
    print("id,title,artist,category,mood")
    for i in range(50000):
        who = R.randrange(9) if i % 3 == 0 else R.randrange(9, 5000)
        moods = ";".join(f"m{k}" for k in R.sample(range(30), 3))
        print(f"{i},Song {i},Artist{who},{['new', 'fav', 'disc'][i % 3]},{moods}")

- **Right:** about half a minute, which README.md gives for a huge category that falls just short of
  a firm rule. With no moods it takes 9 s, and leaves 84 slots empty.
- **Seen:** 279 s, with 84 slots empty again. A like library of 5,000 tracks took 18 s.

### 3. A premiere that fits loses its slot if the one ahead of it has the same moods

    fri 08-09: old, old, old, new
    firm: artist spacing 1h
    firm: no calm after calm

    id,title,artist,category,mood,premiere
    1,Rain,Ann,old,calm,
    2,Sun,Bo,old,,
    3,Moon,Cy,old,calm,
    4,Wind,Di,new,,
    5,Snow,Bo,new,,2027-01-15
    6,Hail,Ed,new,,2027-01-15

Pin 1 at 08:00 and 3 at 08:30, and keep a file whose only row has track 4 at 08:45.

- **Right:** 1, 2, 3, 6. Track 5 has to wait, since Bo is needed at 08:15. Track 6 is next in turn, and
  keeps every rule at 08:45.
- **Seen:** 1, 2, 3, 4, and exit 0, so track 6 never plays. Give it the mood `bright`, which no rule
  names, and it gets the slot. README.md allows for missing a way to fill the slots between two
  tracks, but here 08:15 was filled.

### 4. A guest is missed if punctuation joins the name to a "feat" that opens an ending
Under `mon 08-09: a, b` and `firm: artist spacing 1h`, give `a` only "Rain (feat:Bo)" by Ann, and `b`
only "Sun" by Bo.

- **Right:** one slot stays empty, as it does for "Rain (feat: Bo)", "Rain feat:Bo" and
  "Rain (Live feat:Bo)". Credits in a title count, and names ignore punctuation.
- **Seen:** both play, 30 minutes apart, with exit 0. So they do with "Rain (feat：Bo)",
  "Rain (ft-Bo)" and "Rain - feat:Bo".

### For the owner to decide
These may be deliberate. I tried each, and each could hurt an editor.
- **The note never says that a premiere got no slot.** A sad single that a firm rule kept out of its
  only slots never played, with exit 0 and "No category is too thin". Nor did two singles that were
  added to the example's week with a `--from` after their turns, where the note said `No changes.`
- **Pins aren't remembered.** Revise without repeating a pin that a premiere passed over, and the
  premiere takes the pinned track's slot. The change is listed.
- **A slot that's empty because its tracks are held** is reported as "No track kept the firm rules",
  even if the pattern has none.
- **A file that's cut short at the end of a row can pass without a remark.** With `--keep` cut to 199
  rows and `--from` on Friday, 275 aired rows were missing from the new week. An `--after` file that
  lacks the end of its last day is also taken as whole. Rules can't see the missing plays.
- **Some credits aren't split,** so the guest isn't spaced: "Ann • Bo", "Ann - Bo", "Ann f. Bo",
  "Ann presents Bo", "Ann versus Bo" and "Rain (f/ Bo)".
- **A firm rule or a premiere can be off with exit 0,** and only a remark under "Worth checking". That
  goes for `no loud after dark`, and for a column spelled `première`, whose tracks play early.
- **A title such as `=1+1` is copied as it is,** so a spreadsheet may run it as a formula.

## 2027-01-09, second review, at 7735d9a
The code is the same as above, so those four bugs stand. This looked at rotation, the morning's first
song, runs of weeks and the note.

Tried: 2,000 random stations of up to 270 tracks, each planned for three weeks with `--after` and then
revised twice with `--from`, against a checker of my own; about 45,000 small stations, for who opens
each morning; 5,000 sets of mood rules that have a known answer; about 25 libraries of 300 to 50,000
tracks; some 250 spellings of credits and titles; and odd headers, dates and options. Nothing panicked.
In the 2,000, no firm rule was broken, no slot stayed empty or relaxed a rule where a track kept them
all, and the note's table, its list of changes and the exit code were right. There are four more bugs,
worst first. Every command has `--start 2027-01-11` unless it says otherwise.

### 5. Guests, or many recordings of each song, turn seconds of planning into minutes
Unlike bug 2, neither library has any moods. The pattern is `daily:` with `new, fav, disc` five times
over, and `firm: artist spacing 1d`. This prints the tracks, with 340 artists where 360 are needed:

    import random
    R = random.Random(1)
    print("id,title,artist,guests,category")
    for i in range(50000):
        guest = f"Artist{R.randrange(340)}" if R.random() < 0.3 else ""
        print(f"{i},Song {i},Artist{R.randrange(340)},{guest},{['new', 'fav', 'disc'][i % 3]}")

- **Right:** about half a minute, which README.md gives for falling just short of a firm rule. With
  the `guests` column blank it takes 23 s.
- **Seen:** 364 s, with 176 slots empty. The first 10,000 tracks alone took 52 s.

For recordings, the rule is `firm: song spacing 7d`, and there are 2,400 songs where 2,520 are needed:

    import random
    R = random.Random(1)
    print("id,title,artist,category")
    for i in range(50000):
        print(f"{i},Song {R.randrange(2400)},Artist{R.randrange(5000)},{['new', 'fav', 'disc'][i % 3]}")

- **Right:** about half a minute again.
- **Seen:** 312 s, with the 120 empty slots that can't be helped. The first 20,000 tracks took 83 s.

### 6. One song opens all seven mornings, although others could at no cost

    daily 06-08: a, a
    optional: at most 1 calm in a row

    id,title,artist,category,mood
    1,Rain,Ann,a,calm
    2,Sun,Bo,a,calm
    3,Moon,Bo,a,calm
    4,Wind,Bo,a,
    5,Snow,Bo,a,

- **Right:** the first song changes, by rule 7 in NOTES.md. Neither of README.md's exceptions applies:
  spacing doesn't need all the songs, and several can take 06:00. Swap the two tracks in each hour of
  the program's week and give that to `--keep`. It's accepted, the mornings open with 4, 5, 5, 4, 4, 5
  and 5, and the repeat shift is relaxed in 18 slots, just as before.
- **Seen:** track 1 at 06:00 every day, with exit 0 and the repeat shift relaxed in 18 slots.

This is rare. Of the stations that I read, the avoidable cases had a mood rule and very few artists or
very few songs without that mood.

### 7. A song repeats while another that keeps every rule never plays
The pattern is `mon 08-10: b, a`, and the tracks are:

    id,title,artist,category
    1,Rain,Ann,a
    2,Sun,Bo,a
    3,Moon,Cy,b
    4,Wind,Ann,b

- **Right:** each song once, as in 4, 2, 3, 1, which relaxes nothing. NOTES.md says that songs take
  turns unless the rules leave no other, and that of the tracks that suit the rules best, the one that
  has rested longest plays.
- **Seen:** 3, 2, 3, 1, with "No category is too thin". Track 4 would keep every rule at 08:00 with no
  other slot changed.

In 53 of the 2,000 stations, a song went unplayed although it fitted the slot of one that repeated.

### 8. Three kinds of title get past a firm rule
Under `mon 08-09: a, b`, give `a` only the first track and `b` only the second.

| Firm rule | First | Second |
|-|-|-|
| `song spacing 1h` | "Rain〈Live〉", "Rain《Live》" or "Rain \<Live>" by Ann | "Rain" by Bo |
| `song spacing 1h` | "Ft. Worth Blues" by Ann | "Ft. Worth Blues feat. Cy" by Bo |
| `artist spacing 1h` | "Rain feat. [Alexandros]" by Ann | "Sun" by [Alexandros] |

- **Right:** one slot stays empty. NOTES.md says that a bracket always starts an ending. The other two
  are caught if the credit is in brackets, as in "Ft. Worth Blues (feat. Cy)" and
  "Rain (feat. [Alexandros])".
- **Seen:** both play, 30 minutes apart, with exit 0.

### For the owner to decide
These follow the rules as they're written, or fall in a gap that's named. I tried each, and each could
hurt an editor.
- **One song can fill a whole week, with exit 0.** Take `daily 06-22: a, a, a, a`,
  `optional: no loud after calm` and 200 songs by 200 artists, of which the first is calm and the rest
  loud. The first week ends on the calm one. The next week, with `--after`, plays it in all 448 slots,
  since the default rules give way before the mood rule is relaxed even once. If half are calm, each
  week plays only one half, and the note says "No category is too thin".
- **Mood rules can be relaxed, or slots left empty, with plenty of tracks.** README.md warns of that
  only "with barely enough tracks". With 100 songs for each mood of each category, it happened in 98 of
  5,454 stations that had a perfect week. Four had empty slots, and one of those had 88 of 448.
- **Making mood rules firm can wipe out a kept week.** With tracks that are all calm or loud, adding
  `no loud after calm` and `at most 2 calm in a row` left 2,518 of 2,520 slots empty, since nothing can
  follow two calm tracks that are kept. Each change is listed.
- **A default rule can make a song play twice in an hour.** With 8 songs, `daily 06-07: a, a, a, a` and
  `firm: artist spacing 30m`, Monday is 4, 7, 4, 7, which spares the default repeat shift. The note says
  that nothing is too thin.
- **One song also opens every morning if the station isn't on around the clock,** where README.md
  doesn't say so. It does with 12 songs under `daily 06-10: a, a, a` and `firm: song spacing 1d`.
- **One id can play twice within a firm rule, with no remark.** That happens if its title is corrected
  in the library after it aired ("Rian" to "Rain"). It also does if only the id of a kept row was
  edited, as README.md allows, and that row is then before `--from`: the old title and artist count.
- **The `song` column can do the opposite of what was meant.** Writing "Rain" beside "Lluvia" parts it
  from "Lluvia (Live)", if that cell is blank. Writing "Intro (Ann)" and "Intro (Bo)" leaves two songs
  as one.
- **More credits that aren't matched:** "Rain (feat. Bo of The Cats)", "Rain (feat. Bo Remix)",
  "Rain (Live/with Bo)" and "Rain w/ Bo" aren't spaced from Bo. Nor is "Ann duet with Bo" from Ann, or
  "Bowie, David" from "David Bowie". The Arabic comma doesn't part names.
- **A second `--keep` silently replaces the first,** although `--after` and `--pin` add up.
