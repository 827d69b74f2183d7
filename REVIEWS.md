# Reviews

## 2027-01-09, at 5686234
Tried: 120,000 small random stations with premieres, pins, `--keep` and `--from`, against a checker of
my own; about 20 libraries of 300 to 50,000 tracks; odd premiere cells, credits, titles and CSV; and
links, pipes and files cut short. Nothing panicked, no firm rule was broken, no relaxed rule went
unlisted and no track played before its premiere. There are four bugs, worst first. Every command
below has `--start 2027-01-11`.

### 1. Revising with a later `--from` drops a planned premiere, or gives one twice
The pattern is `fri 08-09: new, new, new`, and the tracks are:

    id,title,artist,category,premiere
    1,Rain,Ann,new,
    2,Sun,Bo,new,2027-01-15 08:00
    3,Moon,Cy,new,2027-01-15 08:00
    4,Wind,Di,new,

Plan with `--pin "2027-01-15 08:00=1"`, which gives 1, 2, 3. Change nothing, and revise that week with
`--keep` and `--from "2027-01-15 08:10"`.

- **Right:** `No changes.` Track 1 aired at 08:00, so track 2 is still first in line, and its slot
  isn't before `--from`.
- **Seen:** `08:20: 2 -> 3 (premiere)`, and exit 0. Track 2 never plays, and track 3 plays twice in a
  row. README.md says to give the pin again, but that's refused with exit 2, as its slot has aired.

It also happens with no pin. Plan the example's week, where Wren Adair plays on Friday at 07:50. Add a
`premiere` column and these tracks:

    202,First Light,Wren Adair,,,new,bright,2027-01-15 08:00
    203,Second Wind,Omar Diaz,,,new,bright,2027-01-15 08:00

Revising with `--from "2027-01-15 08:00"` rightly gives 203 at 08:00 and 202 at 09:10. Now revise the
result with `--from "2027-01-15 08:10"`.

- **Right:** `No changes.` Track 203 has had its premiere, and "after that it rotates as usual".
- **Seen:** `11:10: 104 -> 203 (premiere)`. A kept track goes, and `song spacing 7h` is relaxed, for
  the premiere of a track that aired at 08:00.

NOTES.md says that turns before `--from` ignore pins and what aired, but not that this follows.
Five of the random stations, with firm rules and no pins, also had a new week changed by nothing but
`--keep` and `--from`. In the three that I read, it was for a premiere that had waited.

### 2. Mood tags that no rule names turn seconds of planning into minutes
The pattern is `daily:` with `new, fav, disc` five times over, and `firm: artist spacing 2h`. This
prints the tracks, where `new` has nine artists and needs ten:

    import random
    R = random.Random(1)
    print("id,title,artist,category,mood")
    for i in range(50000):
        who = R.randrange(9) if i % 3 == 0 else R.randrange(9, 5000)
        moods = ";".join(f"m{k}" for k in R.sample(range(30), 3))
        print(f"{i},Song {i},Artist{who},{['new', 'fav', 'disc'][i % 3]},{moods}")

- **Right:** about half a minute, which README.md gives for a huge category that falls just short of
  a firm rule. With no moods it takes 9 s, and leaves 84 slots empty.
- **Seen:** 279 s, with 84 slots empty again. A like library of 5,000 tracks took 18 s.

### 3. A premiere that fits loses its slot if the one ahead of it has the same moods

    fri 08-09: old, old, old, new
    firm: artist spacing 1h
    firm: no calm after calm

    id,title,artist,category,mood,premiere
    1,Rain,Ann,old,calm,
    2,Sun,Bo,old,,
    3,Moon,Cy,old,calm,
    4,Wind,Di,new,,
    5,Snow,Bo,new,,2027-01-15
    6,Hail,Ed,new,,2027-01-15

Pin 1 at 08:00 and 3 at 08:30, and keep a file whose only row has track 4 at 08:45.

- **Right:** 1, 2, 3, 6. Track 5 has to wait, since Bo is needed at 08:15. Track 6 is next in turn, and
  keeps every rule at 08:45.
- **Seen:** 1, 2, 3, 4, and exit 0, so track 6 never plays. Give it the mood `bright`, which no rule
  names, and it gets the slot. README.md allows for missing a way to fill the slots between two
  tracks, but here 08:15 was filled.

### 4. A guest is missed if punctuation joins the name to a "feat" that opens an ending
Under `mon 08-09: a, b` and `firm: artist spacing 1h`, give `a` only "Rain (feat:Bo)" by Ann, and `b`
only "Sun" by Bo.

- **Right:** one slot stays empty, as it does for "Rain (feat: Bo)", "Rain feat:Bo" and
  "Rain (Live feat:Bo)". Credits in a title count, and names ignore punctuation.
- **Seen:** both play, 30 minutes apart, with exit 0. So they do with "Rain (feat：Bo)",
  "Rain (ft-Bo)" and "Rain - feat:Bo".

### For the owner to decide
These may be deliberate. I tried each, and each could hurt an editor.
- **The note never says that a premiere got no slot.** A sad single that a firm rule kept out of its
  only slots never played, with exit 0 and "No category is too thin". Nor did two singles that were
  added to the example's week with a `--from` after their turns, where the note said `No changes.`
- **Pins aren't remembered.** Revise without repeating a pin that a premiere passed over, and the
  premiere takes the pinned track's slot. The change is listed.
- **A slot that's empty because its tracks are held** is reported as "No track kept the firm rules",
  even if the pattern has none.
- **A file that's cut short at the end of a row can pass without a remark.** With `--keep` cut to 199
  rows and `--from` on Friday, 275 aired rows were missing from the new week. An `--after` file that
  lacks the end of its last day is also taken as whole. Rules can't see the missing plays.
- **Some credits aren't split,** so the guest isn't spaced: "Ann • Bo", "Ann - Bo", "Ann f. Bo",
  "Ann presents Bo", "Ann versus Bo" and "Rain (f/ Bo)".
- **A firm rule or a premiere can be off with exit 0,** and only a remark under "Worth checking". That
  goes for `no loud after dark`, and for a column spelled `première`, whose tracks play early.
- **A title such as `=1+1` is copied as it is,** so a spreadsheet may run it as a formula.
