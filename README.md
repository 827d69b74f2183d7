# playlists

This command plans a week of playlists for the editor of a music service. You describe each hour as a
pattern of categories, such as new songs, favorites and discoveries, and you give it your tracks and
your rules about spacing and mood. It chooses a track for each slot, so that songs take turns, artists
are spaced apart and repeats move around the day.

It never breaks a firm rule, and it lists every optional rule that it had to relax. It also prints a
note that tells you which categories are too thin.

## Planning a week
You need two files. The pattern says what each hour plays and what the rules are. These lines are from
[example/pattern.txt](example/pattern.txt):

    daily 06-01:   favorite, new, favorite, discovery, favorite, favorite
    mon-fri 06-09: new, favorite, favorite, new, favorite, discovery
    firm: artist spacing 1h
    firm: no sad on mon-fri 06-09
    optional: song spacing 7h

The library lists your tracks. These lines are from [example/tracks.csv](example/tracks.csv):

    id,title,artist,guests,song,category,mood
    101,Electric Boats,Ada Vale,,,new,bright
    102,Electric Garden (feat. Okoro),The Lanterns,,,new,bright
    108,Golden Hours,The Tin Owls,,,favorite,bright

From the top of the project, build the program and plan the week that starts on January 11:

    stet build
    tmp/main example/pattern.txt example/tracks.csv --start 2027-01-11 --out tmp/week1.csv

The playlists are now in tmp/week1.csv, which has a row for each slot. The last column lists the
optional rules that were relaxed there. Here are its first rows, and a later one:

    date,day,time,id,title,artist,guests,song,category,mood,relaxed
    2027-01-11,mon,00:00,166,Paper Summer,Silver Tide,The Lanterns,,favorite,loud,
    2027-01-11,mon,00:10,107,Golden Signal,Noor Haddad,,,new,calm; sad,
    2027-01-11,mon,10:10,106,Midnight Hours,Silver Tide,,,new,calm,song spacing 7h

The command prints this note, which says that the station needs more new songs:

    Week of 2027-01-11: 798 slots, 0 empty, 49 with a relaxed rule.

    Category   Songs  Artists  Slots  Most plays  Unplayed  Relaxed  Empty
    new            7        7    148          23         0       49      0
    favorite      64       30    509           9         0        0      0
    discovery     28       28    141           6         0        0      0

    Too thin: new
    - "song spacing 7h" was relaxed in 43 of its slots.
    - "repeat shift 15m over 4 days" was relaxed in 6 of its slots.
    - "song spacing 7h" needs at least 10 songs, and it has 7.

    Worth checking
    - Nothing is known of the week before, so pass its playlists with --after.

To plan the next week, give this one with `--after`, so that spacing and rotation carry on:

    tmp/main example/pattern.txt example/tracks.csv --start 2027-01-18 --out tmp/week2.csv --after tmp/week1.csv

You may repeat `--after`. Rules only see the weeks that are given, so the note says if one looks back
further.

A slot that no track can fill under the firm rules stays empty, and the rest of the week is still
written. The exit code is 0 for a full week, and 1 if firm rules, tracks that aren't out yet or a lack
of tracks left slots empty. It's 2 for bad input, and 3 if the output couldn't be written.

## The pattern
The pattern is a text file, in which `#` always starts a comment. Each line gives either the categories
of some hours or a rule.

    daily: favorite, new, favorite, discovery
    mon-fri 06-09: new, favorite, new, favorite, favorite
    firm: artist spacing 1h
    optional: no loud after calm

Days are `daily`, `mon`, `mon-fri` or `sat, sun`, and hours may run past midnight, as in `22-02`. A
later line replaces an earlier one in the hours that they share, and an hour with no line is silent.
An hour's slots share it evenly.

A `firm` rule is never relaxed. `optional` rules give way from the top down.

| Rule | |
|-|-|
| `artist spacing 90m` | Tracks that share any performer start at least this far apart. Times are in `m`, `h` or `d`. |
| `song spacing 3h` | Recordings of one song start at least this far apart. |
| `repeat shift 2h over 3 days` | A song stays 2 hours away from the times at which it played on the 3 days before. |
| `no sad on mon-fri 06-09` | The mood doesn't play in those hours. |
| `no loud after calm` | One mood doesn't directly follow another. |
| `at most 2 calm in a row` | No more than that many tracks of the mood play in a row. |

The first three rules may end with categories, as in `song spacing 2d for favorite, discovery`. A
category that has no rule of their kind gets `repeat shift 1h over 2 days` and `artist spacing 1h`,
which give way in that order, before any of yours. To turn one off, write your own with `0m`.

The last three can't be combined or take a `for`, so `no sad after calm on mon` is refused.

The program fills the hardest slots first, and rotates through each category. A song doesn't repeat
within the week in a slot that an unheard one could take. That's one that plays neither that week nor
in the earlier weeks given, isn't held for its premiere, and clashes with no rule there. Aired, kept,
pinned and premiere slots stay as they are.

### When one song opens every morning
If spacing needs all of a category's songs, they can only play in one cycle. If the category plays
around the clock and that cycle goes evenly into a day, the same song opens every morning, with the
repeat shift listed as relaxed. In 4 slots an hour, that happens to 4 songs under the default rules,
and to 12 under `song spacing 3h`. A station that isn't on around the clock can have it too, as with
12 songs under `daily 06-10: a, a, a` and `firm: song spacing 1d`. It also happens if only one song
can take the morning's slot.

Add songs or shorten the spacing. Or, to have the spacing bend instead, make it optional and list a
repeat shift below it:

    optional: song spacing 3h
    optional: repeat shift 1h over 2 days

For the 4 songs, the first of those lines would be `optional: artist spacing 1h`.

## The tracks
The library is a CSV file with a row for each track, and these columns in any order.

| Column | |
|-|-|
| `id`, `title`, `artist`, `category` | These are required, and each id has to be different. |
| `guests` | This lists other performers, separated by `;`. Credits such as "feat. Bo" in the artist or the title count too. |
| `song` | This names the song that the track is a recording of, if the title doesn't say. "Rain", "Rain (Live)" and "Rain - 2011 Remaster" are already one song, whoever performs them. Write "Rain" to add a translation, or "Rain by Cy" to set an unrelated song apart. |
| `mood` | This lists any moods, separated by `;`. |
| `premiere` | This says when the track comes out, such as `2027-01-15 08:00`, or a date alone for 00:00. Anything else but a blank is bad input. The playlists don't copy it. |

A `guests`, `song` or `premiere` cell counts as blank if it holds only dashes (hyphen, en or em), "n/a"
or "none", in any case. Such a cell is called a filler, and it's blank in earlier weeks' files too.
The playlists copy `guests` and `song` as written.

An ending such as "(Live)" comes after the name, so "[Live] Rain" needs the `song` column. A `song`
cell loses its ending too, so "Intro (Ann)" and "Intro (Bo)" are one song there as well.

A space or any punctuation may follow "feat", "ft" or "featuring". "Ann presents Bo" isn't split, so it
needs the `guests` column.

Each part of a credit counts as a performer, so "Ann & The Cats" is spaced from "Ann" and from "Cats".
These suffixes are the exceptions, in any case and with any dots:
- "Jr" and "Sr" are suffixes after a comma that follows a name.
- "Friends", "His Orchestra" and "Her Orchestra" are suffixes after an "&" or "and" that follows a name.

So "Sammy Davis, Jr." is spaced from "Sammy Davis Jr", but not from "Hank Williams, Jr.". Anywhere
else those words are performers, as in "Cy feat. JR" or "Cy; JR". Every other shared part still
counts, so two acts that both end in "(UK)" or "& Sons" are spaced from each other.

## Revising a week
Once a week is planned, you can revise it and change as little as possible. Say that you pull track 201
on Wednesday afternoon. These commands change only the slots that still had it:

    grep -v '^201,' example/tracks.csv > tmp/tracks.csv
    tmp/main example/pattern.txt tmp/tracks.csv --start 2027-01-11 --out tmp/week1b.csv \
      --keep tmp/week1.csv --from "2027-01-13 14:00"

The note then ends with `No changes.`, or with every row or slot whose id changed:

    Changes
    - 2027-01-14 15:50: 201 -> 152 (not in the library)
    - 2027-01-17 07:50: 201 -> 113 (not in the library)

Next, pin track 107 on Sunday night:

    tmp/main example/pattern.txt tmp/tracks.csv --start 2027-01-11 --out tmp/week1c.csv \
      --keep tmp/week1b.csv --from "2027-01-13 14:00" --pin "2027-01-17 23:10=107"

Then revise the week after it, which was already planned, to fit both. Give `--after` only the latest
version of the first week, or the plays of both versions will count.

    tmp/main example/pattern.txt tmp/tracks.csv --start 2027-01-18 --out tmp/week2b.csv \
      --keep tmp/week2.csv --after tmp/week1c.csv

**`--keep FILE`** starts from this week's playlists, which you may have edited. Rows match slots by
`date` and `time`, in order if they share a minute. The `id` alone chooses the track, and no other
column is needed. A kept track stays in its slot unless one of these applies, and the first is listed:

| Reason | |
|-|-|
| `no such slot` | The pattern no longer has the slot. |
| `pinned` | A pin puts another track there. This is the reason for any change that a pin makes in its slot. |
| `premiere` | A premiere takes the slot. This is the reason for any change in an unpinned slot that one takes. |
| `not in the library` | No track has that id. |
| `wrong category` | The track isn't in the slot's category. |
| `before its premiere` | The slot starts before the track's premiere. |
| A firm rule, in quotes | The track breaks it, alone or with earlier weeks, aired plays, pins, premieres, or kept tracks that stay before it. Of several, it's the first in the pattern. |

Freed slots are filled as usual around what stays. So are those with a blank id or no row, whose reason
is `was empty`. A slot stays empty rather than move a kept track, and tracks with open slots between
them are neighbors for a mood rule only if those slots can't be filled. Optional rules never move a
kept or pinned track, and the `relaxed` column is worked out afresh.

**`--from TIME`** needs `--keep`, and says that the rows before that time have aired. They're copied as
they stand, whatever the library and pattern now say. They count for rules and rotation like plays from
`--after`, and need the same cells: id, title, artist and category. The note's counts and the exit code
cover only the slots from that time on, but "Worth checking" covers the whole week.

**`--pin TIME=ID`** puts a track in the first slot that starts at that minute. It may be repeated, and
works with or without `--keep`. Kept tracks give way to a pin, even earlier ones.

The program refuses each of these as bad input:
- A kept row whose date or time is unreadable or outside the week, or an `--out` that is the kept file.
- A `--from` outside the week, after its last slot, or without `--keep`.
- A pin with no slot still to be planned, an unknown id or the wrong category, or two for one slot that
  differ.
- A pin before its track's premiere.
- A pin that breaks a firm rule, alone or with earlier weeks, aired plays or other pins.

## Premieres
A track can be held until it comes out, and then play in its first slot. Say that a single comes out on
Friday at 08:00. Add it to the library with that time under `premiere`:

    sed '1s/$/,premiere/; 2,$s/$/,/' example/tracks.csv > tmp/single.csv
    echo '202,First Light,Lena Marsh,,,new,bright,2027-01-15 08:00' >> tmp/single.csv
    tmp/main example/pattern.txt tmp/single.csv --start 2027-01-11 --out tmp/friday.csv

Track 202 first plays on Friday at 08:00, and then takes its turn with the other new songs. To fit it
into the week that you had already planned, add `--keep tmp/week1.csv`, and the note ends with:

    Changes
    - 2027-01-15 08:00: 106 -> 202 (premiere)

- The track is held out of every slot that starts before its time, even one that then stays empty.
  Other recordings of its song aren't held, and the note counts a held track like any other. Slots
  where all of a category's tracks are held get their own line there.
- It plays in the first slot of its category that starts at or after its time, whatever rotation and
  the optional rules would prefer. Kept tracks give way to it, even earlier ones.
- Premieres that want the same slot take that category's slots in turn: earliest time first, and then
  in the library's order. A slot that's pinned to another track is passed over, so give that pin again
  when you revise the week.
- A firm rule is never broken for a premiere, which waits for the first slot where it keeps them all.
  Had the single been sad, `no sad on mon-fri 06-09` would have held it until 09:10.
- With `--from`, what aired decides. A track has had its premiere if an aired row has its id at or
  after its time. Any other is still in line, and takes its turn from `--from` on.
- It gets no such slot if its time is before the week, or if the week has none left. It then only
  rotates.

## Limits
The search isn't exhaustive.
- With barely enough tracks, it may relax a rule or leave a slot empty where a different week wouldn't
  have to. Mood rules can be relaxed, or leave slots empty, even with plenty of tracks.
- One song can open all seven mornings although others could at no cost. That's rare, and has been
  seen with a mood rule and very few artists, or very few songs without that mood.
- It may miss a way to fill the slots between two tracks that a firm mood rule keeps apart, and so
  move a kept track, refuse a pin, or delay a premiere or leave it without a slot.
- If a premiere has to wait because those slots can't be filled, the next ones with the same moods
  aren't tried in that slot, so one that would fit can lose it.

The rules can work out in ways that you didn't mean.
- If every track is calm or loud, `no loud after calm` may never get back to loud, so one calm song
  can fill a week.
- With no song spacing, the default repeat shift can make a song play twice in an hour.

Some mistakes pass without a remark.
- Once a track's title is corrected, it isn't spaced from its earlier play as the same song.
- A file that's cut short at the end of a row can be taken as whole.
- A second `--keep` replaces the first.
- The note doesn't say that a premiere got no slot.
- "Ann feat. Versus" needs the `guests` column, since "versus" is read as joining two names.

Planning or revising a week of 2,520 slots from 50,000 tracks takes under a second. If a huge category
is held or can't keep its rules it takes some seconds, and about half a minute at most if it falls just
short of a firm one.

## What's proved, and what's tested
The search that chooses the tracks isn't proved. It proposes a week, and a separate check decides.

### What's checked on every run
No firm rule is broken, each track is in its slot's category, and no track plays before its premiere.
That goes for new, kept and pinned tracks and premieres alike, but aired rows aren't judged again. It's
proved that the check finds exactly what the rules forbid, and that only a week that passed it is
saved. If the planner ever failed it, the program would stop and write nothing.

### What's proved of the week that's saved
- It has every slot of the pattern, from `--from` on if that's given.
- It was checked against all your rules, and against every play from `--after` or before `--from`.
- Your rules are listed in your order, after any defaults, and a default is never firm.
- The rules listed for a slot are exactly those that its track breaks.
- So a performer or a song never comes back too soon unreported, across hours, midnight or the
  earlier weeks given. That includes rules with `for`, and every day of a repeat shift.
- Nor does a mood go unreported in a banned hour, after the wrong mood or in too long a run, even
  across empty slots.
- Planning leaves the aired rows as they were read.
- An earlier play loses none of its performers when it takes the library's current tags.

The proofs don't cover reading the files or writing the CSV. So they take on trust the slots, rules and
premiere times that were read, and which names are the same performer or song. Nor do they say that any
slot is filled, or that a pin, a kept track or a premiere gets its slot.

Of the note's list of changes, only the comparison is proved: it finds exactly the places where the old
and new ids differ. Looking up those ids, giving the reasons and printing the list are only tested.

### What's only tested
- **Planning a week** is compared with a model that shares no code with the program, on two weeks of
  randomly drawn patterns and libraries. That tests reading the files, slot times, which categories
  get a default rule, writing the CSV and the exit code. It also tests which categories the note calls
  too thin, and whether it puts their empty slots down to held tracks or firm rules. Two weeks from
  50,000 tracks are compared with a model too, but not for those causes.
- **Revising** is compared with the same model on randomly drawn revisions, and the two weeks from
  50,000 tracks are revised too. The tests check which rows have aired, that those are copied
  unchanged, that rows match their slots and that pins are placed. They check that a kept track moves
  only for the reason that's printed, and that revising again with the same `--from` and pins changes
  nothing. Rows that share a minute, and most refusals, are tested on examples.
- **Premieres** are drawn at random and compared with the model, in new weeks and in revisions, and so
  are some thousands among the 50,000 tracks. That tests reading their times, which have aired, which
  slot each of the others gets, and the two reasons for a change. Where a mood rule reaches across
  open slots, the slot that one gets is tested on examples alone.
- **Names** are tested on examples, and on randomly drawn spellings, endings and suffixes, to see which
  are the same performer or song. NOTES.md says where that stops.
- **The quality of the plan** is compared with a slow model. Rules have to give way in their order and
  by as little as they can, and no other track may do better in a slot that's empty or relaxed. Filling
  the slots in order of time mustn't do better, and a week with a few empty slots has to get all 8 more
  tries. Songs have to take turns in whatever order the slots are filled, and none may repeat in a slot
  that an unheard song could take at no cost.
- **Fillers** such as "-" are tested on randomly drawn stations, where they must change neither the
  plan nor the note.
- **Earlier weeks' files** are split and repeated, which must change nothing. The note has to ask for
  more of them when a rule needs them.
- **Examples alone** test that hard slots are filled first, that tracks are moved to make room, that
  the morning's first song changes, and that `--out` never replaces an input. They also test the rest
  of the note. Failed saves and two runs at once are simulated.
