# Notes

## Open questions about the spec
- **When does a slot start?** The spec gives tracks no lengths. So an hour's slots share the hour
  evenly, to the whole minute, and spacing is measured between those starts. A service whose tracks
  run shorter than their slots should allow for that in its spacing.
- **What if no track can keep the firm rules?** The slot is left empty, and the rest of the week is
  still written. A track is never borrowed from another category.
- **What makes two tracks one song?** The same title, apart from endings such as "(Live)", whoever
  performs it. So covers count, and the editor has to tell two unrelated songs of one name apart.
- **Which slot "needed" a relaxed rule, when two plays are too close?** The later one, where a
  listener would notice.

## Rules that must always hold
1. A firm rule is never broken, even if that leaves a slot empty.
2. An artist never comes back too soon: not in the next hour, after midnight or in the next week,
   and not as somebody's guest.
3. Another recording of a song counts as that song.
4. Every optional rule that was relaxed is listed beside its slot, and no other rule is.
5. Optional rules give way in the editor's order, and only when the slot has no better track.
6. Every slot of the pattern is in the playlist, and holds only a track of its own category.
7. Songs take turns, and the same one doesn't greet me every morning.
