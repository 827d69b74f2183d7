// Decides which slots to fill first.
import ./calendar
import ./pattern { Slot }
import ./rules { Rule }
import ./tracks { Track }

// Returns the positions of the slots, starting with those that have the fewest choices. Among
// equals, a category's slots stay together and in order of time, so that it rotates evenly.
pub fn hardest_first(library: [Track], slots: [Slot], rules: [Rule]) -> List<Int> {
  var known = Map<(Text, List<Text>), Int>()
  choices = slots.map(slot => {
    banned = banned_moods(rules, slot)
    known.get_or_insert_by(
      (slot.category, banned),
      () => count_choices(library, slot.category, banned),
    )
  })

  List
    .filled_by(slots.size, slot => slot)
    .sorted_by(slot => (choices[slot], slots[slot].category[..]))
}

fn banned_moods(rules: [Rule], slot: Slot) -> List<Text> {
  rules.filter_map(rule => {
    :not_during(mood, hours) = rule.demand else return none
    if hours.has(calendar.week_hour(slot.minute)) { mood } else { none }
  })
}

// Fifty songs by two artists are as hard to space as two songs are.
fn count_choices(library: [Track], category: Str, banned: [Text]) -> Int {
  allowed = library.filter(track => {
    track.category == category and not track.moods.any(mood => banned.has(mood))
  })

  min(tracks.count_songs(allowed), tracks.count_artists(allowed))
}
