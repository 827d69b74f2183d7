// Decides which slots to fill first.
import ./calendar { Minute }
import ./pattern { Slot }
import ./rules { Rule }
import ./tracks { Track }

// The time from which each of a category's songs and lead artists can play, earliest first.
type Choices { songs: List<Int>, artists: List<Int> }

// Returns the positions of the slots, starting with those that have the fewest choices. Among
// equals, a category's slots stay together and in order of time, so that it rotates evenly.
pub fn hardest_first(library: [Track], slots: [Slot], rules: [Rule]) -> List<Int> {
  var known = Map<(Text, List<Text>), Choices>()
  choices = slots.map(slot => {
    banned = banned_moods(rules, slot)
    known
      .get_or_insert_by((slot.category, banned), () => Choices.new(library, slot.category, banned))
      .count_at(slot.minute)
  })

  List
    .filled_by(slots.size, slot => slot)
    .sorted_by(slot => (choices[slot], slots[slot].category[..]))
}

fn banned_moods(rules: [Rule], slot: Slot) -> List<Text> {
  rules.filter_map(rule => {
    :not_during(mood, hours) = rule.demand else return none
    if hours.has(calendar.week_hour(slot.minute)) { mood } else { none }
  })
}

fn Choices.new(library: [Track], category: Str, banned: [Text]) -> Choices {
  allowed = library.filter(track => {
    track.category == category and not track.moods.any(mood => banned.has(mood))
  })

  Choices {
    songs: first_times(allowed, track => track.song),
    artists: first_times(allowed, track => track.performers[0]),
  }
}

fn first_times(allowed: [Track], name_of: fn(Track) -> Text) -> List<Int> {
  var times = Map<Text, Int>()
  for track in allowed {
    time: Int = track.premiere else Int.min_value()
    edit first = times.get_or_insert(name_of(track), time)
    first = min(first, time)
  }

  times.values().sorted()
}

// Fifty songs by two artists are as hard to space as two songs are.
fn Choices.count_at(self, minute: Minute) -> Int {
  min(
    @songs.partition_point(time => time <= minute),
    @artists.partition_point(time => time <= minute),
  )
}
