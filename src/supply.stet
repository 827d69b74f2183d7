// Compares what each category has with what the week asked of it.
import ./brief { Brief }
import ./calendar { Minute }
import ./rules { Rule }
import ./tracks
import ./week { Entry, Week }

// A spacing rule that takes more different songs or artists than a category has.
pub data Shortage { rule: Text, kind: Kind, needed: Int, available: Int }
pub type Kind = song | artist

pub data Supply {
  category: Text,
  songs: Int,
  artists: Int,
  slots: Int,
  unplayed_songs: Int,
  most_plays: Int,  // Of any one song.
  empty_slots: List<Minute>,
  held_slots: Int,  // How many of those, from the first on, start while every track is held.
  relaxed_slots: Int,
  slots_by_relaxed_rule: Map<Text, Int>,
  shortages: List<Shortage>,
}

// A category is too thin if it ever had no track that kept every rule.
pub fn Supply.is_too_thin(self) -> Bool { not @empty_slots.is_empty() or @relaxed_slots > 0 }

// Returns the categories that have slots, thinnest first.
pub fn measure(brief: Brief, finished: Week) -> List<Supply> {
  var supplies = List<Supply>()
  for category, entries in finished.entries.group_by(entry => entry.slot.category) {
    supplies.push(measure_category(brief, category, entries))
  }

  supplies.sorted_by(
    supply => (
      -F64(supply.empty_slots.size) / F64(supply.slots),
      -F64(supply.relaxed_slots) / F64(supply.slots),
    )
  )
}

fn measure_category(brief: Brief, category: Str, entries: [Entry]) -> Supply {
  pool = brief.library.filter(track => track.category == category)
  songs = tracks.count_songs(pool)
  artists = tracks.count_artists(pool)

  var plays_by_song = Map<Text, Int>(), slots_by_relaxed_rule = Map<Text, Int>()
  for entry in entries {
    if entry.play is some(play) { plays_by_song.increment(play.track.song) }
    for text in Set.of(entry.relaxed.map(rule => rule.text)) {
      slots_by_relaxed_rule.increment(text)
    }
  }

  minutes = entries.map(entry => entry.slot.minute)
  empty_slots = entries.filter(entry => entry.play is none).map(entry => entry.slot.minute)
  Supply {
    category,
    songs,
    artists,
    slots: entries.size,
    unplayed_songs: songs - plays_by_song.size,
    most_plays: plays_by_song.values().max() else 0,
    empty_slots,
    held_slots: empty_slots.partition_point(minute => pool.all(track => track.is_held_at(minute))),
    relaxed_slots: entries.count(entry => not entry.relaxed.is_empty()),
    slots_by_relaxed_rule,
    shortages: brief.rules.filter_map(rule => shortage(rule, category, minutes, songs, artists)),
  }
}

// Slots that are all closer together than a rule's spacing need a different song or artist each.
fn shortage(rule: Rule, category: Str, minutes: [Minute], songs: Int, artists: Int) -> Shortage? {
  :spacing(spacing) = rule.demand else return none
  if not spacing.covers(category) { return none }
  (kind, available) = match spacing.of {
    :song => (Kind.song, songs)
    :artist => (Kind.artist, artists)
    :time_of_day(_) => return none
  }

  needed = most_within(minutes, spacing.minutes)
  if needed > available { Shortage { rule: rule.text, kind, needed, available } } else { none }
}

fn most_within(minutes: [Minute], span: Int) -> Int {
  var most = 0
  for at, start in minutes {
    most = max(most, minutes[at..].partition_point(minute => minute < start + span))
  }

  most
}
