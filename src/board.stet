// The week while it's being planned. Slots may be filled in any order, so each question about a
// slot looks both before and after it. Tracks and slots are known by their positions in the lists
// that the board was made from.
import ./calendar { Minute }
import ./pattern { Slot }
import ./tracks { Track }

// A track, with a number in place of its song.
type Card { song: Int }

// The slots in which something plays, in order.
type Plays { slots: List<Int> = [] }

pub type Board {
  cards: List<Card>,
  minutes: List<Minute>,
  pub readonly placed: List<Int?>,  // The track in each slot.
  by_track: List<Plays>,
  by_song: List<Plays>,
}

fn Plays.count_before(self, slot: Int) -> Int { @slots.partition_point(other => other < slot) }

fn Plays.add(edit self, slot: Int) { @slots.insert(@count_before(slot), slot) }

fn number_for(edit numbers: Map<Text, Int>, key: Str) -> Int {
  next = numbers.size
  numbers.get_or_insert(key, next)
}

pub fn Board.new(library: [Track], slots: [Slot]) -> Board {
  var songs = Map<Text, Int>()
  cards = library.map(track => Card { song: number_for(edit songs, track.song) })
  Board {
    cards,
    minutes: slots.map(slot => slot.minute),
    placed: List<Int?>.filled(slots.size, none),
    by_track: List.filled(library.size, Plays {}),
    by_song: List.filled(songs.size, Plays {}),
  }
}

pub fn Board.place(edit self, slot: Int, track: Int) {
  require @placed[slot] is none

  @placed[slot] = track
  @by_track[track].add(slot)
  @by_song[@cards[track].song].add(slot)
}

// Says how long a track would have rested in this slot: the minutes to the nearest play of its
// song, and then of this recording. One that has never played has rested longest.
pub fn Board.rest(self, slot: Int, track: Int) -> (Int, Int) {
  (@nearest(@by_song[@cards[track].song], slot), @nearest(@by_track[track], slot))
}

fn Board.nearest(self, plays: Plays, slot: Int) -> Int {
  next = plays.count_before(slot)
  var distance = Int.max_value()
  if plays.slots.get(next - 1) is some(other) { distance = @minutes[slot] - @minutes[other] }
  if plays.slots.get(next) is some(other) {
    distance = min(distance, @minutes[other] - @minutes[slot])
  }

  distance
}
