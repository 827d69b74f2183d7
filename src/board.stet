// The week while it's being planned. Slots may be filled in any order, so each question about a
// slot looks both before and after it. Tracks and slots are known by their positions in the brief's
// lists, and the plays of its history are in slots below 0.
part contenders, obstacles

import ./brief { Brief }
import ./calendar { Minute }
import ./rules { Demand, Spacing }

pub const never_played = Int.max_value()

// A track, with numbers in place of its song and performers.
type Card { song: Int, performers: List<Int>, category: Text, moods: List<Text> }

// Tracks of one tone have the same moods, and those of one cast have the same performers as well.
// These are kept apart from the cards, since a whole category's are read for each slot.
type Kinds { tone: Int, cast: Int }

// The slots in which something plays, in order.
type Plays { slots: List<Int> = [] }

// What the mood rules take to become of vacant slots. One that gets filled parts its neighbors, but
// if it stays empty they follow one another.
pub type Gaps = get_filled | stay_empty

pub type Board {
  cards: List<Card>,
  kinds: List<Kinds>,
  kind_count: Int,
  premieres: List<Minute?>,  // For each track of the library.
  last_premiere: Minute?,    // Saves looking at those in the slots where all are out.
  first_slot: Int,
  first_of_week: Int,     // This is below 0 if some of the week has aired.
  minutes: List<Minute>,  // The time of each slot, from the first on.
  placed: List<Int?>,     // The track in each.
  filled: Plays = Plays {},
  by_track: List<Plays>,
  by_song: List<Plays>,
  by_performer: List<Plays>,
  gaps: Gaps = :get_filled,
}

fn Plays.count_before(self, slot: Int) -> Int { @slots.partition_point(other => other < slot) }

fn Plays.add(edit self, slot: Int) { @slots.insert(@count_before(slot), slot) }

fn Plays.remove(edit self, slot: Int) { _ = @slots.remove(@count_before(slot)) }

fn number_for<K: Key + Owned + Copy>(edit numbers: Map<K, Int>, key: K) -> Int {
  next = numbers.size
  numbers.get_or_insert(key, next)
}

// A performer who only ever appears with one lead artist adds no clash to that artist's, and so
// needn't be followed. Most of the keys that join two names are like that.
fn drop_implied_performers(edit cards: [Card], count: Int) {
  var leads = List<Int?>.filled(count, none), is_needed = List.filled(count, false)
  for card in cards {
    lead = card.performers[0]
    is_needed[lead] = true
    for performer in card.performers {
      if leads[performer] is some(other) and other != lead { is_needed[performer] = true }
      leads[performer] = lead
    }
  }

  for edit card in cards { card.performers.retain(performer => is_needed[performer]) }
}

pub fn Board.new(brief: Brief) -> Board {
  Brief { library, history, slots, aired_count, .. } = brief

  // A track from an earlier week may have left the library since, or have other credits there.
  var all = copy library
  var numbers = Map.of(List.filled_by(library.size, at => at), at => (library[at], at))
  for play in history {
    if numbers.get_or_insert(play.track, all.size) == all.size { all.push(play.track) }
  }

  var songs = Map<Text, Int>(), performers = Map<Text, Int>()
  var cards = all.map(track => Card {
    song: number_for(edit songs, track.song),
    performers: track.performers.map(performer => number_for(edit performers, performer)),
    category: track.category,
    moods: track.moods,
  })

  drop_implied_performers(edit cards, performers.size)
  cards.push(Card { song: songs.size, performers: [], category: "", moods: [] })  // The stranger.

  var kind_numbers = Map<(List<Text>, List<Int>), Int>()
  kinds = cards.map(card => Kinds {
    tone: number_for(edit kind_numbers, (card.moods, [])),
    cast: number_for(edit kind_numbers, (card.moods, card.performers)),
  })

  var board = Board {
    cards,
    kinds,
    kind_count: kind_numbers.size,
    premieres: library.map(track => track.premiere),
    last_premiere: library.filter_map(track => track.premiere).max(),
    first_slot: -history.size,
    first_of_week: -aired_count,
    minutes: history.map(play => play.minute) + slots.map(slot => slot.minute),
    placed: List<Int?>.filled(history.size + slots.size, none),
    by_track: List.filled(cards.size, Plays {}),
    by_song: List.filled(songs.size + 1, Plays {}),
    by_performer: List.filled(performers.size, Plays {}),
  }

  for at, play in history {
    board.place(at - history.size, numbers.get(play.track) else panic("it was numbered above"))
  }

  board
}

// A made-up track that has no mood, and shares no song or performer with a real one.
pub fn Board.stranger(self) -> Int { @cards.size - 1 }

fn Board.has_slot(self, slot: Int) -> Bool { 0 <= slot - @first_slot < @placed.size }

fn Board.minute_of(self, slot: Int) -> Minute { @minutes[slot - @first_slot] }

pub fn Board.track_in(self, slot: Int) -> Int? { @placed[slot - @first_slot] }

pub fn Board.place(edit self, slot: Int, track: Int) {
  require @track_in(slot) is none

  @placed[slot - @first_slot] = track
  @filled.add(slot)
  @by_track[track].add(slot)
  @by_song[@cards[track].song].add(slot)
  for performer in @cards[track].performers { @by_performer[performer].add(slot) }
}

// Empties a slot, and returns the track that it had.
pub fn Board.lift(edit self, slot: Int) -> Int? {
  track = try @placed[slot - @first_slot].take()
  @filled.remove(slot)
  @by_track[track].remove(slot)
  @by_song[@cards[track].song].remove(slot)
  for performer in @cards[track].performers { @by_performer[performer].remove(slot) }
  track
}

pub fn Board.assume_gaps(edit self, gaps: Gaps) { @gaps = gaps }

pub fn Board.tone_of(self, track: Int) -> Int { @kinds[track].tone }

pub fn Board.is_held(self, slot: Int, track: Int) -> Bool {
  @premieres[track] is some(first) and @minute_of(slot) < first
}

// Says how long a track would have rested in this slot: the minutes to the nearest play of its
// song, and then of this recording. Either may be `never_played`.
pub fn Board.rest(self, slot: Int, track: Int) -> (Int, Int) {
  (@nearest(@by_song[@cards[track].song], slot), @nearest(@by_track[track], slot))
}

// Says whether a track's song plays more than once this week, counting the rows that have aired.
pub fn Board.song_repeats(self, track: Int) -> Bool {
  plays = @by_song[@cards[track].song]
  plays.slots.size - plays.count_before(@first_of_week) > 1
}

fn Board.nearest(self, plays: Plays, slot: Int) -> Int {
  next = plays.count_before(slot)
  var distance = never_played
  if plays.slots.get(next - 1) is some(other) { distance = @minute_of(slot) - @minute_of(other) }
  if plays.slots.get(next) is some(other) {
    distance = min(distance, @minute_of(other) - @minute_of(slot))
  }

  distance
}

// Says how far a rule would be bent if this track went in this vacant slot, which is 0 if it's
// kept.
pub fn Board.strain(self, demand: Demand, slot: Int, track: Int) -> Int {
  var total = 0
  @for_each_clash(demand, slot, @cards[track], (_, amount) => total += amount)
  total
}

// Returns the slots that keep a track out of this vacant one. That includes the slot itself if the
// track is banned there.
pub fn Board.blockers(self, demands: [Demand], slot: Int, track: Int) -> List<Int> {
  var slots = List<Int>()
  for demand in demands {
    @for_each_clash(demand, slot, @cards[track], (other, _) => slots.push_unique(other))
  }

  slots
}

// If this slot's track breaks a mood rule with those just before it, returns the first one's slot.
pub fn Board.start_of_clash(self, demand: Demand, slot: Int) -> Int? {
  (mood, previous_mood, count) = match demand {
    :spacing(_) | :not_during(_, _) => return none
    :not_after(mood, previous_mood) => (mood[..], previous_mood[..], 1)
    :longest_run(mood, most) => (mood[..], mood[..], Int(most))
  }

  if not @card_in(slot).moods.has(mood) { return none }
  var start = slot
  for _ in 0..count { start = try @neighbor_with(previous_mood, start, -1) }
  start
}

// Calls `found` with each slot that stands in the track's way, and the size of that clash: the
// minutes that are missing for a spacing rule, and 1 otherwise. The size is the same from either
// side. A ban on the hour is a clash with the slot itself.
fn Board.for_each_clash(self, demand: Demand, slot: Int, card: Card, found: fn(Int, Int)) {
  match demand {
    :spacing(spacing) => if spacing.of is :artist {
      for at, performer in card.performers {
        @for_each_too_close(spacing, slot, card, @by_performer[performer], (other, shortfall) => {
          // Two tracks clash once, however many performers they share.
          is_counted = card.performers[..at].any(known => @card_in(other).performers.has(known))
          if not is_counted { found(other, shortfall) }
        })
      }
    } else {
      @for_each_too_close(spacing, slot, card, @by_song[card.song], found)
    }
    :not_during(mood, hours) => {
      if card.moods.has(mood) and hours.has(calendar.week_hour(@minute_of(slot))) { found(slot, 1) }
    }
    :not_after(mood, previous_mood) => {
      if card.moods.has(mood) and @neighbor_with(previous_mood, slot, -1) is some(other) {
        found(other, 1)
      }

      if card.moods.has(previous_mood) and @neighbor_with(mood, slot, 1) is some(other) {
        found(other, 1)
      }
    }
    :longest_run(mood, most) => if card.moods.has(mood) {
      before = @run_length(mood, slot, -1, most)
      after = @run_length(mood, slot, 1, most)

      // Each stretch of one more than `most` that includes this slot is a clash.
      for _ in most..=before + after {
        found(@neighbor_with(mood, slot, if before > after { -1 } else { 1 }) else slot, 1)
      }
    }
  }
}

fn Board.for_each_too_close(
  self,
  spacing: Spacing,
  slot: Int,
  card: Card,
  plays: Plays,
  found: fn(Int, Int),
) {
  now = @minute_of(slot)
  reach = spacing.reach()
  first = plays.slots.partition_point(other => @minute_of(other) <= now - reach)
  for other in plays.slots[first..] {
    if @minute_of(other) >= now + reach { break }
    shortfall = spacing.shortfall((@minute_of(other) - now).abs())
    if shortfall == 0 { continue }
    if spacing.covers(card.category) or spacing.covers(@card_in(other).category) {
      found(other, shortfall)
    }
  }
}

fn Board.card_in(self, slot: Int) -> read Card {
  @cards[@track_in(slot) else panic("the slot has a track")]
}

// Returns the slot that's heard just before (-1) or after (1) this one, if it has the mood.
fn Board.neighbor_with(self, mood: Str, slot: Int, step: Int) -> Int? {
  var other = slot + step
  if not @has_slot(other) { return none }
  if @track_in(other) is none {
    if @gaps is :get_filled { return none }
    next = @filled.count_before(other)
    other = try @filled.slots.get(if step < 0 { next - 1 } else { next })
  }

  if @card_in(other).moods.has(mood) { other } else { none }
}

// Counts the tracks in a row that have the mood, on one side of a slot, up to `most`.
fn Board.run_length(self, mood: Str, slot: Int, step: Int, most: Int) -> Int {
  var length = 0, end = slot
  while length < most {
    end = @neighbor_with(mood, end, step) else break
    length += 1
  }

  length
}
