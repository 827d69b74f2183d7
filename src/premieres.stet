// Gives each of the week's premieres a slot. That's settled before any kept track is placed, so the
// slots only depend on the week that's being revised if a premiere loses one to it.
part of planner

// The premieres that have yet to get a slot, by category and in turn.
pub type Queues { by_category: Map<Text, List<Int>> = Map() }

// A track has had its premiere if its id has aired at or after its time.
pub fn queue_premieres(brief: Brief, start: Date) -> Queues {
  var last_heard = Map<Text, Minute>(), due = List<(Minute, Int)>()
  for play in brief.history { last_heard[play.track.id] = play.minute }
  for number, track in brief.library {
    premiere = track.premiere else continue
    if last_heard.get(track.id) is some(minute) and minute >= premiere { continue }
    if calendar.is_in_week(premiere, start) { due.push((premiere, number)) }
  }

  in_turn = due.sorted().map(((_, track)) => track)
  Queues { by_category: in_turn.group_by(track => brief.library[track].category) }
}

// Each slot that isn't lost goes to the first in its queue that fits, and those that don't fit wait
// for the next. Returns the premieres by slot.
fn Keeper.place_premieres(
  edit self,
  requests: [Request],
  take queues: Queues,
  lost_slots: Set<Int>,
) -> Map<Int, Int> {
  var premieres = Map<Int, Int>()
  if queues.by_category.is_empty() { return premieres }

  var bookings = requests.map(request => {
    if request is :pinned(track) { Booking.pinned(track) } else { Booking.open }
  })

  // Pins that can't be parted are no premiere's fault, and kept tracks may yet part them.
  var dead_ends: DeadEnds = List.filled(requests.size, false)
  must_part = @rehearse(bookings, edit dead_ends) is none
  for slot, request in requests {
    edit queue = queues.by_category.get(@planner.slots[slot].category) else continue
    if request is :pinned(pinned) {
      queue.retain(track => track != pinned)
    } else if not lost_slots.has(slot)
        and @book_first(slot, queue, must_part, edit bookings, edit dead_ends) is some(at) {
      premieres[slot] = queue.remove(at)
    }
  }

  premieres
}

// Books the slot for the first premiere that fits, and returns its position in the queue.
fn Keeper.book_first(
  edit self,
  slot: Int,
  queue: [Int],
  must_part: Bool,
  edit bookings: [Booking],
  edit dead_ends: DeadEnds,
) -> Int? {
  // Searching for parting tracks is slow, so only one track with the same moods is tried.
  var failed_tones = List<Int>()
  for at, track in queue {
    if @planner.board.is_held(slot, track) { break }
    tone = @planner.board.tone_of(track)
    if failed_tones.has(tone) or not @planner.keeps_firm_rules(slot, track) { continue }

    @planner.board.place(slot, track)
    bookings[slot] = :premiere(track)
    if not must_part or @rehearse(bookings, edit dead_ends) is none { return at }

    _ = @planner.board.lift(slot)
    bookings[slot] = :open
    failed_tones.push(tone)
  }

  none
}

// Lays out the pins and premieres with tracks to part them, and then takes those tracks off the
// board again. Returns the clash that couldn't be parted, if there was one.
fn Keeper.rehearse(edit self, bookings: [Booking], edit dead_ends: DeadEnds) -> Clash? {
  layout = @lay_out(bookings, edit dead_ends)
  @lift_all_but_pins_and_premieres(bookings)
  @planner.board.assume_gaps(:get_filled)
  layout.clash
}
