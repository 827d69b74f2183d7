// Decides which kept tracks stay. That's settled before the week is planned, on a board that has no
// new tracks to get in their way.
part of planner

// What the editor asks for in a slot. The track is of the slot's category, and is out by then.
pub type Request = open | kept(Int) | pinned(Int)

// `tracks` is as from `plan`. `reasons` has the rule that each kept track had to go for, and
// `premieres` the track in each unpinned slot that a premiere took. Both are by slot.
pub data Revised { tracks: List<Int?>, reasons: Map<Int, Rule>, premieres: Map<Int, Int> }

pub data BadPin { slot: Int, rule: Rule, is_across_gap: Bool = false }

// What a slot is meant to hold while a revision is worked out. A kept track is `given_up` if it
// would break that rule across slots that can't be filled.
type Booking = open | pinned(Int) | premiere(Int) | kept(Int) | given_up(track: Int, rule: Rule)

// Tries bookings out on a board of its own. The pins are on that board from the start and a
// premiere for as long as it's booked, and each sift lays out the rest anew.
type Keeper {
  planner: Planner,
  firm: List<Rule>,
  last_parting: Map<Int, Int> = Map(),  // Saves searching for each parting track after every sift.
}

pub fn revise(brief: Brief, requests: [Request], queues: Queues, seed: Int) -> Revised {
  if queues.by_category.is_empty() and requests.all(request => request is :open) {
    return Revised { tracks: plan(brief, seed), reasons: Map(), premieres: Map() }
  }

  var keeper = Keeper.new(brief, requests, seed), lost_slots = Set<Int>()
  loop {
    premieres = keeper.place_premieres(requests, queues, lost_slots)
    settlement = keeper.find_footing(requests, premieres)
    if settlement.lost_slots.is_empty() {
      tracks = plan_around(settlement.footing, brief, seed)
      reasons = keeper.work_out_reasons(settlement.bookings, tracks)
      return Revised { tracks, reasons, premieres }
    }

    // A premiere that lost its slot is still in its queue, so the turns are taken again without
    // that slot.
    lost_slots.extend(settlement.lost_slots)
  }
}

// Refuses a pin that breaks a firm rule even if every open slot is filled.
fn Keeper.new(brief: Brief, requests: [Request], seed: Int) -> Keeper {
  var keeper = Keeper {
    planner: Planner.new(brief, seed),
    firm: brief.rules.filter(rule => rule.is_firm),
  }

  for slot, request in requests {
    :pinned(track) = request else continue
    if keeper.first_broken(slot, track) is some(rule) { fail BadPin { slot, rule } }
    keeper.planner.board.place(slot, track)
  }

  keeper
}

// A premiere takes the place of its slot's request.
fn book(requests: [Request], premieres: Map<Int, Int>) -> List<Booking> {
  var bookings = requests.map(request => match request {
    :open => Booking.open
    :kept(track) => Booking.kept(track)
    :pinned(track) => Booking.pinned(track)
  })

  for slot, track in premieres { bookings[slot] = :premiere(track) }
  bookings
}

// Returns the track that the editor wanted to keep, whether or not it has been given up.
fn Booking.kept_track(self) -> Int? {
  match self {
    :kept(track) | :given_up(track, _) => track
    :open | :pinned(_) | :premiere(_) => none
  }
}

// Returns the first firm rule in the pattern that the track would break in this vacant slot.
fn Keeper.first_broken(self, slot: Int, track: Int) -> Rule? {
  @firm.first_where(rule => @planner.board.strain(rule.demand, slot, track) > 0)
}

fn Keeper.lift_all_but_pins_and_premieres(edit self, bookings: [Booking]) {
  for slot, booking in bookings {
    if booking is not :pinned(_) | :premiere(_) { _ = @planner.board.lift(slot) }
  }
}

// Places each kept track that fits with the pins, the premieres and those before it, supposing
// that every open slot will be filled. Returns whether each slot has a track that's staying.
fn Keeper.sift(edit self, bookings: [Booking]) -> List<Bool> {
  @lift_all_but_pins_and_premieres(bookings)
  @planner.board.assume_gaps(:get_filled)
  for slot, booking in bookings {
    if booking is :kept(track) and @planner.keeps_firm_rules(slot, track) {
      @planner.board.place(slot, track)
    }
  }

  List.filled_by(bookings.size, slot => @planner.board.track_in(slot) is not none)
}

// Returns the rule that each kept track had to go for. Which rule comes first can depend on the
// slots that ended up empty, so this lays out the finished week. Its new tracks and later kept ones
// only part their neighbors, so a stranger stands for each.
fn Keeper.work_out_reasons(edit self, bookings: [Booking], tracks: [Int?]) -> Map<Int, Rule> {
  @lift_all_but_pins_and_premieres(bookings)
  @planner.board.assume_gaps(:stay_empty)
  for slot, track in tracks {
    if track is not none and @planner.board.track_in(slot) is none {
      @planner.board.place(slot, @planner.board.stranger())
    }
  }

  var reasons = Map<Int, Rule>()
  for slot, booking in bookings {
    track = booking.kept_track() else continue
    stand_in = @planner.board.lift(slot)
    if tracks[slot] == track {
      @planner.board.place(slot, track)
      continue
    }

    if @first_broken(slot, track) is some(rule) {
      reasons[slot] = rule
    } else if booking is :given_up(_, rule) {
      // The gap that couldn't be filled beside the track has been filled since it went.
      reasons[slot] = rule
    }

    if stand_in is some(stranger) { @planner.board.place(slot, stranger) }
  }

  reasons
}
