// Kept tracks, pins and premieres with open slots between them would be neighbors if those stayed
// empty. Where that would break a firm mood rule, this finds a track to part them, or else gives
// one up.
part of planner

// A gap grows with each kept track that's given up at its end. This bounds the search, by how many
// of its last slots are tried again once they've failed.
const max_slots_retried = 4

// A stretch of tracks that breaks a rule unless one of the `open` slots in it is filled.
type Clash { rule: Rule, open: List<Int>, last_kept: Int?, last_premiere: Int?, end: Int }

// How some bookings came out on the board: whether each slot has a track that's staying, and the
// clash that couldn't be parted, if there is one.
type Layout { is_staying: List<Bool>, clash: Clash? }

// What the week can be planned around. `lost_slots` are those where a premiere couldn't stand among
// the kept tracks.
type Settlement { footing: Footing, bookings: List<Booking>, lost_slots: List<Int> }

// Whether a search for a parting track has failed in each slot. That depends on the tracks around
// it, so placing the premieres and settling the kept tracks each start afresh.
type DeadEnds = List<Bool>

fn Keeper.find_footing(
  edit self,
  requests: [Request],
  take premieres: Map<Int, Int>,
) -> Settlement {
  var lost_slots = List<Int>(), dead_ends: DeadEnds = List.filled(requests.size, false)
  loop {
    var bookings = book(requests, premieres)
    layout = @give_up_tracks(edit bookings, edit dead_ends, spared: none)
    clash = layout.clash else {
      footing = @retry_given_up(edit bookings, edit dead_ends, layout)
      return Settlement { footing, bookings, lost_slots }
    }

    slot = clash.last_premiere
      else fail BadPin { slot: clash.end, rule: clash.rule, is_across_gap: true }

    // Nothing has to give way to a premiere that has lost its slot, so this starts again.
    _ = premieres.swap_remove(slot)
    lost_slots.push(slot)
  }
}

// A track may have gone because of one that was given up afterwards, so each gets a second try.
// `layout` is the one on the board. Returns the footing of the bookings as they end up.
fn Keeper.retry_given_up(
  edit self,
  edit bookings: List<Booking>,
  edit dead_ends: DeadEnds,
  layout: Layout,
) -> Footing {
  var footing = @footing(bookings, layout)
  for slot in 0..bookings.size {
    :given_up(track, _) = bookings[slot] else continue
    var trial = copy bookings
    trial[slot] = :kept(track)
    outcome = @give_up_tracks(edit trial, edit dead_ends, spared: slot)
    if outcome.clash is some(clash) {
      if clash.last_kept == slot { bookings[slot] = :given_up(track, clash.rule) }
    } else {
      bookings = trial
      footing = @footing(bookings, outcome)
    }
  }

  footing
}

// Gives up one kept track at a time, since each may let others stay, until the rest can stand. It
// stops at a clash that only a pin, a premiere or the spared track could end.
fn Keeper.give_up_tracks(
  edit self,
  edit bookings: [Booking],
  edit dead_ends: DeadEnds,
  spared: Int?,
) -> Layout {
  loop {
    layout = @lay_out(bookings, edit dead_ends)
    clash = layout.clash else return layout
    slot = clash.last_kept else return layout
    if slot == spared { return layout }
    :kept(track) = bookings[slot] else panic("the clash found a kept track there")
    bookings[slot] = :given_up(track, clash.rule)
  }
}

// Sets up the board with what would stay, and the tracks that part it, as far as the first clash
// that can't be parted. One among pins and premieres is only reported if there's no other, as
// giving up a kept track may yet free a track for it.
fn Keeper.lay_out(edit self, bookings: [Booking], edit dead_ends: DeadEnds) -> Layout {
  is_staying = @sift(bookings)
  @planner.board.assume_gaps(:stay_empty)
  var among_pins: Clash? = none
  for clash in @clashes(bookings, is_staying).sorted_by(clash => clash.last_kept is not none) {
    if @part_at(clash.open, is_staying, edit dead_ends) { continue }
    if clash.last_kept is not none { return Layout { is_staying, clash } }
    if among_pins is none { among_pins = clash }
  }

  Layout { is_staying, clash: among_pins }
}

// `layout` is the one on the board.
fn Keeper.footing(self, bookings: [Booking], layout: Layout) -> Footing {
  var footing = Footing {}
  for slot, is_staying in layout.is_staying {
    if not is_staying and bookings[slot].kept_track() is some(kept) { footing.standby[slot] = kept }
    track = @planner.board.track_in(slot) else continue
    if is_staying { footing.staying[slot] = track } else { footing.parting[slot] = track }
  }

  footing
}

fn Keeper.clashes(self, bookings: [Booking], is_staying: [Bool]) -> List<Clash> {
  var clashes = List<Clash>()
  for end in 0..is_staying.size {
    if not is_staying[end] { continue }
    for rule in @firm {
      start = max(@planner.board.start_of_clash(rule.demand, end) else continue, 0)
      slots = List.filled_by(end + 1 - start, at => start + at)
      clashes.push(Clash {
        rule,
        open: slots.filter(slot => not is_staying[slot]),
        last_kept: slots.last_where(slot => is_staying[slot] and bookings[slot] is :kept(_)),
        last_premiere: slots.last_where(slot => bookings[slot] is :premiere(_)),
        end,
      })
    }
  }

  clashes
}

// Returns true if one of these open slots has a track now.
fn Keeper.part_at(edit self, open: [Int], is_staying: [Bool], edit dead_ends: DeadEnds) -> Bool {
  if @has_track(open) { return true }
  for slot in open {
    track = @last_parting.get(slot) else continue
    if @planner.keeps_firm_rules(slot, track) {
      @planner.board.place(slot, track)
      return true
    }
  }

  recent = open.last_items(max_slots_retried)
  hopeful = open.filter(slot => not dead_ends[slot] or recent.has(slot))

  // Other parting tracks may be exchanged to make room. A late slot may part the next clash too.
  @planner.is_movable = is_staying.map(stays => not stays)
  for slot in reverse hopeful {
    _ = @planner.make_room(slot)
    if @planner.board.track_in(slot) is some(track) {
      @last_parting[slot] = track
      return true
    }
  }

  // Under several rules, it may take more than one track to get from one mood to the other.
  if hopeful.size > 1 { @planner.fill_all(hopeful) }
  if @has_track(hopeful) { return true }
  for slot in hopeful { dead_ends[slot] = true }
  false
}

fn Keeper.has_track(self, slots: [Int]) -> Bool {
  slots.any(slot => @planner.board.track_in(slot) is not none)
}
