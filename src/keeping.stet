// Decides which kept tracks stay. That's settled before the week is planned, on a board that has no
// new tracks to get in their way.
part of planner

// What the editor asks for in a slot. The track is of the slot's category, and is out by then.
pub type Request = open | kept(Int) | pinned(Int)

// `tracks` is as from `plan`. `broken` has the rule that each kept track had to go for, and
// `premieres` the track in each unpinned slot that a premiere took. Both are by slot.
pub data Revised { tracks: List<Int?>, broken: Map<Int, Rule>, premieres: Map<Int, Int> }

pub data BadPin { slot: Int, rule: Rule, is_across_gap: Bool = false }

type Keeper {
  planner: Planner,
  requests: [Request],
  firm: List<Rule>,
  premieres: Map<Int, Int> = Map(),     // Each takes the place of its slot's request.
  lost_slots: Set<Int> = Set(),         // Where a premiere couldn't stand among the kept tracks.
  is_staying: List<Bool> = [],          // By slot, as of the last sift.
  last_parting: Map<Int, Int> = Map(),  // Saves searching for each parting track after every sift.
  has_failed: List<Bool>,               // Whether a search for one has ever failed in the slot.
}

pub fn revise(brief: Brief, requests: [Request], lines: Lines, seed: Int) -> Revised {
  if lines.by_category.is_empty() and requests.all(request => request is :open) {
    return Revised { tracks: plan(brief, seed), broken: Map(), premieres: Map() }
  }

  only_pins = requests.map(request => if request is :pinned(_) { request } else { Request.open })
  var keeper = Keeper.new(brief, only_pins, seed)
  keeper.place_pins()
  loop {
    keeper.requests = only_pins
    keeper.place_premieres(lines)
    placed = keeper.premieres.size

    keeper.requests = requests
    (footing, given_up) = keeper.find_footing()

    // A premiere that lost its slot is still in line, so the turns are taken again without that
    // slot.
    if keeper.premieres.size < placed { continue }
    tracks = plan_around(footing, brief, seed)
    broken = keeper.broken_rules(tracks, given_up)
    return Revised { tracks, broken, premieres: keeper.premieres }
  }
}

fn Keeper.new(brief: Brief, requests: [Request], seed: Int) -> Keeper {
  Keeper {
    planner: Planner.new(brief, seed),
    requests,
    firm: brief.rules.filter(rule => rule.is_firm),
    has_failed: List.filled(requests.size, false),
  }
}

fn Keeper.kept_in(self, slot: Int) -> Int? {
  :kept(track) = @requests[slot] else return none
  if @premieres.has(slot) { none } else { track }
}

// Returns the first firm rule in the pattern that the track would break in this vacant slot.
fn Keeper.first_broken(self, slot: Int, track: Int) -> Rule? {
  @firm.first_where(rule => @planner.board.strain(rule.demand, slot, track) > 0)
}

fn Keeper.place_pins(edit self) {
  for slot, request in @requests {
    :pinned(track) = request else continue
    if @first_broken(slot, track) is some(rule) { fail BadPin { slot, rule } }
    @planner.board.place(slot, track)
  }
}

fn Keeper.lift_all_but_pins_and_premieres(edit self) {
  for slot, request in @requests {
    if request is not :pinned(_) and not @premieres.has(slot) { _ = @planner.board.lift(slot) }
  }
}

// Places each kept track that fits with the pins, the premieres and those before it, supposing
// that every open slot will be filled.
fn Keeper.sift(edit self, given_up: Map<Int, Rule>) {
  @lift_all_but_pins_and_premieres()
  @planner.board.open_gaps()
  for slot in 0..@requests.size {
    track = @kept_in(slot) else continue
    if not given_up.has(slot) and @planner.keeps_firm_rules(slot, track) {
      @planner.board.place(slot, track)
    }
  }

  @is_staying = List.filled_by(@requests.size, slot => @planner.board.track_in(slot) is not none)
}

// Which rule comes first can depend on the slots that ended up empty, so this goes by the finished
// week. Its new tracks and later kept ones only part their neighbors, so a stranger stands for
// each.
fn Keeper.broken_rules(edit self, tracks: [Int?], given_up: Map<Int, Rule>) -> Map<Int, Rule> {
  @lift_all_but_pins_and_premieres()
  @planner.board.close_gaps()
  for slot, track in tracks {
    if track is not none and @planner.board.track_in(slot) is none {
      @planner.board.place(slot, @planner.board.stranger())
    }
  }

  var broken = Map<Int, Rule>()
  for slot in 0..@requests.size {
    track = @kept_in(slot) else continue
    stand_in = @planner.board.lift(slot)
    if tracks[slot] == track {
      @planner.board.place(slot, track)
      continue
    }

    // A gap that couldn't be filled beside a track may have been filled since it went.
    if (@first_broken(slot, track) else given_up.get(slot)) is some(rule) { broken[slot] = rule }
    if stand_in is some(stranger) { @planner.board.place(slot, stranger) }
  }

  broken
}
