// Decides which kept tracks stay. That's settled before the week is planned, on a board that has no
// new tracks to get in their way.
part of planner

// What the editor asks for in a slot. The track is of the slot's category.
pub type Request = open | kept(Int) | pinned(Int)

// `tracks` is as from `plan`. `broken` has the rule that each kept track had to go for, by slot.
pub data Revised { tracks: List<Int?>, broken: Map<Int, Rule> }

pub data BadPin { slot: Int, rule: Rule }

type Keeper { planner: Planner, requests: [Request], firm: List<Rule> }

pub fn revise(brief: Brief, requests: [Request], seed: Int) -> Revised {
  if requests.all(request => request is :open) {
    return Revised { tracks: plan(brief, seed), broken: Map() }
  }

  var keeper = Keeper {
    planner: Planner.new(brief, seed),
    requests,
    firm: brief.rules.filter(rule => rule.is_firm),
  }

  keeper.place_pins()
  tracks = plan_around(Footing { staying: keeper.sift() }, brief, seed)
  Revised { tracks, broken: keeper.broken_rules(tracks) }
}

// Returns the first firm rule in the pattern that the track would break in this vacant slot.
fn Keeper.first_broken(self, slot: Int, track: Int) -> Rule? {
  @firm.first_where(rule => @planner.board.strain(rule.demand, slot, track) > 0)
}

fn Keeper.place_pins(edit self) {
  for slot, request in @requests {
    :pinned(track) = request else continue
    if @first_broken(slot, track) is some(rule) { fail BadPin { slot, rule } }
    @planner.board.place(slot, track)
  }
}

fn Keeper.lift_all_but_pins(edit self) {
  for slot, request in @requests {
    if request is not :pinned(_) { _ = @planner.board.lift(slot) }
  }
}

// Places each kept track that fits with the pins and with those before it. Returns all that's
// placed.
fn Keeper.sift(edit self) -> Map<Int, Int> {
  var staying = Map<Int, Int>()
  for slot, request in @requests {
    if request is :kept(track) and @planner.keeps_firm_rules(slot, track) {
      @planner.board.place(slot, track)
    }

    if @planner.board.track_in(slot) is some(track) { staying[slot] = track }
  }

  staying
}

// Which rule comes first can depend on the slots that ended up empty, so this goes by the finished
// week. Its new tracks and later kept ones only part their neighbors, so a stranger stands for
// each.
fn Keeper.broken_rules(edit self, tracks: [Int?]) -> Map<Int, Rule> {
  @lift_all_but_pins()
  @planner.board.close_gaps()
  for slot, track in tracks {
    if track is not none and @planner.board.track_in(slot) is none {
      @planner.board.place(slot, @planner.board.stranger())
    }
  }

  var broken = Map<Int, Rule>()
  for slot, request in @requests {
    :kept(track) = request else continue
    stand_in = @planner.board.lift(slot)
    if tracks[slot] == track {
      @planner.board.place(slot, track)
      continue
    }

    if @first_broken(slot, track) is some(rule) { broken[slot] = rule }
    if stand_in is some(stranger) { @planner.board.place(slot, stranger) }
  }

  broken
}
