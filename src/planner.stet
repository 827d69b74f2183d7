// Chooses a track for each slot.
import random
import ./board { Board }
import ./pattern { Slot }
import ./rules { Demand, Rule }
import ./tracks { Track }

type Planner {
  board: Board,
  slots: [Slot],
  pools: Map<Text, List<Int>>,  // The tracks of each category that has a slot.
  firm: List<Demand>,
  optional: List<Demand>,  // The last to give way comes first.
}

// A track that keeps the firm rules in some slot. `strains` has a number for each optional rule, so
// the lower of two lists spares the rule that the editor gives up later.
type Choice { track: Int, strains: List<Int>, rest: (Int, Int) }

fn Choice.keeps_every_rule(self) -> Bool { @strains.all(strain => strain == 0) }

// Taking the track that has rested longest is what makes a category rotate.
fn Choice.beats(self, other: Choice) -> Bool {
  @strains < other.strains or (@strains == other.strains and @rest > other.rest)
}

// Returns the position in the library of each slot's track, or none if the slot has to stay empty.
// The same seed gives the same week.
pub fn plan(library: [Track], slots: [Slot], rules: [Rule], seed: Int) -> List<Int?> {
  var planner = Planner.new(library, slots, rules, seed)
  for slot in 0..slots.size { planner.fill(slot) }
  planner.board.placed
}

fn Planner.new(library: [Track], slots: [Slot], rules: [Rule], seed: Int) -> Planner {
  var pools = Map.of(slots, slot => (slot.category, List<Int>()))
  for number, track in library {
    if edit pools.get(track.category) is some(pool) { pool.push(number) }
  }

  // A library is often sorted by artist or title, which a listener shouldn't be able to hear.
  var rng = random.new(seed)
  for _, edit pool in pools { rng.shuffle(edit pool) }
  Planner {
    board: Board.new(library, slots),
    slots,
    pools,
    firm: rules.filter(rule => rule.is_firm).map(rule => rule.demand),
    optional: rules.reversed().filter(rule => not rule.is_firm).map(rule => rule.demand),
  }
}

fn Planner.pool(self, slot: Int) -> [Int] {
  @pools.get(@slots[slot].category) else panic("each slot's category has a pool")
}

fn Planner.fill(edit self, slot: Int) {
  if @best_choice(slot) is some(choice) { @board.place(slot, choice.track) }
}

fn Planner.best_choice(self, slot: Int) -> Choice? {
  var best: Choice? = none
  for track in @pool(slot) {
    // Most tracks can be passed over without asking the rules.
    if best is some(leader) and leader.keeps_every_rule() {
      if leader.rest.0 == board.never_played { break }
      if @board.rest(slot, track) <= leader.rest { continue }
    }

    choice = @choice_of(slot, track) else continue
    if best is some(leader) and not choice.beats(leader) { continue }
    best = choice
  }

  best
}

// Returns none if the track would break a firm rule in this vacant slot.
fn Planner.choice_of(self, slot: Int, track: Int) -> Choice? {
  if @firm.any(demand => @board.strain(demand, slot, track) > 0) { return none }
  Choice {
    track,
    strains: @optional.map(demand => @board.strain(demand, slot, track)),
    rest: @board.rest(slot, track),
  }
}
