// Chooses a track for each slot.
part keeping, parting, premieres, repair

import random
import time { Date }
import ./board { Board, Pool }
import ./brief { Brief }
import ./calendar { Minute }
import ./hardness { hardest_first }
import ./pattern { Slot }
import ./rules { Demand, Rule }

const max_retries = 8

// A category with more empty slots than this is short of tracks, and not of luck.
const max_empty_for_retry = 300

type Planner {
  board: Board,
  slots: [Slot],
  pools: Map<Text, Pool>,  // The tracks of each category that has a slot.
  firm: List<Demand>,
  optional: List<Demand>,  // The last to give way comes first.
  is_movable: List<Bool>,  // Whether each slot's track may be pushed aside for another.
  rng: random.Rng,
}

// The tracks that a week is planned around, by slot. They have to keep the firm rules even if every
// other slot ends up empty. `parting` tracks are only there to keep apart two that are staying, so
// they may be exchanged, but their slots are never left empty.
data Footing {
  staying: Map<Int, Int> = Map(),
  parting: Map<Int, Int> = Map(),
  // Kept tracks that aren't staying, but get their slots back if the week turns out to have room.
  standby: Map<Int, Int> = Map(),
}

// A track that keeps the firm rules in some slot. `strains` has a number for each optional rule, so
// the lower of two lists spares the rule that the editor gives up later.
type Choice { track: Int, strains: List<Int>, rest: (Int, Int) }

fn Choice.keeps_every_rule(self) -> Bool { @strains.all(strain => strain == 0) }

fn Choice.is_unbeatable(self) -> Bool { @keeps_every_rule() and @rest.0 == board.never_played }

// Taking the track that has rested longest is what makes a category rotate.
fn Choice.beats(self, other: Choice) -> Bool {
  @strains < other.strains or (@strains == other.strains and @rest > other.rest)
}

// One try at the week. `strains` is as in a Choice, but added up over all the slots.
type Draft { planner: Planner, empty_by_category: Map<Text, Int>, strains: List<Int> }

// The lower of two is the better week.
fn Draft.flaws(self) -> List<Int> { [@empty_by_category.values().sum()] + @strains }

fn Draft.may_be_unlucky(self) -> Bool {
  @empty_by_category.any((_, count) => count <= max_empty_for_retry)
}

// Returns the position in the library of each slot's track, or none if the slot has to stay empty.
// The same seed gives the same week.
pub fn plan(brief: Brief, seed: Int) -> List<Int?> { plan_around(Footing {}, brief, seed) }

fn plan_around(footing: Footing, brief: Brief, seed: Int) -> List<Int?> {
  var best = attempt(brief, seed, hardest_first(brief.library, brief.slots, brief.rules), footing)

  // Slots that are filled out of order can leave spaces that no track fits, where a plain rotation
  // would have gone round.
  by_time = List.filled_by(brief.slots.size, slot => slot)
  for retry in 1..=max_retries {
    if best.flaws().all(flaw => flaw == 0) { break }
    other = attempt(brief, seed + retry, by_time, footing)
    if other.flaws() < best.flaws() { best = other } else if not best.may_be_unlucky() { break }
  }

  // A song that loses a slot may have been in another slot's way.
  while best.planner.give_turns() { best.planner.settle_around(footing, by_time) }

  best.planner.tracks()
}

fn attempt(brief: Brief, seed: Int, order: [Int], footing: Footing = Footing {}) -> Draft {
  var planner = Planner.new(brief, seed)
  for slot, track in footing.staying { planner.board.place(slot, track) }
  for slot, track in footing.parting { planner.board.place(slot, track) }
  planner.fill_all(order.filter(slot => planner.board.track_in(slot) is none))

  // Nothing empties a slot from here on, so the parting tracks can be treated like any others.
  movable = order.filter(slot => not footing.staying.has(slot))
  planner.move_only(movable)
  planner.repair(movable)
  planner.settle_around(footing, order)
  planner.draft()
}

fn Planner.new(brief: Brief, seed: Int) -> Planner {
  var members = Map.of(brief.slots, slot => (slot.category, List<Int>()))
  for number, track in brief.library {
    if edit members.get(track.category) is some(tracks) { tracks.push(number) }
  }

  // A library is often sorted by artist or title, which a listener shouldn't be able to hear.
  var rng = random.new(seed)
  for _, edit tracks in members { rng.shuffle(edit tracks) }

  blank = Board.new(brief)
  firm = brief.rules.filter(rule => rule.is_firm).map(rule => rule.demand)
  var pools = Map<Text, Pool>()
  for category, tracks in members { pools[category] = blank.pool_of(category, tracks, firm) }
  Planner {
    board: blank,
    slots: brief.slots,
    pools,
    firm,
    optional: brief.rules.reversed().filter(rule => not rule.is_firm).map(rule => rule.demand),
    is_movable: List.filled(brief.slots.size, true),
    rng,
  }
}

fn Planner.move_only(edit self, slots: [Int]) {
  @is_movable.fill(false)
  for slot in slots { @is_movable[slot] = true }
}

fn Planner.pool(self, slot: Int) -> read Pool {
  @pools.get(@slots[slot].category) else panic("each slot's category has a pool")
}

fn Planner.fill(edit self, slot: Int) {
  if @best_choice(slot) is some(choice) { @board.place(slot, choice.track) }
}

// Fills as many of these vacant slots as it can, and moves no other track.
fn Planner.fill_all(edit self, order: [Int]) {
  @move_only(order)
  @board.assume_gaps(:get_filled)
  for slot in order { @fill(slot) }
  @repair(order)
  @mend_clashes_across_gaps(order.sorted())
}

// Tracks that meet across an empty slot may break a firm mood rule, and then one of them has to go.
// That's usually the later one. But if that can't move, the earlier has to, so the passes alternate
// in direction until one leaves no more slots empty.
fn Planner.mend_clashes_across_gaps(edit self, take slots: List<Int>) {
  @board.assume_gaps(:stay_empty)
  var has_new_gap = true
  while has_new_gap {
    has_new_gap = false
    for slot in slots {
      track = @board.lift(slot) else continue
      if @keeps_firm_rules(slot, track) { @board.place(slot, track) } else { @fill(slot) }
      if @board.track_in(slot) is none { has_new_gap = true }
    }

    slots.reverse()
  }
}

fn Planner.settle_around(edit self, footing: Footing, order: [Int]) {
  loop {
    @settle(order.filter(slot => @is_movable[slot]))
    if not @put_back(footing.standby) { return }
  }
}

// A clash can often be avoided from its other side, by a slot that was filled first and had more to
// choose from. This ends because each change fills a slot, or else lowers the week's total strain
// on one rule without adding to that on any rule that gives way later.
fn Planner.settle(edit self, order: [Int]) {
  var has_changed = true
  while has_changed {
    has_changed = false

    // Easy slots go first, as changing one does the least harm to the rotation.
    for slot in reverse order {
      if @exchange(slot, (planner, current) => planner.better_track(slot, current)) {
        has_changed = true
      }
    }
  }
}

// Lifts the slot's track, if it has one, and asks `replacement` what should go there instead. If
// that's none, the slot is left as it was. Returns true if it was given the replacement.
fn Planner.exchange(edit self, slot: Int, replacement: fn(Planner, Int?) -> Int?) -> Bool {
  current = @board.lift(slot)
  chosen = replacement(self, current)
  if (chosen else current) is some(track) { @board.place(slot, track) }
  chosen is not none
}

// Returns a track that strains the rules less in this vacant slot than the one that it had, if any.
fn Planner.better_track(self, slot: Int, lifted: Int?) -> Int? {
  track = lifted else return @best_choice(slot)?.track
  current = @choice_of(slot, track) else panic("a placed track keeps the firm rules")
  if current.keeps_every_rule() { return none }
  best = try @best_choice(slot)
  if best.strains < current.strains { best.track } else { none }
}

// The search for parting tracks isn't exhaustive, so the week may turn out to have room for a kept
// track on standby. Returns true if it had.
fn Planner.put_back(edit self, standby: Map<Int, Int>) -> Bool {
  var has_changed = false
  for slot, track in standby {
    if @is_movable[slot] and @exchange(slot, (planner, _) => planner.if_it_fits(slot, track)) {
      @is_movable[slot] = false
      has_changed = true
    }
  }

  has_changed
}

fn Planner.if_it_fits(self, slot: Int, track: Int) -> Int? {
  if @keeps_firm_rules(slot, track) { track } else { none }
}

// Gives each slot whose song repeats this week to an unheard one, if that bends no rule. What kept
// it out when the slot was filled may have moved since. Returns true if any slot changed.
fn Planner.give_turns(edit self) -> Bool {
  var has_changed = false
  for slot in 0..@slots.size {
    track = @board.track_in(slot) else continue
    if not @is_movable[slot] or not @board.song_repeats(track) { continue }
    if @exchange(slot, (planner, _) => planner.unheard_track(slot)) { has_changed = true }
  }

  has_changed
}

// Returns a track of an unheard song that keeps every rule in this vacant slot.
fn Planner.unheard_track(self, slot: Int) -> Int? {
  best = try @best_choice(slot)
  if best.is_unbeatable() { best.track } else { none }
}

fn Planner.tracks(self) -> List<Int?> { List.filled_by(@slots.size, slot => @board.track_in(slot)) }

// Each track is lifted only to measure it, and is put back.
fn Planner.draft(take self) -> Draft {
  var empty_by_category = Map<Text, Int>(), strains = List.filled(@optional.size, 0)
  for slot in 0..@slots.size {
    track = @board.lift(slot) else {
      empty_by_category.increment(@slots[slot].category)
      continue
    }

    for at, demand in @optional { strains[at] += @board.strain(demand, slot, track) }
    @board.place(slot, track)
  }

  Draft { planner: self, empty_by_category, strains }
}

fn Planner.best_choice(self, slot: Int) -> Choice? {
  var best: Choice? = none
  @board.offer_contenders(slot, @pool(slot), track => {
    // Most tracks can be passed over without asking the rules.
    if best is some(leader) and leader.keeps_every_rule() {
      if @board.rest(slot, track) <= leader.rest { return true }
    }

    choice = @choice_of(slot, track) else return true
    if best is some(leader) and not choice.beats(leader) { return true }
    is_unbeatable = choice.is_unbeatable()
    best = choice
    not is_unbeatable
  })

  best
}

// Returns none if the track would break a firm rule in this vacant slot.
fn Planner.choice_of(self, slot: Int, track: Int) -> Choice? {
  if not @keeps_firm_rules(slot, track) { return none }
  Choice {
    track,
    strains: @optional.map(demand => @board.strain(demand, slot, track)),
    rest: @board.rest(slot, track),
  }
}

fn Planner.keeps_firm_rules(self, slot: Int, track: Int) -> Bool {
  @firm.all(demand => @board.strain(demand, slot, track) == 0)
}
