// Fills a slot that firm rules have shut, by pushing out the tracks that are in the way and then
// filling their slots in turn.
part of planner

// These bound the search, since a category that's too thin has no answer to find.
const max_pushes_per_slot = 200
const max_wasted_pushes_per_category = 4000
const max_tracks_pushed_at_once = 3

// A track to force into a vacant slot, and the slots that would have to be emptied for it.
type Push { track: Int, blockers: List<Int> }

fn Planner.repair(edit self, order: [Int]) {
  var wasted = Map<Text, Int>()
  for slot in order {
    edit spent = wasted.get_or_insert(@slots[slot].category, 0)
    if @board.track_in(slot) is none and spent < max_wasted_pushes_per_category {
      spent += @make_room(slot)
    }
  }
}

// Either fills the slot and leaves no other empty in its place, or changes nothing. Returns the
// number of pushes that it had to undo.
fn Planner.make_room(edit self, slot: Int) -> Int {
  var before = Map<Int, Int?>.of_pairs([(slot, none)]), vacant: List<Int> = [slot]
  var pushes = 0, last_forced = slot
  while vacant.pop() is some(next) {
    @fill(next)
    if @board.track_in(next) is not none { continue }
    offer = if pushes < max_pushes_per_slot { @gentlest_push(next, last_forced) } else { none }
    push = offer else {
      @restore(before)
      return pushes
    }

    pushes += 1
    for blocker in push.blockers {
      _ = before.get_or_insert(blocker, @board.lift(blocker))
      vacant.push(blocker)
    }

    // Shortening a mood's run on one side isn't always enough.
    if @keeps_firm_rules(next, push.track) {
      @board.place(next, push.track)
    } else {
      vacant.push(next)
    }

    last_forced = next
  }

  0
}

// Picks one of the pushes that empty the fewest slots, by chance. Sparing the slot that was forced
// last keeps two tracks from pushing each other out forever.
fn Planner.gentlest_push(edit self, slot: Int, spared: Int) -> Push? {
  if @pool(slot).is_large() {
    start = @rng.below(@pool(slot).tracks.size)
    @first_gentlest_push(slot, spared, start)
  } else {
    pushes = @all_gentlest_pushes(slot, spared)
    @rng.choice(pushes)
  }
}

// Lists those pushes among a small pool's contenders.
fn Planner.all_gentlest_pushes(self, slot: Int, spared: Int) -> List<Push> {
  var gentlest = List<Push>(), fewest = max_tracks_pushed_at_once
  @board.offer_contenders(slot, @pool(slot), track => {
    push = @push_of(slot, track, spared, most: fewest) else return true
    if push.blockers.size < fewest { gentlest.clear() }
    fewest = push.blockers.size
    gentlest.push(push)
    true
  })

  gentlest
}

// A large pool has too many such pushes to list, so this takes the first from a position on. The
// slot is shut, so none can empty fewer slots than one.
fn Planner.first_gentlest_push(self, slot: Int, spared: Int, start: Int) -> Push? {
  pool = @pool(slot)
  obstacles = @board.obstacles(slot, pool, other => @is_stuck(other, slot, spared))
  var gentlest: Push? = none, most = max_tracks_pushed_at_once
  for (first, end) in [(start, pool.tracks.size), (0, start)] {
    var next = first
    while obstacles.find_hopeful(pool, next, most) is some(at) and at < end {
      next = at + 1
      if @board.is_held(slot, pool.tracks[at]) { continue }
      push = @push_of(slot, pool.tracks[at], spared, most) else continue
      if push.blockers.size == 1 { return push }
      most = push.blockers.size - 1
      gentlest = push
    }
  }

  gentlest
}

// Returns none if it would empty more than `most` slots, or one that's stuck.
fn Planner.push_of(self, slot: Int, track: Int, spared: Int, most: Int) -> Push? {
  blockers = @board.blockers(@firm, slot, track)
  if blockers.size > most or blockers.any(other => @is_stuck(other, slot, spared)) { return none }
  Push { track, blockers }
}

// An earlier week, a ban on this slot and a track that's staying can't be pushed aside.
fn Planner.is_stuck(self, other: Int, slot: Int, spared: Int) -> Bool {
  other < 0 or other == slot or other == spared or not @is_movable[other]
}

fn Planner.restore(edit self, tracks_by_slot: Map<Int, Int?>) {
  for slot, earlier in tracks_by_slot {
    _ = @board.lift(slot)
    if earlier is some(track) { @board.place(slot, track) }
  }
}
