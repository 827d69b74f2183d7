// Chooses a track for each slot.
import random
import ./board { Board }
import ./pattern { Slot }
import ./tracks { Track }

type Planner {
  board: Board,
  slots: [Slot],
  pools: Map<Text, List<Int>>,  // The tracks of each category that has a slot.
}

// Returns the position in the library of each slot's track, or none if the slot has to stay empty.
// The same seed gives the same week.
pub fn plan(library: [Track], slots: [Slot], seed: Int) -> List<Int?> {
  var planner = Planner.new(library, slots, seed)
  for slot in 0..slots.size { planner.fill(slot) }
  planner.board.placed
}

fn Planner.new(library: [Track], slots: [Slot], seed: Int) -> Planner {
  var pools = Map.of(slots, slot => (slot.category, List<Int>()))
  for number, track in library {
    if edit pools.get(track.category) is some(pool) { pool.push(number) }
  }

  // A library is often sorted by artist or title, which a listener shouldn't be able to hear.
  var rng = random.new(seed)
  for _, edit pool in pools { rng.shuffle(edit pool) }
  Planner { board: Board.new(library, slots), slots, pools }
}

fn Planner.pool(self, slot: Int) -> [Int] {
  @pools.get(@slots[slot].category) else panic("each slot's category has a pool")
}

fn Planner.fill(edit self, slot: Int) {
  if @best_track(slot) is some(track) { @board.place(slot, track) }
}

// Taking the track that has rested longest is what makes a category rotate.
fn Planner.best_track(self, slot: Int) -> Int? {
  @pool(slot).max_by(track => @board.rest(slot, track))
}
