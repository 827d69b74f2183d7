// Gives each of the week's premieres a slot. That's settled before any kept track is placed, so the
// slots only depend on the week that's being revised if a premiere loses one to it.
part of planner

// The premieres that have yet to get a slot, by category and in turn.
pub type Lines { by_category: Map<Text, List<Int>> = Map() }

// A track has had its premiere if its id has aired at or after its time.
pub fn line_up(brief: Brief, start: Date) -> Lines {
  var last_heard = Map<Text, Minute>(), due = List<(Minute, Int)>()
  for play in brief.history { last_heard[play.track.id] = play.minute }
  for number, track in brief.library {
    premiere = track.premiere else continue
    if last_heard.get(track.id) is some(minute) and minute >= premiere { continue }
    if calendar.is_in_week(premiere, start) { due.push((premiere, number)) }
  }

  in_turn = due.sorted().map(((_, track)) => track)
  Lines { by_category: in_turn.group_by(track => brief.library[track].category) }
}

// Each slot goes to the first in its line that fits, and those that don't fit wait for the next.
// The requests have no kept tracks yet.
fn Keeper.place_premieres(edit self, take lines: Lines) {
  if lines.by_category.is_empty() { return }
  @premieres.clear()
  @has_failed.fill(false)

  // Pins that can't be parted are no premiere's fault, and kept tracks may yet part them.
  could_part_pins = @can_part_all()
  for slot, request in @requests {
    edit line = lines.by_category.get(@planner.slots[slot].category) else continue
    if request is :pinned(pinned) {
      line.retain(track => track != pinned)
    } else if not @lost_slots.has(slot)
        and @admit_first(slot, line, must_part: could_part_pins) is some(at) {
      _ = line.remove(at)
    }
  }

  @has_failed.fill(false)
}

// Returns the position in the line of the premiere that got the slot.
fn Keeper.admit_first(edit self, slot: Int, line: [Int], must_part: Bool) -> Int? {
  // Searching for parting tracks is slow, so only one track with the same moods is tried.
  var failed_tones = List<Int>()
  for at, track in line {
    if @planner.board.is_held(slot, track) { break }
    tone = @planner.board.tone_of(track)
    if failed_tones.has(tone) or not @planner.keeps_firm_rules(slot, track) { continue }

    @planner.board.place(slot, track)
    @premieres[slot] = track
    if not must_part or @can_part_all() { return at }

    _ = @planner.board.lift(slot)
    _ = @premieres.swap_remove(slot)
    failed_tones.push(tone)
  }

  none
}

// Says whether the pins and premieres could stand, and leaves only them on the board.
fn Keeper.can_part_all(edit self) -> Bool {
  clash = @stand_without(Map())
  @sift(Map())
  clash is none
}
