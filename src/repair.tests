// Making room in a slot that firm rules have shut.
import ./helpers { brief_of, library_of }
import ./slow_model { SampleRules, SampleTracks, is_out, sample_brief }
import ./tracks { Track }

test "tracks are moved to make room for a slot that firm rules have shut" {
  rows: List<Text> = ["A,Ann,a", "B,Bo,a", "C,Cy,b,,Ann", "D,Di,b,,Ann", "E,Ed,b,,Ann"]
  week = titles("mon 0-1: a, b\nfirm: artist spacing 1h", rows, each(0..8))
  expect week[0] == "B" and week[1] != "-"
}

test "room is made where the rotation would shut a slot in any order" {
  rows: List<Text> = ["A,Ann,a", "B,Bo,a", "C,Cy,b,,Ann", "D,Di,b,,Ann", "E,Ed,b,,Ann"]
  expect not titles("daily 0-1: a, b\nfirm: artist spacing 1h", rows, each(0..4)).has("-")
}

test "a held track isn't used to make room" {
  rows: List<Text> = ["A,Ann,a", "B,Ann,b", "Held,Bo,b,,,2027-01-12"]
  expect titles("mon 0-1: a, b\nfirm: artist spacing 1h", rows, each(0..4)) == ["A", "-"]
}

// Returns the titles after room is made for the one slot that `placed` leaves vacant.
fn after_making_room(pattern_text: Str, rows: [Text], placed: [Int?], seed: Int) -> List<Text> {
  brief = brief_of(pattern_text, rows)
  var planner = Planner.new(brief, seed)
  for slot, choice in placed {
    if choice is some(track) { planner.board.place(slot, track) }
  }

  planner.repair(List.filled_by(placed.size, slot => slot))
  titles_of(brief, List.filled_by(placed.size, slot => planner.board.track_in(slot)))
}

test "making room may push a chain of tracks aside" {
  rows: List<Text> = ["A,Ann,a", "B,Ann,b", "B2,Bo,b", "C,Bo,c", "C2,Cy,c"]
  pattern_text = "mon 0-1: a, b, c\nfirm: artist spacing 1h"
  expect after_making_room(pattern_text, rows, [none, 1, 3], each(0..4)) == ["A", "B2", "C2"]
}

test "making room in a run of one mood shortens it on both sides" {
  rows: List<Text> = ["Loud,Ann,a,loud", "Soft,Bo,a", "Only,Cy,b,loud"]
  pattern_text = "mon 0-1: a, a, b, a, a\nfirm: at most 2 loud in a row"
  week = after_making_room(pattern_text, rows, [0, 0, none, 0, 0], each(0..4))
  expect week[2] == "Only" and not week.has("-")
}

// Each category also gets hundreds of tracks that are all alike, so the samples are the rare ones.
fn large_brief(samples: SampleTracks, earlier: SampleTracks, stated: SampleRules) -> Brief {
  var brief = sample_brief(samples, earlier, stated)
  for track in library_of(["a,a,x,slow", "b,b,y,loud,c"]) {
    brief.library.append(List.filled_by(250, n => Track { ..track, id: "{track.id}.{n}" }))
  }

  brief
}

test "a large category fills a slot, or makes room in it, as well as asking about each track" (
  samples: SampleTracks,
  earlier: SampleTracks,
  stated: SampleRules,
  seed: u8,
) {
  brief = large_brief(samples, earlier, stated.map(((rule, _)) => (rule, true)))
  var planner = Planner.new(brief, seed), rng = random.new(seed)
  if rng.below(2) == 0 { planner.board.assume_gaps(:stay_empty) }
  for _ in 0..2 * brief.slots.size {
    slot = rng.below(brief.slots.size)
    spared = rng.below(brief.slots.size)
    planner.is_movable[slot] = rng.below(4) > 0
    _ = planner.board.lift(slot)

    expect planner.pool(slot).is_large()
    out = planner.pool(slot).tracks
      .filter(track => { is_out(brief.library[track], brief.slots[slot].minute) })

    longest_rest = out.filter_map(track => planner.choice_of(slot, track)?.rest).max()
    expect planner.best_choice(slot)?.rest == longest_rest
    planner.fill(slot)
    if longest_rest is not none { continue }

    pushes = out.filter_map(track => planner.push_of(slot, track, spared, most: 3))
    push = planner.gentlest_push(slot, spared)
    expect push?.blockers.size == pushes.map(other => other.blockers.size).min()
    expect push is none or pushes.any(other => other == push)
  }
}
