import ./calendar
import ./helpers { brief_of, library_of, monday, songs }
import ./revision
import ./rules { Play, is_broken }
import ./tracks { Track }
import ./week { Week }

// Returns the title in each slot, or "-" for an empty one.
fn titles(pattern_text: Str, rows: [Text], seed: Int = 0) -> List<Text> {
  brief = brief_of(pattern_text, rows)
  titles_of(brief, plan(brief, seed))
}

fn titles_of(brief: Brief, chosen: [Int?]) -> List<Text> {
  Week.new(brief, chosen).entries.map(entry => Text(entry.play?.track.title() else "-"))
}

test "every song of a category plays before any plays again" {
  count = each(1, 2, 7, 25)
  week = titles("daily: new", songs("new", count))
  for start in 0..=week.size - count { expect Set.of(week[start..start + count]).size == count }
}

test "a song that was placed first in a later slot has had its turn" {
  pattern_text = "mon 0-6: new\nfirm: no slow on mon {each("2-3", "5-6")}"
  week = titles(pattern_text, songs("new", 2) + songs("new", 4, "slow"), each(0..8))
  expect Set.of(week).size == 6
}

test "a slot takes only its own category, or stays empty" {
  expect titles("mon 0-1: new, old, gold", ["A,Ann,old", "B,Bo,new", "C,Cy,spare"])
    == ["B", "A", "-"]
}

test "a song's recordings share its turn, and alternate" {
  week = titles("mon 0-8: new", ["Rain,Ann,new", "Rain (Live),Ann,new", "Sun,Bo,new"])
  expect week.count(title => title == "Sun") == 4
  expect week.count(title => title == "Rain") == 2
}

test "a track is held until its premiere, but its song's other recordings aren't" {
  rows: List<Text> = ["Rain,Ann,a,,,2027-01-11 01:00", "Rain (Live),Ann,b"]
  expect titles("mon 0-2: a, b", rows) == ["-", "Rain (Live)", "Rain", "Rain (Live)"]
}

test "a held track doesn't hide others that are like it" {
  rows: List<Text> = ["Held,Ann,a,,,9999-12-31", "Out,{each("Ann", "Bo")},a"]
  expect titles("mon 0-1: a, a", rows, each(0..8)) == ["Out", "Out"]
}

test "a held track isn't used to make room" {
  rows: List<Text> = ["A,Ann,a", "B,Ann,b", "Held,Bo,b,,,2027-01-12"]
  expect titles("mon 0-1: a, b\nfirm: artist spacing 1h", rows, each(0..4)) == ["A", "-"]
}

test "the seed sets the order of the first turn" {
  rows = songs("new", 20)
  expect titles("mon: new", rows, seed: 1) == titles("mon: new", rows, seed: 1)
  expect titles("mon: new", rows, seed: 1) != titles("mon: new", rows, seed: 2)
}

test "a guest's spacing holds across midnight" {
  rows: List<Text> = ["A,Ann,late,,Bo", "B,Bo,early", "C,Cy,early"]
  expect titles("mon 23-24: late\ntue 0-1: early\nfirm: artist spacing 2h", rows, each(0..8))
    == ["A", "C"]
}

test "a guest of two artists is spaced, whichever of them the library lists first" {
  rows: List<Text> = ["Spare,{each("Ann", "Bo")},spare", "A,Ann,a,,Cy", "B,Bo,b,,Cy"]
  expect titles("mon 0-1: a, b\nfirm: artist spacing 1h", rows) == ["A", "-"]
}

test "a slot stays empty rather than break a firm rule" {
  rows: List<Text> = ["Rain,Ann,new", "Rain (Live),Bo,old"]
  expect titles("mon 0-1: new, old\nfirm: song spacing 1h", rows) == ["Rain", "-"]
}

test "the optional rule that's listed first gives way first" {
  rows: List<Text> = ["A,Ann,new,slow", "Same Artist,Ann,old", "Same Mood,Bo,old,slow"]
  artist = "optional: artist spacing 1h"
  mood = "optional: no slow after slow"
  seed = each(0..8)
  expect titles("mon 0-1: new, old\n{artist}\n{mood}", rows, seed) == ["A", "Same Artist"]
  expect titles("mon 0-1: new, old\n{mood}\n{artist}", rows, seed) == ["A", "Same Mood"]
}

test "a rule that has to give way is bent as little as it can be" {
  rows: List<Text> = ["A,Ann,a", "B,Bo,b", "Ann Again,Ann,c", "Bo Again,Bo,c"]
  expect titles("mon 0-1: a, b, c\noptional: artist spacing 1h", rows, each(0..8))
    == ["A", "B", "Ann Again"]
}

test "a clash is no worse for having several performers in it" {
  rows: List<Text> = ["A,Ann & Bo & Cy,a", "B,Di,b", "Trio Again,Ann & Bo & Cy,c", "Di Again,Di,c"]
  expect titles("mon 0-1: a, b, c\noptional: artist spacing 1h", rows, each(0..8))
    == ["A", "B", "Trio Again"]
}

test "repeats move around the day, even if a plain rotation takes exactly a day" {
  week = titles("daily: new\noptional: repeat shift 1h over 2 days", songs("new", 24))
  for slot in 48..week.size {
    expect week[slot] != week[slot - 24] and week[slot] != week[slot - 48]
  }
}

test "a mood's run is kept short" {
  rows = songs("new", 9, "slow") + ["Fast,Ann,new"]
  week = titles("mon: new\nfirm: at most 2 slow in a row", rows)
  for start in 0..week.size - 2 { expect week[start..start + 3].has("Fast") }
}

test "a thin category gets its artist before an easy slot can take it" {
  rows: List<Text> = ["Old Ann,Ann,old", "Old Bo,Bo,old", "Only,Ann,new"]
  expect titles("mon 0-1: old, new\nfirm: artist spacing 1h", rows, each(0..8))
    == ["Old Bo", "Only"]
}

test "a rule isn't relaxed if an earlier slot can change instead" {
  rows: List<Text> = ["A,Ann,a", "B,Bo,a", "C,Cy,b,,Ann", "D,Di,b,,Ann", "E,Ed,b,,Ann"]
  expect titles("mon 0-1: a, b\noptional: artist spacing 1h", rows, each(0..8))[0] == "B"
}

test "a firm mood rule holds across an empty slot" {
  rows: List<Text> = ["Slow,Ann,a,slow", "Loud,Bo,c,loud", "Soft,Cy,c"]
  expect titles("mon 0-1: a, b, c\nfirm: no loud after slow", rows, each(0..8))
    == ["Slow", "-", "Soft"]
}

test "tracks are moved to make room for a slot that firm rules have shut" {
  rows: List<Text> = ["A,Ann,a", "B,Bo,a", "C,Cy,b,,Ann", "D,Di,b,,Ann", "E,Ed,b,,Ann"]
  week = titles("mon 0-1: a, b\nfirm: artist spacing 1h", rows, each(0..8))
  expect week[0] == "B" and week[1] != "-"
}

test "room is made where the rotation would shut a slot in any order" {
  rows: List<Text> = ["A,Ann,a", "B,Bo,a", "C,Cy,b,,Ann", "D,Di,b,,Ann", "E,Ed,b,,Ann"]
  expect not titles("daily 0-1: a, b\nfirm: artist spacing 1h", rows, each(0..4)).has("-")
}

// Returns the titles after room is made for the one slot that `placed` leaves vacant.
fn after_making_room(pattern_text: Str, rows: [Text], placed: [Int?], seed: Int) -> List<Text> {
  brief = brief_of(pattern_text, rows)
  var planner = Planner.new(brief, seed)
  for slot, choice in placed {
    if choice is some(track) { planner.board.place(slot, track) }
  }

  planner.repair(List.filled_by(placed.size, slot => slot))
  titles_of(brief, List.filled_by(placed.size, slot => planner.board.track_in(slot)))
}

test "making room may push a chain of tracks aside" {
  rows: List<Text> = ["A,Ann,a", "B,Ann,b", "B2,Bo,b", "C,Bo,c", "C2,Cy,c"]
  pattern_text = "mon 0-1: a, b, c\nfirm: artist spacing 1h"
  expect after_making_room(pattern_text, rows, [none, 1, 3], each(0..4)) == ["A", "B2", "C2"]
}

test "making room in a run of one mood shortens it on both sides" {
  rows: List<Text> = ["Loud,Ann,a,loud", "Soft,Bo,a", "Only,Cy,b,loud"]
  pattern_text = "mon 0-1: a, a, b, a, a\nfirm: at most 2 loud in a row"
  week = after_making_room(pattern_text, rows, [0, 0, none, 0, 0], each(0..4))
  expect week[2] == "Only" and not week.has("-")
}

test "a category with just enough songs fills the week" {
  pattern_text = "daily: new\nfirm: song spacing 6h\nfirm: no slow on daily 06-08"
  expect not titles(pattern_text, songs("new", 4) + songs("new", 2, "slow"), each(0..4)).has("-")
}

// Returns the titles of a week that's planned around tracks that are staying, given by slot.
fn titles_around(staying: [(Int, Int)], pattern_text: Str, rows: [Text]) -> List<Text> {
  brief = brief_of(pattern_text, rows)
  titles_of(brief, plan_around(Footing { staying: Map.of_pairs(staying) }, brief, each(0..4)))
}

test "a slot stays empty, or relaxes a rule, rather than move a track that's staying" {
  rows: List<Text> = ["A,Ann,a", "B,Ann,b", "B2,Bo,b"]
  expect titles_around([(1, 1)], "mon 0-1: a, b\nfirm: artist spacing 1h", rows) == ["-", "B"]
  expect titles_around([(1, 1)], "mon 0-1: a, b\noptional: artist spacing 1h", rows) == ["A", "B"]
}

test "a track that's staying later in the week has had its turn" {
  expect titles_around([(1, 0)], "mon 0-2: a", ["A,Ann,a", "B,Bo,a"]) == ["B", "A"]
}

test "new tracks give way, however many, to one that's staying beyond an empty slot" {
  rows: List<Text> = ["Calm,Ann,a,calm", "Loud,Bo,c,loud"]
  expect titles_around([(4, 1)], "mon 0-1: a, a, a, b, c\nfirm: no loud after calm", rows)
    == ["-", "-", "-", "-", "Loud"]
}

const ban_at_six = "firm: no slow on daily 06-07"

// The banned hours are filled first, and leave spaces between them that no rotation fits.
test "an optional rule is kept if a plain rotation keeps it" {
  brief = brief_of(
    "daily: new, new, new\noptional: song spacing 3h\n{ban_at_six}",
    songs("new", 8) + songs("new", 1, "slow"),
  )
  expect Week.new(brief, plan(brief, each(0..4))).entries.all(entry => entry.relaxed.is_empty())
}

test "a category with no tracks doesn't cost another one any slots" {
  pattern_text = "daily: new, gone, new, gone, new\nfirm: song spacing 3h\n{ban_at_six}"
  week = titles(pattern_text, songs("new", 8) + songs("new", 1, "slow"), each(0..4))
  expect week.count(title => title != "-") == 3 * 168
}

// The rest compares the planner with a slow model, in worlds so small that rules often collide.
type Name = a | b | c | d
type Group = x | y
type Mood = slow | loud

type SampleTrack {
  song: Name,
  artist: Name,
  guest: Name?,
  category: Group,
  mood: Mood?,
  premiere: Premiere,
}

table Premiere | cell: Str {
  blank        | ""
  filler       | "-"
  last_week    | "2027-01-10 23:00"
  on_a_slot    | "2027-01-11 23:20"
  midweek      | "2027-01-12 00:01"
  next_week    | "2027-01-18"
}

table SampleRule | text: Str {
  artist         | "artist spacing 40m"
  artist_in      | "artist spacing 2h for x"
  song           | "song spacing 1h"
  song_in        | "song spacing 25h for y"
  shift          | "repeat shift 30m over 2 days"
  ban            | "no slow on tue 00-01"
  sequence       | "no loud after slow"
  never_two      | "no slow after slow"
  run            | "at most 2 loud in a row"
  never_loud     | "at most 0 loud in a row"
}

type SampleTracks = List<SampleTrack> where it.size <= 12
type SampleRules = List<(SampleRule, Bool)> where it.size <= 5

fn rows_of(samples: [SampleTrack]) -> List<Text> {
  samples.map(track => {
    tags = "{track.mood?.name else ""},{track.guest?.name else ""}"
    "{track.song},{track.artist},{track.category},{tags},{track.premiere.cell}"
  })
}

fn sample_brief(samples: SampleTracks, earlier: SampleTracks, stated: SampleRules) -> Brief {
  lines =
    stated.map(((rule, is_firm)) => "{if is_firm { "firm" } else { "optional" }}: {rule.text}")
  var brief =
    brief_of("mon-tue 23-01: x, y, x\nmon 0-1: x, y\n{lines.join("\n")}", rows_of(samples))
  for at, track in library_of(rows_of(earlier)) {
    brief.history.push(Play { minute: calendar.start_of(monday) - 10 * (earlier.size - at), track })
  }

  brief
}

// Adds up the minutes by which the play at `at` is too close to others, or counts its mood clashes.
fn bend(demand: Demand, plays: [Play], at: Int) -> Int {
  earlier_count = match demand {
    :spacing(_) => {
      return (
        plays[..at].sum(other => missing_minutes(demand, other, plays[at]))
          + plays[at + 1..].sum(other => missing_minutes(demand, plays[at], other))
      )
    }
    :not_during(_, _) => 0
    :not_after(_, _) => 1
    :longest_run(_, most) => most
  }

  var clashes = 0
  for last in at..min(at + earlier_count + 1, plays.size) {
    if is_broken(demand, plays[..last], plays[last]) { clashes += 1 }
  }

  clashes
}

fn missing_minutes(demand: Demand, earlier: Play, later: Play) -> Int {
  :spacing(spacing) = demand else return 0
  if not is_broken(demand, [earlier], later) { return 0 }
  gap = later.minute - earlier.minute
  apart = if spacing.of is :time_of_day(_) { min(gap % 1440, 1440 - gap % 1440) } else { gap }
  spacing.minutes - apart
}

// Returns all that would be heard with this track in the slot, and its position in that.
fn plays_with(finished: Week, slot: Int, track: Track) -> (List<Play>, Int) {
  before = finished.history + finished.entries[..slot].filter_map(entry => entry.play)
  after = finished.entries[slot + 1..].filter_map(entry => entry.play)
  (before + [Play { minute: finished.entries[slot].slot.minute, track }] + after, before.size)
}

fn is_out(track: Track, minute: Int) -> Bool { (track.premiere else minute) <= minute }

// Returns how far down the editor's list a track would have to go in one slot, with the rest of the
// week as it is: 0 if it keeps every rule, and none if it breaks a firm one or isn't out yet.
fn depth(finished: Week, slot: Int, track: Track) -> Int? {
  if not is_out(track, finished.entries[slot].slot.minute) { return none }
  (plays, at) = plays_with(finished, slot, track)
  var deepest = 0
  for index, rule in finished.rules {
    if bend(rule.demand, plays, at) == 0 { continue }
    if rule.is_firm { return none }
    deepest = index + 1
  }

  deepest
}

test "no slot is empty, or relaxes a later rule, if another track would do" (
  samples: SampleTracks,
  earlier: SampleTracks,
  stated: SampleRules,
  seed: u8,
) {
  brief = sample_brief(samples, earlier, stated)
  finished = Week.new(brief, plan(brief, seed))
  for slot, entry in finished.entries {
    possible = brief.library
      .filter(track => track.category == entry.slot.category)
      .filter_map(track => depth(finished, slot, track))
    if entry.play is some(play) {
      expect depth(finished, slot, play.track) is some(used) and used == possible.min()
    } else {
      expect possible.is_empty()
    }
  }
}

// Returns how far a track would bend each rule in one slot, starting with the last to give way.
fn bends(finished: Week, slot: Int, track: Track) -> List<Int> {
  (plays, at) = plays_with(finished, slot, track)
  finished.rules.reversed().map(rule => bend(rule.demand, plays, at))
}

test "no other track would bend the rules less, taking the last to give way first" (
  samples: SampleTracks,
  earlier: SampleTracks,
  stated: SampleRules,
  seed: u8,
) {
  brief = sample_brief(samples, earlier, stated)
  finished = Week.new(brief, plan(brief, seed))
  for slot, entry in finished.entries {
    play = entry.play else continue
    for track in brief.library {
      if track.category == entry.slot.category and depth(finished, slot, track) is not none {
        expect bends(finished, slot, play.track) <= bends(finished, slot, track)
      }
    }
  }
}

test "the board measures each bend as the model does" (
  samples: SampleTracks,
  earlier: SampleTracks,
  stated: SampleRules,
  seed: u8,
) {
  // With no rule to keep, the week has clashes of every kind.
  brief = sample_brief(samples, earlier, stated)
  unruly = Brief { ..brief, rules: [] }
  chosen = plan(unruly, seed)
  finished = Week.new(unruly, chosen)
  var planner = Planner.new(brief, seed)
  planner.board.assume_gaps(:stay_empty)
  for slot, choice in chosen {
    if choice is some(track) { planner.board.place(slot, track) }
  }

  for slot in 0..chosen.size {
    track = planner.board.lift(slot) else continue
    (plays, at) = plays_with(finished, slot, brief.library[track])
    for rule in brief.rules {
      expect planner.board.strain(rule.demand, slot, track) == bend(rule.demand, plays, at)
    }

    planner.board.place(slot, track)
  }
}

test "trying again never leaves more slots empty" (
  samples: SampleTracks,
  stated: SampleRules,
  seed: u8,
) {
  brief = sample_brief(samples, [], stated)
  first_try = attempt(brief, seed, hardest_first(brief.library, brief.slots, brief.rules))
  expect plan(brief, seed).count(track => track is none)
    <= first_try.planner.tracks().count(track => track is none)
}

// Returns a week's empty slots, and then all its bends of each rule from the last to give way.
fn flaws_in(brief: Brief, chosen: [Int?]) -> List<Int> {
  finished = Week.new(brief, chosen)
  plays = finished.history + finished.entries.filter_map(entry => entry.play)
  positions = List.filled_by(plays.size - brief.history.size, at => brief.history.size + at)
  [finished.empty_count()]
    + brief.rules.reversed().map(rule => positions.sum(at => bend(rule.demand, plays, at)))
}

test "the week is no worse than the hardest slots first, or than the slots in order of time" (
  samples: SampleTracks,
  earlier: SampleTracks,
  stated: SampleRules,
  has_hopeless_slots: Bool,
  seed: u8,
) {
  var brief = sample_brief(samples, earlier, stated)
  if has_hopeless_slots {
    brief.slots.append(brief_of("thu-sun: z, z, z, z", []).slots)
  }

  flaws = flaws_in(brief, plan(brief, seed))
  by_hardness = hardest_first(brief.library, brief.slots, brief.rules)
  expect flaws <= flaws_in(brief, attempt(brief, seed, by_hardness).planner.tracks())
  expect flaws
    <= flaws_in(brief, attempt(brief, Int(seed) + 1, by_hardness.sorted()).planner.tracks())
}

// The spacing takes every song, so whether a try fills the day depends on the cycle it starts with.
fn tight_brief(edit rng: random.Rng) -> Brief {
  hours = rng.between(2, 3)
  moods: List<Text> = ["", "", "calm", "loud"]
  pattern_text = """
    mon 0-12: new, new
    firm: song spacing {hours}h
    firm: no loud after calm
    firm: no loud on mon 6-7
    """
  rows = List.filled_by(2 * hours, n => "Song {n},Act {n},new,{moods[rng.below(moods.size)]}")
  brief_of(pattern_text, rows)
}

test "a few slots are only left empty if none of 8 tries in order of time does better" (seed: u16) {
  var rng = random.new(seed)
  for _ in 0..10 {
    brief = tight_brief(edit rng)
    flaws = flaws_in(brief, plan(brief, seed))
    if flaws[0] == 0 { continue }
    by_time = List.filled_by(brief.slots.size, slot => slot)
    for retry in 1..=8 {
      expect flaws <= flaws_in(brief, attempt(brief, Int(seed) + retry, by_time).planner.tracks())
    }
  }
}

// Returns the minutes to the nearest play of a track's song, and to the nearest of this recording.
fn rest_among(plays: [Play], minute: Int, track: Track) -> (Int, Int) {
  of_song = plays.filter(play => play.track.song == track.song)
  of_recording = plays.filter(play => play.track == track)
  (nearest_of(of_song, minute), nearest_of(of_recording, minute))
}

fn nearest_of(plays: [Play], minute: Int) -> Int {
  plays.map(play => (play.minute - minute).abs()).min() else board.never_played
}

test "in whatever order slots are filled and refilled, the best rested track is taken" (
  samples: SampleTracks,
  earlier: SampleTracks,
  stated: SampleRules,
  seed: u8,
) {
  brief = sample_brief(samples, earlier, stated)
  var planner = Planner.new(brief, seed), rng = random.new(seed)
  var placed = List<Play?>.filled(brief.slots.size, none)
  for _ in 0..2 * brief.slots.size {
    slot = rng.below(brief.slots.size)
    _ = planner.board.lift(slot)
    placed[slot] = none

    minute = brief.slots[slot].minute
    others = brief.history + placed.filter_map(play => play)
    choices = planner.pool(slot).tracks
      .filter(track => is_out(brief.library[track], minute))
      .filter_map(track => planner.choice_of(slot, track))
    least_strain = choices.map(choice => choice.strains).min() else continue
    longest_rest = choices
      .filter(choice => choice.strains == least_strain)
      .map(choice => rest_among(others, minute, brief.library[choice.track]))
      .max()

    planner.fill(slot)
    track = brief.library[planner.board.track_in(slot) else panic("it had a choice")]
    expect rest_among(others, minute, track) == longest_rest
    placed[slot] = Play { minute, track }
  }
}

// Each category also gets hundreds of tracks that are all alike, so the samples are the rare ones.
fn large_brief(samples: SampleTracks, earlier: SampleTracks, stated: SampleRules) -> Brief {
  var brief = sample_brief(samples, earlier, stated)
  for track in library_of(["a,a,x,slow", "b,b,y,loud,c"]) {
    brief.library.append(List.filled_by(250, n => Track { ..track, id: "{track.id}.{n}" }))
  }

  brief
}

test "a large category fills a slot, or makes room in it, as well as asking about each track" (
  samples: SampleTracks,
  earlier: SampleTracks,
  stated: SampleRules,
  seed: u8,
) {
  brief = large_brief(samples, earlier, stated.map(((rule, _)) => (rule, true)))
  var planner = Planner.new(brief, seed), rng = random.new(seed)
  if rng.below(2) == 0 { planner.board.assume_gaps(:stay_empty) }
  for _ in 0..2 * brief.slots.size {
    slot = rng.below(brief.slots.size)
    spared = rng.below(brief.slots.size)
    planner.is_movable[slot] = rng.below(4) > 0
    _ = planner.board.lift(slot)

    expect planner.pool(slot).is_large()
    out = planner.pool(slot).tracks
      .filter(track => { is_out(brief.library[track], brief.slots[slot].minute) })

    longest_rest = out.filter_map(track => planner.choice_of(slot, track)?.rest).max()
    expect planner.best_choice(slot)?.rest == longest_rest
    planner.fill(slot)
    if longest_rest is not none { continue }

    pushes = out.filter_map(track => planner.push_of(slot, track, spared, most: 3))
    push = planner.gentlest_push(slot, spared)
    expect push?.blockers.size == pushes.map(other => other.blockers.size).min()
    expect push is none or pushes.any(other => other == push)
  }
}

type SongCount = Int where 0 <= it <= 8

// A ban makes some hours harder than others, so those are filled first.
test "no song plays twice while one that suits both of its slots is left out" (
  plain: SongCount,
  slow: SongCount,
  loud: SongCount,
  seed: u8,
) {
  pattern_text = "mon 0-12: new\nfirm: no slow on mon 4-7\noptional: no loud on mon 6-11"
  brief = brief_of(
    pattern_text,
    songs("new", plain) + songs("new", slow, "slow") + songs("new", loud, "loud"),
  )
  finished = Week.new(brief, plan(brief, seed))
  played = finished.entries.map(entry => entry.play?.track)
  for track in brief.library.filter(track => not played.has(track)) {
    var seen = Set<Text>()
    for slot, rival in played {
      if depth(finished, slot, track) == 0 { expect rival is some(other) and seen.add(other.song) }
    }
  }
}

test "what's staying stays, and each other slot has the best track that fits around it" (
  samples: SampleTracks,
  earlier: SampleTracks,
  stated: SampleRules,
  seed: u8,
) {
  // A week in which some categories had no tracks is one that's safe however empty the rest is.
  brief = sample_brief(samples, earlier, stated)
  var sparse = copy brief, rng = random.new(seed), footing = Footing {}
  for edit slot in sparse.slots {
    if rng.below(2) == 0 { slot.category = "gone" }
  }

  for slot, choice in plan(sparse, seed) {
    track = choice else continue
    if rng.below(4) == 0 { footing.parting[slot] = track } else { footing.staying[slot] = track }
  }

  chosen = plan_around(footing, brief, seed)
  finished = Week.new(brief, chosen)
  for slot, entry in finished.entries {
    if footing.staying.has(slot) {
      expect chosen[slot] == footing.staying.get(slot)
      continue
    }

    possible = brief.library
      .filter(track => track.category == entry.slot.category)
      .filter(track => depth(finished, slot, track) is not none)
    expect entry.play.map(play => bends(finished, slot, play.track))
      == possible.map(track => bends(finished, slot, track)).min()
    expect entry.play is not none or not footing.parting.has(slot)
  }
}

// `week` has a word for each slot: a title to keep, one to pin with "!" after it, or "-" for none.
// Returns the revised week in the same words, followed by the rule that each kept track went for.
// A slot that a premiere took has "*" after its title.
fn revised(week: Str, pattern_text: Str, rows: [Text]) -> Text {
  brief = brief_of(pattern_text, rows)
  requests: List<Request> = week.words().map(word => {
    track = brief.library.find_where(track => track.title() == word.trim_suffix("!"))
      else return Request.open
    if word.ends_with("!") { Request.pinned(track) } else { Request.kept(track) }
  })

  outcome = revise(brief, requests, queue_premieres(brief, monday), each(0..4)) catch e {
    return "pin {e.slot}: {e.rule.text}"
  }

  reasons = outcome.reasons.map((slot, rule) => ", {slot}: {rule.text}")
  var words = titles_of(brief, outcome.tracks)
  for slot, _ in outcome.premieres { words[slot].add("*") }
  words.join(" ") + reasons.join("")
}

test "only the kept tracks that stay count against later ones" {
  rows: List<Text> = ["A,Ann,a", "B,Bo,b,,Ann", "B2,Di,b", "C,Bo,c", "C2,Cy,c"]
  expect revised("A B C", "mon 0-1: a, b, c\nfirm: artist spacing 1h", rows)
    == "A B2 C, 1: artist spacing 1h"
}

test "a kept track gives way to a later pin, but not for an optional rule" {
  rows: List<Text> = ["A,Ann,a", "A2,Bo,a", "B,Ann,b"]
  expect revised("A B!", "mon 0-1: a, b\nfirm: artist spacing 1h", rows)
    == "A2 B, 0: artist spacing 1h"
  expect revised("A B!", "mon 0-1: a, b\noptional: artist spacing 1h", rows) == "A B"
}

test "the later of two pins that clash is refused" {
  rows: List<Text> = ["A,Ann,a", "B,Ann,b"]
  expect revised("A! B!", "mon 0-1: a, b\nfirm: artist spacing 1h", rows)
    == "pin 1: artist spacing 1h"
}

test "a mood rule is the first reason only if the slot between ends up empty" {
  pattern_text = "mon 0-1: a, b, c\nfirm: no loud after calm\nfirm: artist spacing 1h"
  rows: List<Text> = ["A,Ann,a,calm", "C,Ann,c,loud", "C2,Cy,c"]
  expect revised("A - C", pattern_text, rows) == "A - C2, 2: no loud after calm"
  expect revised("A - C", pattern_text, rows + ["B,Bo,b,calm"]) == "A B C2, 2: artist spacing 1h"
}

const no_jolt = "firm: no loud after calm"

test "a kept track goes if the slots before it can't be filled, and no other goes with it" {
  rows: List<Text> = ["A,Ann,a,calm", "C,Cy,c,loud", "C2,Flo,c", "D,Cy,d", "D2,Di,d"]
  expect revised("A - C D", "mon 0-1: a, b, c, d\n{no_jolt}\nfirm: artist spacing 1h", rows)
    == "A - C2 D, 2: no loud after calm"
}

test "a slot that a kept track leaves empty may cost the next one its place" {
  rows: List<Text> = ["A,Ann,a,calm", "C,Cy,c,loud", "D,Di,d,loud", "D2,Ed,d"]
  expect revised("A - C D", "mon 0-1: a, b, c, d\n{no_jolt}", rows)
    == "A - - D2, 2: no loud after calm, 3: no loud after calm"
}

test "a slot that parts two kept tracks gets a scarce artist before any other slot" {
  rows: List<Text> = ["A,Bo,a", "B,Ann,b,calm", "C,Bo,c", "D,Di,d,loud", "D2,Ed,d"]
  expect revised("- B - D", "mon 0-1: a, b, c, d\n{no_jolt}\nfirm: artist spacing 1h", rows)
    == "- B C D"
}

test "a slot that parts two pins gets a scarce artist before one that parts kept tracks" {
  rows: List<Text> = ["A,Ann,a,calm", "B,Bo,b", "C,Cy,c,loud", "C2,Di,c"]
  pattern_text = "mon 0-2: a, b, c\n{no_jolt}\nfirm: song spacing 2h for b"
  expect revised("A - C A! - C!", pattern_text, rows) == "A - C2 A B C, 2: no loud after calm"
}

test "one parting track is exchanged so that another can be found" {
  rows: List<Text> = ["A,Ann,a,calm", "B,Bo,b", "B2,Di,b", "C,Cy,c,loud", "C2,Ed,c", "D,Bo,d"]
  pattern_text = "mon 0-1: a, b, c, a, d, c\n{no_jolt}\nfirm: artist spacing 1h for d"
  expect revised("A - C A - C", pattern_text, rows) == "A B2 C A D C"
}

test "two tracks part kept ones where neither could alone" {
  rows: List<Text> = ["A,Ann,a,calm;sad", "B,Bo,b,calm", "C,Cy,c,sad", "D,Di,d,loud", "D2,Ed,d"]
  rules = "{no_jolt}\nfirm: at most 1 sad in a row"
  expect revised("A - - D", "mon 0-1: a, b, c, d\n{rules}", rows) == "A B C D"
}

test "a kept track stays if what kept its gap from being filled has gone" {
  rows: List<Text> = [
    "A,Ann,a,calm", "B,Bo,b", "C,Cy,c,loud", "C2,Di,c,calm", "E,Bo,e,loud", "E2,Ed,e",
  ]
  pattern_text = "mon 0-1: a, b, c, a, d, e\n{no_jolt}\nfirm: artist spacing 1h for b"
  expect revised("A - C A - E", pattern_text, rows) == "A B C A - E2, 5: no loud after calm"
}

test "across an empty slot, the last kept track gives way to a pin, or else the pin is refused" {
  rows: List<Text> = ["A,Ann,a,calm", "A2,Bo,a", "C,Cy,c,calm"]
  pattern_text = "mon 0-1: a, a, b, c\nfirm: at most 2 calm in a row"
  expect revised("A A - C!", pattern_text, rows) == "A A2 - C, 1: at most 2 calm in a row"
  expect revised("A! A! - C!", pattern_text, rows) == "pin 3: at most 2 calm in a row"
}

test "a slot that no track could fill beside a kept one is filled once that has gone" {
  rows: List<Text> = ["A,Ann,a,calm", "B,Bo,b,calm", "C,Cy,c,loud", "C2,Di,c"]
  expect revised("A - C", "mon 0-1: a, b, c\n{no_jolt}", rows) == "A B C2, 2: no loud after calm"
}

// The search for parting tracks misses this pair, which the week's own filling then comes upon.
test "a track that was given up is put back if the finished week has room for it" {
  rows: List<Text> = [
    "A,Ann,a,calm;sad",
    "C,Cy,c,sad",
    "C2,Di,c,calm",
    "L,Ed,b,loud",
    "L2,Flo,b,loud",
    "S,Gus,b,sad",
  ]
  pattern_text = "mon 0-1: b, a, b, c, b, b\n{no_jolt}\nfirm: at most 1 sad in a row"
  expect revised("L A L C L2 L", pattern_text, rows).starts_with("L A - C2 S L,")
}

test "a track that gives way to a pin isn't the reason for any that went before it did" {
  rows: List<Text> = ["A,Ann,a,calm;loud", "A2,Di,a,calm", "B,Bo,b,calm", "C,Cy,c,loud"]
  rules = "firm: at most 1 loud in a row\nfirm: no calm after calm"
  expect revised("A B - A - B!", "mon 0-1: a, b, c, a, c, b\n{rules}", rows)
    == "- B C A2 C B, 0: no calm after calm, 3: no calm after calm"
}

// The week's first minute.
const opening = "2027-01-11"

test "a premiere takes the first slot of its category from its time on" {
  (time, expected) = each(
    ("2027-01-10 23:59", "A B A B"),
    (opening, "P* B A B"),
    ("2027-01-11 00:01", "A B P* B"),
    ("2027-01-11 00:30", "A B P* B"),
    ("2027-01-11 00:31", "A B A B"),
  )
  rows: List<Text> = ["A,Ann,a", "B,Bo,b", "P,Cy,a,,,{time}"]
  expect revised("A B A B", "mon 0-1: a, b, a, b", rows) == expected
}

test "after its premiere, a track takes its turn like any other" {
  rows: List<Text> = ["A,Ann,a", "P,Cy,a,,,2027-01-11 02:00"]
  expect revised("- - - - - - - -", "mon 0-8: a", rows) == "A A P* A P A P A"
}

test "a pin of a premiere's own track is its premiere, unless it has had one" {
  rows: List<Text> = ["A,Ann,a", "P,Bo,a,,,{opening}", "Q,Cy,a,,,{opening}"]
  expect revised("Q! A A", "mon 0-3: a", rows) == "Q P* A"
  expect revised("A P! A", "mon 0-3: a", rows) == "P* P Q*"
}

test "kept tracks give way to a premiere for a firm rule, even earlier ones" {
  rows: List<Text> = ["A,Ann,a", "A2,Bo,a", "B,Cy,b", "P,Ann,b,,,{opening}"]
  expect revised("A B", "mon 0-1: a, b\nfirm: artist spacing 1h", rows)
    == "A2 P*, 0: artist spacing 1h"
  expect revised("A B", "mon 0-1: a, b\noptional: artist spacing 1h", rows) == "A P*"
}

test "a premiere waits for a slot where it keeps the firm rules, and the next goes ahead" {
  rows: List<Text> = ["A,Di,a", "P,Ann,a,sad,,{opening}", "Q,Bo,a,,,{opening}"]
  expect revised("A A A A", "mon 0-4: a\nfirm: no sad on mon 0-2", rows) == "Q* A P* A"
  expect revised("A A A A", "mon 0-4: a\nfirm: no sad on mon", rows) == "Q* A A A"
}

test "a premiere waits for a pin or an earlier premiere by its artist" {
  rows: List<Text> = ["A,Di,a", "B,Ann,a", "P,Ann,a,,,{opening}", "Q,Ann,a,,,{opening}"]
  pattern_text = "mon 0-3: a, a\nfirm: artist spacing 1h"
  expect revised("- - - - - -", pattern_text, rows).starts_with("P* A Q* ")
  expect revised("- B! - - - -", pattern_text, rows) == "A B A P* A Q*"
}

test "a premiere gets no slot if a kept track elsewhere has the one track that could part it" {
  rows: List<Text> = ["A,Ann,a,calm", "B,Bo,b", "C,Cy,c", "P,Di,c,loud,,{opening}", "D,Bo,d"]
  pattern_text = "mon 0-1: a, b, c, d\n{no_jolt}\nfirm: artist spacing 1h"
  expect revised("A! - C -", pattern_text, rows) == "A B P* -"
  expect revised("A! - C D", pattern_text, rows) == "A - C D"
}

test "a premiere waits if it can't be parted from a pin or another premiere" {
  pattern_text = "mon 0-1: a, b, c, d, c\n{no_jolt}"
  rows: List<Text> = ["C,Cy,c", "D,Di,d", "P,Ed,c,loud,,{opening}"]
  expect revised("A! - C D C", pattern_text, rows + ["A,Ann,a,calm"]) == "A - C D P*"
  expect revised("- - C D C", pattern_text, rows + ["A,Ann,a,calm,,{opening}"]) == "A* - C D P*"
  expect revised("A! - C D C", pattern_text, rows + ["A,Ann,a,calm", "B,Bo,b"]) == "A B P* D C"
}

test "a kept track that can't be parted from a premiere gives way to it" {
  rows: List<Text> = ["A,Ann,a,calm", "A2,Bo,a", "P,Ed,c,loud,,{opening}"]
  expect revised("A - -", "mon 0-1: a, b, c\n{no_jolt}", rows) == "A2 - P*, 0: no loud after calm"
}

test "a premiere waits rather than take the one artist that could part two pins" {
  rows: List<Text> = ["A,Ann,a,calm", "B,Bo,b", "C,Cy,c,loud", "D,Di,d", "P,Bo,d,,,{opening}"]
  pattern_text = "mon 0-1: a, b, c, d\nmon 2-3: d\n{no_jolt}\nfirm: artist spacing 1h"
  expect revised("A! - C! D D", pattern_text, rows) == "A B C D P*"
}

test "a pin that can't be parted is refused, whatever premieres there are" {
  rows: List<Text> = ["A,Ann,a,calm", "C,Cy,c,loud", "P,Bo,d,,,{opening}"]
  expect revised("A! - C! -", "mon 0-1: a, b, c, d\n{no_jolt}", rows) == "pin 2: no loud after calm"
}

test "a premiere that's the only way to part two pins does so" {
  rows: List<Text> = ["A,Ann,a,calm", "C,Cy,c,loud", "P,Bo,b,,,{opening}"]
  expect revised("A! - C!", "mon 0-1: a, b, c\n{no_jolt}", rows) == "A P* C"
}

test "a premiere that loses its slot to a kept track elsewhere waits for the next" {
  rows: List<Text> = ["A,Ann,a,calm", "B,Bo,b", "C,Cy,c", "P,Di,c,loud,,{opening}", "D,Bo,d"]
  pattern_text = "mon 0-1: a, b, c, d\nmon 2-3: c\n{no_jolt}\nfirm: artist spacing 1h"
  expect revised("A! - C D C", pattern_text, rows) == "A - C D P*"
}

type Wanted = open | kept | pinned | premiere

// Monday's hour is crowded, but the later days have room for every premiere.
test "however Monday is kept and pinned, every premiere gets one slot" {
  wanted = List.filled_by(4, _ => each(Wanted.all))
  moods = each(["calm", "", "loud", ""], ["", "calm", "", "loud"])
  artists = each(["Ann", "Bo", "Cy", "Bo"], ["Bo", "Ann", "Bo", "Cy"], ["Bo", "Ann", "Cy", "Bo"])
  rows = List.filled_by(4, n => {
    premiere = if wanted[n] is :premiere { opening } else { "" }
    "Song {n},{artists[n]},{Char("abcd"[n])},{moods[n]},,{premiere}"
  })

  hours = "mon 0-1: a, b, c, d\ntue-wed 0-1: z, a, z, b\nthu-fri 0-1: z, c, z, d"
  brief = brief_of("{hours}\n{no_jolt}\nfirm: artist spacing 1h", rows + songs("z", 2))
  var requests = List.filled(brief.slots.size, Request.open), due = List<Int>()
  for n, wish in wanted {
    match wish {
      :open => {}
      :kept => requests[n] = :kept(n)
      :pinned => requests[n] = :pinned(n)
      :premiere => due.push(n)
    }
  }

  outcome = revise(brief, requests, queue_premieres(brief, monday), 0) catch _ {
    expect wanted.count(wish => wish is :pinned) > 1
    return
  }

  expect outcome.premieres.values().sorted() == due
  for slot, track in outcome.premieres { expect outcome.tracks[slot] == track }
}

// Each category has about as many songs as slots, and their artists often get in each other's way.
fn snug_brief(edit rng: random.Rng) -> Brief {
  moods: List<Text> = ["", "", "slow", "loud"]
  rows = List.filled_by(rng.between(4, 10), n => {
    "Song {rng.below(12)},Act {rng.below(4)},{Group.all[n % 2]},{moods[rng.below(moods.size)]}"
  })

  lines = (
    ["artist spacing 1h"] + rng.sample(SampleRule.all, rng.below(3)).map(rule => rule.text)
  ).map(rule => "{if rng.below(3) == 0 { "firm" } else { "optional" }}: {rule}")
  brief_of("mon 0-{rng.between(2, 4)}: y, x\n{lines.join("\n")}", rows)
}

test "no song repeats in a slot that an unheard song could take at no cost" (seed: u16) {
  var rng = random.new(seed)
  for _ in 0..30 {
    // The first plays are in the week before or have aired, and some of the later ones are kept.
    var whole = snug_brief(edit rng), aired = List<Play>()
    for minutes in [-60, -30, 0] {
      play = Play { minute: whole.slots[0].minute + minutes, track: whole.library[rng.below(4)] }
      if rng.below(3) > 0 { continue }
      if minutes < 0 { whole.history.push(play) } else { aired.push(play) }
    }

    brief = revision.remainder(whole, aired, whole.slots[aired.size].minute)
    requests = plan(brief, seed).map(choice => {
      if choice is some(track) and rng.below(6) == 0 { Request.kept(track) } else { Request.open }
    })

    chosen =
      (revise(brief, requests, Queues {}, seed) catch _ { panic("nothing is pinned") }).tracks
    finished = Week.new(brief, chosen)
    this_week =
      (aired + finished.entries.filter_map(entry => entry.play)).map(play => play.track.song)
    heard = whole.history.map(play => play.track.song) + this_week
    for slot, entry in finished.entries {
      play = entry.play else continue
      is_kept = requests[slot] is :kept(track) and chosen[slot] == track
      if is_kept or this_week.count(song => song == play.track.song) == 1 { continue }
      for track in brief.library {
        if track.category == entry.slot.category and not heard.has(track.song) {
          expect depth(finished, slot, track) != 0
        }
      }
    }
  }
}
