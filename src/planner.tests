// A test with parameters compares the planner with the slow model. The tests of the planner's parts
// are beside them, and share this file's helpers.
import ./helpers { brief_of, monday, songs }
import ./revision
import ./rules { Play }
import ./slow_model {
  Group, SampleRule, SampleRules, SampleTracks, bend, bends, depth, flaws_in, is_out, plays_with,
  rest_among, sample_brief,
}
import ./week { Week }

// Returns the title in each slot, or "-" for an empty one.
fn titles(pattern_text: Str, rows: [Text], seed: Int = 0) -> List<Text> {
  brief = brief_of(pattern_text, rows)
  titles_of(brief, plan(brief, seed))
}

fn titles_of(brief: Brief, chosen: [Int?]) -> List<Text> {
  Week.new(brief, chosen).entries.map(entry => Text(entry.play?.track.title() else "-"))
}

// `week` has a word for each slot: a title to keep, one to pin with "!" after it, or "-" for none.
// Returns the revised week in the same words, followed by the rule that each kept track went for.
// A slot that a premiere took has "*" after its title.
fn revised(week: Str, pattern_text: Str, rows: [Text]) -> Text {
  brief = brief_of(pattern_text, rows)
  requests: List<Request> = week.words().map(word => {
    track = brief.library.find_where(track => track.title() == word.trim_suffix("!"))
      else return Request.open
    if word.ends_with("!") { Request.pinned(track) } else { Request.kept(track) }
  })

  outcome = revise(brief, requests, queue_premieres(brief, monday), each(0..4)) catch e {
    return "pin {e.slot}: {e.rule.text}"
  }

  reasons = outcome.reasons.map((slot, rule) => ", {slot}: {rule.text}")
  var words = titles_of(brief, outcome.tracks)
  for slot, _ in outcome.premieres { words[slot].add("*") }
  words.join(" ") + reasons.join("")
}

const no_jolt = "firm: no loud after calm"

// --- Categories and held tracks ---

test "a slot takes only its own category, or stays empty" {
  expect titles("mon 0-1: new, old, gold", ["A,Ann,old", "B,Bo,new", "C,Cy,spare"])
    == ["B", "A", "-"]
}

test "a track is held until its premiere, but its song's other recordings aren't" {
  rows: List<Text> = ["Rain,Ann,a,,,2027-01-11 01:00", "Rain (Live),Ann,b"]
  expect titles("mon 0-2: a, b", rows) == ["-", "Rain (Live)", "Rain", "Rain (Live)"]
}

test "a held track doesn't hide others that are like it" {
  rows: List<Text> = ["Held,Ann,a,,,9999-12-31", "Out,{each("Ann", "Bo")},a"]
  expect titles("mon 0-1: a, a", rows, each(0..8)) == ["Out", "Out"]
}

// --- Firm rules ---

test "a slot stays empty rather than break a firm rule" {
  rows: List<Text> = ["Rain,Ann,new", "Rain (Live),Bo,old"]
  expect titles("mon 0-1: new, old\nfirm: song spacing 1h", rows) == ["Rain", "-"]
}

test "a guest's spacing holds across midnight" {
  rows: List<Text> = ["A,Ann,late,,Bo", "B,Bo,early", "C,Cy,early"]
  expect titles("mon 23-24: late\ntue 0-1: early\nfirm: artist spacing 2h", rows, each(0..8))
    == ["A", "C"]
}

test "a guest of two artists is spaced, whichever of them the library lists first" {
  rows: List<Text> = ["Spare,{each("Ann", "Bo")},spare", "A,Ann,a,,Cy", "B,Bo,b,,Cy"]
  expect titles("mon 0-1: a, b\nfirm: artist spacing 1h", rows) == ["A", "-"]
}

test "a mood's run is kept short" {
  rows = songs("new", 9, "slow") + ["Fast,Ann,new"]
  week = titles("mon: new\nfirm: at most 2 slow in a row", rows)
  for start in 0..week.size - 2 { expect week[start..start + 3].has("Fast") }
}

test "a firm mood rule holds across an empty slot" {
  rows: List<Text> = ["Slow,Ann,a,slow", "Loud,Bo,c,loud", "Soft,Cy,c"]
  expect titles("mon 0-1: a, b, c\nfirm: no loud after slow", rows, each(0..8))
    == ["Slow", "-", "Soft"]
}

// --- Optional rules ---

test "the optional rule that's listed first gives way first" {
  rows: List<Text> = ["A,Ann,new,slow", "Same Artist,Ann,old", "Same Mood,Bo,old,slow"]
  artist = "optional: artist spacing 1h"
  mood = "optional: no slow after slow"
  seed = each(0..8)
  expect titles("mon 0-1: new, old\n{artist}\n{mood}", rows, seed) == ["A", "Same Artist"]
  expect titles("mon 0-1: new, old\n{mood}\n{artist}", rows, seed) == ["A", "Same Mood"]
}

test "a rule that has to give way is bent as little as it can be" {
  rows: List<Text> = ["A,Ann,a", "B,Bo,b", "Ann Again,Ann,c", "Bo Again,Bo,c"]
  expect titles("mon 0-1: a, b, c\noptional: artist spacing 1h", rows, each(0..8))
    == ["A", "B", "Ann Again"]
}

test "a clash is no worse for having several performers in it" {
  rows: List<Text> = ["A,Ann & Bo & Cy,a", "B,Di,b", "Trio Again,Ann & Bo & Cy,c", "Di Again,Di,c"]
  expect titles("mon 0-1: a, b, c\noptional: artist spacing 1h", rows, each(0..8))
    == ["A", "B", "Trio Again"]
}

test "repeats move around the day, even if a plain rotation takes exactly a day" {
  week = titles("daily: new\noptional: repeat shift 1h over 2 days", songs("new", 24))
  for slot in 48..week.size {
    expect week[slot] != week[slot - 24] and week[slot] != week[slot - 48]
  }
}

test "a rule isn't relaxed if an earlier slot can change instead" {
  rows: List<Text> = ["A,Ann,a", "B,Bo,a", "C,Cy,b,,Ann", "D,Di,b,,Ann", "E,Ed,b,,Ann"]
  expect titles("mon 0-1: a, b\noptional: artist spacing 1h", rows, each(0..8))[0] == "B"
}

test "no slot is empty, or relaxes a later rule, if another track would do" (
  samples: SampleTracks,
  earlier: SampleTracks,
  stated: SampleRules,
  seed: u8,
) {
  brief = sample_brief(samples, earlier, stated)
  finished = Week.new(brief, plan(brief, seed))
  for slot, entry in finished.entries {
    possible = brief.library
      .filter(track => track.category == entry.slot.category)
      .filter_map(track => depth(finished, slot, track))
    if entry.play is some(play) {
      expect depth(finished, slot, play.track) is some(used) and used == possible.min()
    } else {
      expect possible.is_empty()
    }
  }
}

test "no other track would bend the rules less, taking the last to give way first" (
  samples: SampleTracks,
  earlier: SampleTracks,
  stated: SampleRules,
  seed: u8,
) {
  brief = sample_brief(samples, earlier, stated)
  finished = Week.new(brief, plan(brief, seed))
  for slot, entry in finished.entries {
    play = entry.play else continue
    for track in brief.library {
      if track.category == entry.slot.category and depth(finished, slot, track) is not none {
        expect bends(finished, slot, play.track) <= bends(finished, slot, track)
      }
    }
  }
}

test "the board measures each bend as the model does" (
  samples: SampleTracks,
  earlier: SampleTracks,
  stated: SampleRules,
  seed: u8,
) {
  // With no rule to keep, the week has clashes of every kind.
  brief = sample_brief(samples, earlier, stated)
  unruly = Brief { ..brief, rules: [] }
  chosen = plan(unruly, seed)
  finished = Week.new(unruly, chosen)
  var planner = Planner.new(brief, seed)
  planner.board.assume_gaps(:stay_empty)
  for slot, choice in chosen {
    if choice is some(track) { planner.board.place(slot, track) }
  }

  for slot in 0..chosen.size {
    track = planner.board.lift(slot) else continue
    (plays, at) = plays_with(finished, slot, brief.library[track])
    for rule in brief.rules {
      expect planner.board.strain(rule.demand, slot, track) == bend(rule.demand, plays, at)
    }

    planner.board.place(slot, track)
  }
}

// --- Rotation ---

test "every song of a category plays before any plays again" {
  count = each(1, 2, 7, 25)
  week = titles("daily: new", songs("new", count))
  for start in 0..=week.size - count { expect Set.of(week[start..start + count]).size == count }
}

test "a song that was placed first in a later slot has had its turn" {
  pattern_text = "mon 0-6: new\nfirm: no slow on mon {each("2-3", "5-6")}"
  week = titles(pattern_text, songs("new", 2) + songs("new", 4, "slow"), each(0..8))
  expect Set.of(week).size == 6
}

test "a song's recordings share its turn, and alternate" {
  week = titles("mon 0-8: new", ["Rain,Ann,new", "Rain (Live),Ann,new", "Sun,Bo,new"])
  expect week.count(title => title == "Sun") == 4
  expect week.count(title => title == "Rain") == 2
}

test "the seed sets the order of the first turn" {
  rows = songs("new", 20)
  expect titles("mon: new", rows, seed: 1) == titles("mon: new", rows, seed: 1)
  expect titles("mon: new", rows, seed: 1) != titles("mon: new", rows, seed: 2)
}

test "in whatever order slots are filled and refilled, the best rested track is taken" (
  samples: SampleTracks,
  earlier: SampleTracks,
  stated: SampleRules,
  seed: u8,
) {
  brief = sample_brief(samples, earlier, stated)
  var planner = Planner.new(brief, seed), rng = random.new(seed)
  var placed = List<Play?>.filled(brief.slots.size, none)
  for _ in 0..2 * brief.slots.size {
    slot = rng.below(brief.slots.size)
    _ = planner.board.lift(slot)
    placed[slot] = none

    minute = brief.slots[slot].minute
    others = brief.history + placed.filter_map(play => play)
    choices = planner.pool(slot).tracks
      .filter(track => is_out(brief.library[track], minute))
      .filter_map(track => planner.choice_of(slot, track))
    least_strain = choices.map(choice => choice.strains).min() else continue
    longest_rest = choices
      .filter(choice => choice.strains == least_strain)
      .map(choice => rest_among(others, minute, brief.library[choice.track]))
      .max()

    planner.fill(slot)
    track = brief.library[planner.board.track_in(slot) else panic("it had a choice")]
    expect rest_among(others, minute, track) == longest_rest
    placed[slot] = Play { minute, track }
  }
}

type SongCount = Int where 0 <= it <= 8

// A ban makes some hours harder than others, so those are filled first.
test "no song plays twice while one that suits both of its slots is left out" (
  plain: SongCount,
  slow: SongCount,
  loud: SongCount,
  seed: u8,
) {
  pattern_text = "mon 0-12: new\nfirm: no slow on mon 4-7\noptional: no loud on mon 6-11"
  brief = brief_of(
    pattern_text,
    songs("new", plain) + songs("new", slow, "slow") + songs("new", loud, "loud"),
  )
  finished = Week.new(brief, plan(brief, seed))
  played = finished.entries.map(entry => entry.play?.track)
  for track in brief.library.filter(track => not played.has(track)) {
    var seen = Set<Text>()
    for slot, rival in played {
      if depth(finished, slot, track) == 0 { expect rival is some(other) and seen.add(other.song) }
    }
  }
}

// Each category has about as many songs as slots, and their artists often get in each other's way.
fn snug_brief(edit rng: random.Rng) -> Brief {
  moods: List<Text> = ["", "", "slow", "loud"]
  rows = List.filled_by(rng.between(4, 10), n => {
    "Song {rng.below(12)},Act {rng.below(4)},{Group.all[n % 2]},{moods[rng.below(moods.size)]}"
  })

  lines = (
    ["artist spacing 1h"] + rng.sample(SampleRule.all, rng.below(3)).map(rule => rule.text)
  ).map(rule => "{if rng.below(3) == 0 { "firm" } else { "optional" }}: {rule}")
  brief_of("mon 0-{rng.between(2, 4)}: y, x\n{lines.join("\n")}", rows)
}

test "no song repeats in a slot that an unheard song could take at no cost" (seed: u16) {
  var rng = random.new(seed)
  for _ in 0..30 {
    // The first plays are in the week before or have aired, and some of the later ones are kept.
    var whole = snug_brief(edit rng), aired = List<Play>()
    for minutes in [-60, -30, 0] {
      play = Play { minute: whole.slots[0].minute + minutes, track: whole.library[rng.below(4)] }
      if rng.below(3) > 0 { continue }
      if minutes < 0 { whole.history.push(play) } else { aired.push(play) }
    }

    brief = revision.remainder(whole, aired, whole.slots[aired.size].minute)
    requests = plan(brief, seed).map(choice => {
      if choice is some(track) and rng.below(6) == 0 { Request.kept(track) } else { Request.open }
    })

    chosen =
      (revise(brief, requests, Queues {}, seed) catch _ { panic("nothing is pinned") }).tracks
    finished = Week.new(brief, chosen)
    this_week =
      (aired + finished.entries.filter_map(entry => entry.play)).map(play => play.track.song)
    heard = whole.history.map(play => play.track.song) + this_week
    for slot, entry in finished.entries {
      play = entry.play else continue
      is_kept = requests[slot] is :kept(track) and chosen[slot] == track
      if is_kept or this_week.count(song => song == play.track.song) == 1 { continue }
      for track in brief.library {
        if track.category == entry.slot.category and not heard.has(track.song) {
          expect depth(finished, slot, track) != 0
        }
      }
    }
  }
}

// --- The order of the slots, and trying again ---

test "a thin category gets its artist before an easy slot can take it" {
  rows: List<Text> = ["Old Ann,Ann,old", "Old Bo,Bo,old", "Only,Ann,new"]
  expect titles("mon 0-1: old, new\nfirm: artist spacing 1h", rows, each(0..8))
    == ["Old Bo", "Only"]
}

test "a category with just enough songs fills the week" {
  pattern_text = "daily: new\nfirm: song spacing 6h\nfirm: no slow on daily 06-08"
  expect not titles(pattern_text, songs("new", 4) + songs("new", 2, "slow"), each(0..4)).has("-")
}

const ban_at_six = "firm: no slow on daily 06-07"

// The banned hours are filled first, and leave spaces between them that no rotation fits.
test "an optional rule is kept if a plain rotation keeps it" {
  brief = brief_of(
    "daily: new, new, new\noptional: song spacing 3h\n{ban_at_six}",
    songs("new", 8) + songs("new", 1, "slow"),
  )
  expect Week.new(brief, plan(brief, each(0..4))).entries.all(entry => entry.relaxed.is_empty())
}

test "a category with no tracks doesn't cost another one any slots" {
  pattern_text = "daily: new, gone, new, gone, new\nfirm: song spacing 3h\n{ban_at_six}"
  week = titles(pattern_text, songs("new", 8) + songs("new", 1, "slow"), each(0..4))
  expect week.count(title => title != "-") == 3 * 168
}

test "trying again never leaves more slots empty" (
  samples: SampleTracks,
  stated: SampleRules,
  seed: u8,
) {
  brief = sample_brief(samples, [], stated)
  first_try = attempt(brief, seed, hardest_first(brief.library, brief.slots, brief.rules))
  expect plan(brief, seed).count(track => track is none)
    <= first_try.planner.tracks().count(track => track is none)
}

test "the week is no worse than the hardest slots first, or than the slots in order of time" (
  samples: SampleTracks,
  earlier: SampleTracks,
  stated: SampleRules,
  has_hopeless_slots: Bool,
  seed: u8,
) {
  var brief = sample_brief(samples, earlier, stated)
  if has_hopeless_slots {
    brief.slots.append(brief_of("thu-sun: z, z, z, z", []).slots)
  }

  flaws = flaws_in(brief, plan(brief, seed))
  by_hardness = hardest_first(brief.library, brief.slots, brief.rules)
  expect flaws <= flaws_in(brief, attempt(brief, seed, by_hardness).planner.tracks())
  expect flaws
    <= flaws_in(brief, attempt(brief, Int(seed) + 1, by_hardness.sorted()).planner.tracks())
}

// The spacing takes every song, so whether a try fills the day depends on the cycle it starts with.
fn tight_brief(edit rng: random.Rng) -> Brief {
  hours = rng.between(2, 3)
  moods: List<Text> = ["", "", "calm", "loud"]
  pattern_text = """
    mon 0-12: new, new
    firm: song spacing {hours}h
    firm: no loud after calm
    firm: no loud on mon 6-7
    """
  rows = List.filled_by(2 * hours, n => "Song {n},Act {n},new,{moods[rng.below(moods.size)]}")
  brief_of(pattern_text, rows)
}

test "a few slots are only left empty if none of 8 tries in order of time does better" (seed: u16) {
  var rng = random.new(seed)
  for _ in 0..10 {
    brief = tight_brief(edit rng)
    flaws = flaws_in(brief, plan(brief, seed))
    if flaws[0] == 0 { continue }
    by_time = List.filled_by(brief.slots.size, slot => slot)
    for retry in 1..=8 {
      expect flaws <= flaws_in(brief, attempt(brief, Int(seed) + retry, by_time).planner.tracks())
    }
  }
}

// --- Planning around tracks that are staying ---

// Returns the titles of a week that's planned around tracks that are staying, given by slot.
fn titles_around(staying: [(Int, Int)], pattern_text: Str, rows: [Text]) -> List<Text> {
  brief = brief_of(pattern_text, rows)
  titles_of(brief, plan_around(Footing { staying: Map.of_pairs(staying) }, brief, each(0..4)))
}

test "a slot stays empty, or relaxes a rule, rather than move a track that's staying" {
  rows: List<Text> = ["A,Ann,a", "B,Ann,b", "B2,Bo,b"]
  expect titles_around([(1, 1)], "mon 0-1: a, b\nfirm: artist spacing 1h", rows) == ["-", "B"]
  expect titles_around([(1, 1)], "mon 0-1: a, b\noptional: artist spacing 1h", rows) == ["A", "B"]
}

test "a track that's staying later in the week has had its turn" {
  expect titles_around([(1, 0)], "mon 0-2: a", ["A,Ann,a", "B,Bo,a"]) == ["B", "A"]
}

test "new tracks give way, however many, to one that's staying beyond an empty slot" {
  rows: List<Text> = ["Calm,Ann,a,calm", "Loud,Bo,c,loud"]
  expect titles_around([(4, 1)], "mon 0-1: a, a, a, b, c\nfirm: no loud after calm", rows)
    == ["-", "-", "-", "-", "Loud"]
}

test "what's staying stays, and each other slot has the best track that fits around it" (
  samples: SampleTracks,
  earlier: SampleTracks,
  stated: SampleRules,
  seed: u8,
) {
  // A week in which some categories had no tracks is one that's safe however empty the rest is.
  brief = sample_brief(samples, earlier, stated)
  var sparse = copy brief, rng = random.new(seed), footing = Footing {}
  for edit slot in sparse.slots {
    if rng.below(2) == 0 { slot.category = "gone" }
  }

  for slot, choice in plan(sparse, seed) {
    track = choice else continue
    if rng.below(4) == 0 { footing.parting[slot] = track } else { footing.staying[slot] = track }
  }

  chosen = plan_around(footing, brief, seed)
  finished = Week.new(brief, chosen)
  for slot, entry in finished.entries {
    if footing.staying.has(slot) {
      expect chosen[slot] == footing.staying.get(slot)
      continue
    }

    possible = brief.library
      .filter(track => track.category == entry.slot.category)
      .filter(track => depth(finished, slot, track) is not none)
    expect entry.play.map(play => bends(finished, slot, play.track))
      == possible.map(track => bends(finished, slot, track)).min()
    expect entry.play is not none or not footing.parting.has(slot)
  }
}
