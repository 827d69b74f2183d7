// Which slot a premiere gets.
import ./helpers { brief_of, monday, songs }

// The week's first minute.
const opening = "2027-01-11"

// --- Taking a slot ---

test "a premiere takes the first slot of its category from its time on" {
  (time, expected) = each(
    ("2027-01-10 23:59", "A B A B"),
    (opening, "P* B A B"),
    ("2027-01-11 00:01", "A B P* B"),
    ("2027-01-11 00:30", "A B P* B"),
    ("2027-01-11 00:31", "A B A B"),
  )
  rows: List<Text> = ["A,Ann,a", "B,Bo,b", "P,Cy,a,,,{time}"]
  expect revised("A B A B", "mon 0-1: a, b, a, b", rows) == expected
}

test "after its premiere, a track takes its turn like any other" {
  rows: List<Text> = ["A,Ann,a", "P,Cy,a,,,2027-01-11 02:00"]
  expect revised("- - - - - - - -", "mon 0-8: a", rows) == "A A P* A P A P A"
}

test "a pin of a premiere's own track is its premiere, unless it has had one" {
  rows: List<Text> = ["A,Ann,a", "P,Bo,a,,,{opening}", "Q,Cy,a,,,{opening}"]
  expect revised("Q! A A", "mon 0-3: a", rows) == "Q P* A"
  expect revised("A P! A", "mon 0-3: a", rows) == "P* P Q*"
}

test "kept tracks give way to a premiere for a firm rule, even earlier ones" {
  rows: List<Text> = ["A,Ann,a", "A2,Bo,a", "B,Cy,b", "P,Ann,b,,,{opening}"]
  expect revised("A B", "mon 0-1: a, b\nfirm: artist spacing 1h", rows)
    == "A2 P*, 0: artist spacing 1h"
  expect revised("A B", "mon 0-1: a, b\noptional: artist spacing 1h", rows) == "A P*"
}

test "a kept track that can't be parted from a premiere gives way to it" {
  rows: List<Text> = ["A,Ann,a,calm", "A2,Bo,a", "P,Ed,c,loud,,{opening}"]
  expect revised("A - -", "mon 0-1: a, b, c\n{no_jolt}", rows) == "A2 - P*, 0: no loud after calm"
}

test "a premiere that's the only way to part two pins does so" {
  rows: List<Text> = ["A,Ann,a,calm", "C,Cy,c,loud", "P,Bo,b,,,{opening}"]
  expect revised("A! - C!", "mon 0-1: a, b, c\n{no_jolt}", rows) == "A P* C"
}

// --- Waiting for a later one ---

test "a premiere waits for a slot where it keeps the firm rules, and the next goes ahead" {
  rows: List<Text> = ["A,Di,a", "P,Ann,a,sad,,{opening}", "Q,Bo,a,,,{opening}"]
  expect revised("A A A A", "mon 0-4: a\nfirm: no sad on mon 0-2", rows) == "Q* A P* A"
  expect revised("A A A A", "mon 0-4: a\nfirm: no sad on mon", rows) == "Q* A A A"
}

test "a premiere waits for a pin or an earlier premiere by its artist" {
  rows: List<Text> = ["A,Di,a", "B,Ann,a", "P,Ann,a,,,{opening}", "Q,Ann,a,,,{opening}"]
  pattern_text = "mon 0-3: a, a\nfirm: artist spacing 1h"
  expect revised("- - - - - -", pattern_text, rows).starts_with("P* A Q* ")
  expect revised("- B! - - - -", pattern_text, rows) == "A B A P* A Q*"
}

test "a premiere waits if it can't be parted from a pin or another premiere" {
  pattern_text = "mon 0-1: a, b, c, d, c\n{no_jolt}"
  rows: List<Text> = ["C,Cy,c", "D,Di,d", "P,Ed,c,loud,,{opening}"]
  expect revised("A! - C D C", pattern_text, rows + ["A,Ann,a,calm"]) == "A - C D P*"
  expect revised("- - C D C", pattern_text, rows + ["A,Ann,a,calm,,{opening}"]) == "A* - C D P*"
  expect revised("A! - C D C", pattern_text, rows + ["A,Ann,a,calm", "B,Bo,b"]) == "A B P* D C"
}

test "a premiere waits rather than take the one artist that could part two pins" {
  rows: List<Text> = ["A,Ann,a,calm", "B,Bo,b", "C,Cy,c,loud", "D,Di,d", "P,Bo,d,,,{opening}"]
  pattern_text = "mon 0-1: a, b, c, d\nmon 2-3: d\n{no_jolt}\nfirm: artist spacing 1h"
  expect revised("A! - C! D D", pattern_text, rows) == "A B C D P*"
}

test "a pin that can't be parted is refused, whatever premieres there are" {
  rows: List<Text> = ["A,Ann,a,calm", "C,Cy,c,loud", "P,Bo,d,,,{opening}"]
  expect revised("A! - C! -", "mon 0-1: a, b, c, d\n{no_jolt}", rows) == "pin 2: no loud after calm"
}

test "a premiere gets no slot if a kept track elsewhere has the one track that could part it" {
  rows: List<Text> = ["A,Ann,a,calm", "B,Bo,b", "C,Cy,c", "P,Di,c,loud,,{opening}", "D,Bo,d"]
  pattern_text = "mon 0-1: a, b, c, d\n{no_jolt}\nfirm: artist spacing 1h"
  expect revised("A! - C -", pattern_text, rows) == "A B P* -"
  expect revised("A! - C D", pattern_text, rows) == "A - C D"
}

test "a premiere that loses its slot to a kept track elsewhere waits for the next" {
  rows: List<Text> = ["A,Ann,a,calm", "B,Bo,b", "C,Cy,c", "P,Di,c,loud,,{opening}", "D,Bo,d"]
  pattern_text = "mon 0-1: a, b, c, d\nmon 2-3: c\n{no_jolt}\nfirm: artist spacing 1h"
  expect revised("A! - C D C", pattern_text, rows) == "A - C D P*"
}

type Wanted = open | kept | pinned | premiere

// Monday's hour is crowded, but the later days have room for every premiere.
test "however Monday is kept and pinned, every premiere gets one slot" {
  wanted = List.filled_by(4, _ => each(Wanted.all))
  moods = each(["calm", "", "loud", ""], ["", "calm", "", "loud"])
  artists = each(["Ann", "Bo", "Cy", "Bo"], ["Bo", "Ann", "Bo", "Cy"], ["Bo", "Ann", "Cy", "Bo"])
  rows = List.filled_by(4, n => {
    premiere = if wanted[n] is :premiere { opening } else { "" }
    "Song {n},{artists[n]},{Char("abcd"[n])},{moods[n]},,{premiere}"
  })

  hours = "mon 0-1: a, b, c, d\ntue-wed 0-1: z, a, z, b\nthu-fri 0-1: z, c, z, d"
  brief = brief_of("{hours}\n{no_jolt}\nfirm: artist spacing 1h", rows + songs("z", 2))
  var requests = List.filled(brief.slots.size, Request.open), due = List<Int>()
  for n, wish in wanted {
    match wish {
      :open => {}
      :kept => requests[n] = :kept(n)
      :pinned => requests[n] = :pinned(n)
      :premiere => due.push(n)
    }
  }

  outcome = revise(brief, requests, queue_premieres(brief, monday), 0) catch _ {
    expect wanted.count(wish => wish is :pinned) > 1
    return
  }

  expect outcome.premieres.values().sorted() == due
  for slot, track in outcome.premieres { expect outcome.tracks[slot] == track }
}
