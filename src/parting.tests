// Kept tracks and pins that a firm mood rule has to keep apart across open slots.

// --- Finding a track to part them ---

test "a slot that parts two kept tracks gets a scarce artist before any other slot" {
  rows: List<Text> = ["A,Bo,a", "B,Ann,b,calm", "C,Bo,c", "D,Di,d,loud", "D2,Ed,d"]
  expect revised("- B - D", "mon 0-1: a, b, c, d\n{no_jolt}\nfirm: artist spacing 1h", rows)
    == "- B C D"
}

test "a slot that parts two pins gets a scarce artist before one that parts kept tracks" {
  rows: List<Text> = ["A,Ann,a,calm", "B,Bo,b", "C,Cy,c,loud", "C2,Di,c"]
  pattern_text = "mon 0-2: a, b, c\n{no_jolt}\nfirm: song spacing 2h for b"
  expect revised("A - C A! - C!", pattern_text, rows) == "A - C2 A B C, 2: no loud after calm"
}

test "one parting track is exchanged so that another can be found" {
  rows: List<Text> = ["A,Ann,a,calm", "B,Bo,b", "B2,Di,b", "C,Cy,c,loud", "C2,Ed,c", "D,Bo,d"]
  pattern_text = "mon 0-1: a, b, c, a, d, c\n{no_jolt}\nfirm: artist spacing 1h for d"
  expect revised("A - C A - C", pattern_text, rows) == "A B2 C A D C"
}

test "two tracks part kept ones where neither could alone" {
  rows: List<Text> = ["A,Ann,a,calm;sad", "B,Bo,b,calm", "C,Cy,c,sad", "D,Di,d,loud", "D2,Ed,d"]
  rules = "{no_jolt}\nfirm: at most 1 sad in a row"
  expect revised("A - - D", "mon 0-1: a, b, c, d\n{rules}", rows) == "A B C D"
}

// --- Giving up a kept track ---

test "a kept track goes if the slots before it can't be filled, and no other goes with it" {
  rows: List<Text> = ["A,Ann,a,calm", "C,Cy,c,loud", "C2,Flo,c", "D,Cy,d", "D2,Di,d"]
  expect revised("A - C D", "mon 0-1: a, b, c, d\n{no_jolt}\nfirm: artist spacing 1h", rows)
    == "A - C2 D, 2: no loud after calm"
}

test "a slot that a kept track leaves empty may cost the next one its place" {
  rows: List<Text> = ["A,Ann,a,calm", "C,Cy,c,loud", "D,Di,d,loud", "D2,Ed,d"]
  expect revised("A - C D", "mon 0-1: a, b, c, d\n{no_jolt}", rows)
    == "A - - D2, 2: no loud after calm, 3: no loud after calm"
}

test "across an empty slot, the last kept track gives way to a pin, or else the pin is refused" {
  rows: List<Text> = ["A,Ann,a,calm", "A2,Bo,a", "C,Cy,c,calm"]
  pattern_text = "mon 0-1: a, a, b, c\nfirm: at most 2 calm in a row"
  expect revised("A A - C!", pattern_text, rows) == "A A2 - C, 1: at most 2 calm in a row"
  expect revised("A! A! - C!", pattern_text, rows) == "pin 3: at most 2 calm in a row"
}

test "a slot that no track could fill beside a kept one is filled once that has gone" {
  rows: List<Text> = ["A,Ann,a,calm", "B,Bo,b,calm", "C,Cy,c,loud", "C2,Di,c"]
  expect revised("A - C", "mon 0-1: a, b, c\n{no_jolt}", rows) == "A B C2, 2: no loud after calm"
}

test "a track that gives way to a pin isn't the reason for any that went before it did" {
  rows: List<Text> = ["A,Ann,a,calm;loud", "A2,Di,a,calm", "B,Bo,b,calm", "C,Cy,c,loud"]
  rules = "firm: at most 1 loud in a row\nfirm: no calm after calm"
  expect revised("A B - A - B!", "mon 0-1: a, b, c, a, c, b\n{rules}", rows)
    == "- B C A2 C B, 0: no calm after calm, 3: no calm after calm"
}

// --- Taking it back ---

test "a kept track stays if what kept its gap from being filled has gone" {
  rows: List<Text> = [
    "A,Ann,a,calm", "B,Bo,b", "C,Cy,c,loud", "C2,Di,c,calm", "E,Bo,e,loud", "E2,Ed,e",
  ]
  pattern_text = "mon 0-1: a, b, c, a, d, e\n{no_jolt}\nfirm: artist spacing 1h for b"
  expect revised("A - C A - E", pattern_text, rows) == "A B C A - E2, 5: no loud after calm"
}

// The search for parting tracks misses this pair, which the week's own filling then comes upon.
test "a track that was given up is put back if the finished week has room for it" {
  rows: List<Text> = [
    "A,Ann,a,calm;sad",
    "C,Cy,c,sad",
    "C2,Di,c,calm",
    "L,Ed,b,loud",
    "L2,Flo,b,loud",
    "S,Gus,b,sad",
  ]
  pattern_text = "mon 0-1: b, a, b, c, b, b\n{no_jolt}\nfirm: at most 1 sad in a row"
  expect revised("L A L C L2 L", pattern_text, rows).starts_with("L A - C2 S L,")
}
