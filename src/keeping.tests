// Which kept tracks and pins stand, and the reasons for those that don't.

test "only the kept tracks that stay count against later ones" {
  rows: List<Text> = ["A,Ann,a", "B,Bo,b,,Ann", "B2,Di,b", "C,Bo,c", "C2,Cy,c"]
  expect revised("A B C", "mon 0-1: a, b, c\nfirm: artist spacing 1h", rows)
    == "A B2 C, 1: artist spacing 1h"
}

test "a kept track gives way to a later pin, but not for an optional rule" {
  rows: List<Text> = ["A,Ann,a", "A2,Bo,a", "B,Ann,b"]
  expect revised("A B!", "mon 0-1: a, b\nfirm: artist spacing 1h", rows)
    == "A2 B, 0: artist spacing 1h"
  expect revised("A B!", "mon 0-1: a, b\noptional: artist spacing 1h", rows) == "A B"
}

test "the later of two pins that clash is refused" {
  rows: List<Text> = ["A,Ann,a", "B,Ann,b"]
  expect revised("A! B!", "mon 0-1: a, b\nfirm: artist spacing 1h", rows)
    == "pin 1: artist spacing 1h"
}

test "a mood rule is the first reason only if the slot between ends up empty" {
  pattern_text = "mon 0-1: a, b, c\nfirm: no loud after calm\nfirm: artist spacing 1h"
  rows: List<Text> = ["A,Ann,a,calm", "C,Ann,c,loud", "C2,Cy,c"]
  expect revised("A - C", pattern_text, rows) == "A - C2, 2: no loud after calm"
  expect revised("A - C", pattern_text, rows + ["B,Bo,b,calm"]) == "A B C2, 2: artist spacing 1h"
}
