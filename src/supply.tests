import ./helpers { brief_of, songs }
import ./planner

fn supplies_of(pattern_text: Str, rows: [Text]) -> List<Supply> {
  brief = brief_of(pattern_text, rows)
  measure(brief, Week.new(brief, planner.plan(brief, 0)))
}

test "a category is too thin with one song fewer than its spacing needs, and not with that many" {
  pattern_text = "daily: new, new\n{each("firm", "optional")}: song spacing 3h"
  thin = supplies_of(pattern_text, songs("new", 5) + ["new song 0 (Live),Ann,new"])[0]
  expect thin.is_too_thin()
  expect thin.shortages
    == [Shortage { rule: "song spacing 3h", kind: :song, needed: 6, available: 5 }]

  enough = supplies_of(pattern_text, songs("new", 6))[0]
  expect not enough.is_too_thin() and enough.shortages.is_empty() and enough.most_plays == 56
}

test "a song's recordings count as one song, and an artist's guests as no more artists" {
  rows: List<Text> = ["Rain,Ann,new,,Bo", "Rain (Live),Ann,new,,Cy", "Sun,Ann & Di,new"]
  stock = supplies_of("mon 0-8: new", rows)[0]
  expect (stock.songs, stock.artists, stock.most_plays, stock.unplayed_songs) == (2, 1, 4, 0)
}

test "a rule for one category makes no demand on another" {
  supplies =
    supplies_of("mon: a, b\nfirm: artist spacing 2h for b", ["A,Ann,a", "B,Bo,b", "C,Bo,b"])
  expect supplies.map(supply => (supply.category, supply.shortages.size)) == [("b", 1), ("a", 0)]
}

test "the thinnest category comes first" {
  rows = songs("fine", 30) + songs("thin", 1)
  supplies = supplies_of("mon: fine, thin, gone\noptional: song spacing 2h", rows)
  expect supplies.map(supply => (supply.category, supply.empty_slots.size, supply.relaxed_slots))
    == [("gone", 24, 0), ("thin", 0, 23), ("fine", 0, 0)]
  expect supplies[2].unplayed_songs == 6
}
