import ./helpers { library_of, monday, songs }
import ./pattern

// Returns the title in each slot, or "-" for an empty one.
fn titles(pattern_text: Str, rows: [Text], seed: Int = 0) -> List<Text> {
  library = library_of(rows)
  plan(library, pattern.parse(pattern_text).slots(monday), seed).map(choice => {
    if choice is some(track) { library[track].cells[1] } else { "-" }
  })
}

test "every song of a category plays before any plays again" {
  count = each(1, 2, 7, 25)
  week = titles("daily: new", songs("new", count))
  for start in 0..=week.size - count { expect Set.of(week[start..start + count]).size == count }
}

test "a slot takes only its own category, or stays empty" {
  expect titles("mon 0-1: new, old, gold", ["A,Ann,old", "B,Bo,new", "C,Cy,spare"])
    == ["B", "A", "-"]
}

test "a song's recordings share its turn, and alternate" {
  week = titles("mon 0-8: new", ["Rain,Ann,new", "Rain (Live),Ann,new", "Sun,Bo,new"])
  expect week.count(title => title == "Sun") == 4
  expect week.count(title => title == "Rain") == 2
}

test "the seed sets the order of the first turn" {
  rows = songs("new", 20)
  expect titles("mon: new", rows, seed: 1) == titles("mon: new", rows, seed: 1)
  expect titles("mon: new", rows, seed: 1) != titles("mon: new", rows, seed: 2)
}
