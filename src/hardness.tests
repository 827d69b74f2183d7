import ./helpers { library_of, monday, songs }
import ./pattern

fn order_of(pattern_text: Str, rows: [Text]) -> List<Int> {
  wanted = pattern.parse(pattern_text)
  hardest_first(library_of(rows), wanted.slots(monday), wanted.rules)
}

expect order_of("mon 0-2: old, new", songs("old", 3) + songs("new", 2)) == [1, 3, 0, 2]

test "many songs by one artist, or many recordings of one song, are one choice" {
  rows: List<Text> = [
    "A,Ann,solo", "B,Ann,solo", "C,Ann,solo", "D,Bo,live", "D,Cy,live", "D,Di,live",
  ]
  expect order_of("mon 0-1: old, solo, live", songs("old", 2) + rows) == [2, 1, 0]
}

test "an hour that bans a mood has fewer choices" {
  rows = songs("new", 2) + songs("new", 2, "slow")
  expect order_of("mon 0-3: new\nfirm: no slow on mon 1-2", rows) == [1, 0, 2]
}

test "a track isn't a choice until its premiere" {
  rows: List<Text> = [
    "A,Ann,new,,,2027-01-18",
    "A (Live),Ann,new",
    "B,Bo,new,,,2027-01-11 01:30",
    "C,Cy,new,,,2027-01-11 01:30",
  ]
  expect order_of("mon 0-2: old, new", songs("old", 2) + rows) == [1, 0, 2, 3]
}
