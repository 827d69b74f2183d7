import ./helpers { library_of }

// Each play is a minute of the week and a row of a library. Says whether the last breaks the rule.
fn last_breaks(demand: Demand, rows: [(Int, Str)]) -> Bool {
  plays = rows.map(((minute, row)) => Play {
    minute: calendar.start_of(helpers.monday) + minute,
    track: library_of([row])[0],
  })

  is_broken(demand, plays[..plays.size - 1], plays[plays.size - 1])
}

fn spacing(of: Subject, minutes: Minutes, take categories: List<Text> = []) -> Demand {
  :spacing(Spacing { of, minutes, categories })
}

test "artist spacing crosses midnight, counts guests, and allows exactly the gap" {
  (minute, expected) = each((1430, true), (1489, true), (1490, false))
  plays = [(1430, "Rain,Ann,new,,Bo"), (1430, "Snow,Di,new"), (minute, "Sun,Cy feat. Bo,old")]
  expect last_breaks(spacing(:artist, 60), plays) == expected
}

expect last_breaks(spacing(:song, 60), [(0, "Rain,Ann,new"), (59, "Rain (Live),Bo,old")])
expect not last_breaks(spacing(:song, 60), [(0, "Rain,Ann,new"), (1, "Sun,Ann,new")])

test "a rule for a category applies if either play is in it" {
  (category, expected) = each(("new", true), ("old", true), ("gold", false))
  plays = [(0, "Rain,Ann,new"), (5, "Sun,Ann,old")]
  expect last_breaks(spacing(:artist, 60, [category]), plays) == expected
}

test "a repeat has to move from its time on the days before, even across midnight" {
  (gap, expected) = each(
    (30, false),
    (1380, false),
    (1381, true),
    (1499, true),
    (1500, false),
    (2 * 1440 + 59, true),
    (3 * 1440, false),
  )
  plays = [(1430, "Rain,Ann,new"), (1430 + gap, "Rain,Ann,new")]
  expect last_breaks(spacing(:time_of_day(2), 60), plays) == expected
}

test "mood rules look at the hour, the track before and the run" {
  slow = "Rain,Ann,new,sad;slow"
  loud = "Sun,Bo,new,loud"
  expect last_breaks(:not_during("slow", [6]), [(419, slow)])
  expect not last_breaks(:not_during("slow", [6]), [(420, slow)])
  expect last_breaks(:not_after("loud", "slow"), [(0, slow), (5, loud)])
  expect not last_breaks(:not_after("loud", "slow"), [(0, loud), (5, slow)])
  expect last_breaks(:longest_run("slow", 2), [(0, slow), (5, slow), (9, slow)])
  expect not last_breaks(:longest_run("slow", 2), [(0, slow), (3, loud), (5, slow), (9, slow)])
  expect not last_breaks(:longest_run("slow", 2), [(5, slow), (9, slow)])
}
