expect parse("artist spacing 45m") == :spacing(Spacing { of: :artist, minutes: 45, categories: [] })

expect parse("song spacing 2d for new, old gold")
  == :spacing(Spacing { of: :song, minutes: 2880, categories: ["new", "old gold"] })

expect parse("repeat shift 12h over 1 day for new")
  == :spacing(Spacing { of: :time_of_day(1), minutes: 720, categories: ["new"] })

expect parse("at most 2 feel good in a row") == :longest_run("feel good", 2)
expect parse("no loud after slow") == :not_after("loud", "slow")
expect parse("no sad on mon, tue 06-07") == :not_during("sad", [6, 30])

test "a rule that can't be understood is refused" {
  (text, problem) = each(
    ("artist gap 1h", Problem.unknown_rule),
    ("artist spacing 60", Problem.bad_time),
    ("artist spacing -1h", Problem.bad_time),
    ("song spacing 1000001d", Problem.bad_time),
    ("repeat shift 2h", Problem.bad_shift),
    ("repeat shift 721m over 2 days", Problem.wide_shift),
    ("at most 2 in a row", Problem.bad_run),
    ("no sad, angry on mon", Problem.bad_ban),
    ("at most 2 sad; angry in a row", Problem.bad_run),
    ("no sad on weekdays", Problem.bad_ban),
  )
  expect parse(text) fails problem
}
