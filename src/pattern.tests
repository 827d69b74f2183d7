import ./helpers { library_of }
import ./rules { Demand }

const friday = Date { year: 2027, month: 1, day: 15 }

fn slots_of(text: Str) -> List<Text> {
  parse(text).slots(friday).map(slot => {
    "{calendar.day_name(slot.minute)} {calendar.clock_text(slot.minute)} {slot.category}"
  })
}

test "an hour's slots share it, and the week may start on any day" {
  expect slots_of("Mon 6-7: New, Old  Gold, new # breakfast\n\n# weekend\nsat 23-1: new") == [
    "sat 23:00 new",
    "sun 00:00 new",
    "mon 06:00 new",
    "mon 06:20 old gold",
    "mon 06:40 new",
  ]
}

test "a later line replaces an earlier one in the hours that they share" {
  expect slots_of("fri 6-9: a\nfri 7-8: b, c")
    == ["fri 06:00 a", "fri 07:00 b", "fri 07:30 c", "fri 08:00 a"]
}

expect slots_of("\u{feff}daily: a, b, c, d, e, f, g\r\n").size == 7 * 168

test "a mistake is reported with its line" {
  line = each(
    "daily a, b",
    "weekdays: a",
    "mon 6:00-9:00: a",
    "daily:",
    "daily: a,, b",
    "firm: be good",
    "optional: song spacing 1h for b",
  )
  expect parse("daily: a\n{line}") fails Mistake { line: 2, .. }
}

expect parse("# nothing yet") fails Mistake { line: 1, .. }

test "a mood rule with a condition too many is refused, where it would forbid nothing" {
  rule = each("no sad after calm", "no sad on mon", "at most 2 sad in a row")
  condition = each("on mon 06-09", "for new", "after loud", "in a row", "or loud", "mon-fri")
  library = library_of(["Rain,Ann,new,sad;calm;loud"])

  // The condition goes at the end, and then just after the first mood.
  text = each("{rule} {condition}", rule.replace("sad", "sad {condition}"))
  expect parse("daily: new\n{each("firm", "optional")}: {text}", library) fails Mistake {
    line: 2,
    ..,
  }
}

expect parse("daily: new\nfirm: no loud after 22:00") fails Mistake { line: 2, .. }
expect parse("daily: new\nfirm: no loud after midnight") fails Mistake { line: 2, .. }
expect parse("daily: new\nfirm: no loud after 10pm") fails Mistake { line: 2, .. }

test "a time of day is taken for a mood only if a track has it" {
  hour = each(0..=24)
  on_dial = (hour + 11) % 12 + 1
  time = each(
    "{hour}{each("", "h", ":30", ".30", "h30")}",
    "{on_dial}{each("", ":30")}{each("am", "pm", " pm", " p.m.", " o'clock")}",
    each("midnight", "noon", "midday"),
  )
  text = "daily: new\nfirm: no loud after {time}"
  expect parse(text) fails Mistake { line: 2, .. }
  expect parse(text, library_of(["Rain,Ann,new,{time}"])).rules.size == 1
}

expect parse("daily: new\nfirm: no {each("80s", "1999", "top 40")} after calm").rules.size == 1

test "a mood may have a rule's words in it, if a track has that mood" {
  library = library_of(["Rain,Ann,new,After Hours;music for sleep"])
  (text, demand) = each(
    ("no after hours on mon 6-7", Demand.not_during("after hours", [6])),
    ("no music for sleep after after hours", Demand.not_after("music for sleep", "after hours")),
    ("no feel good after sad", Demand.not_after("feel good", "sad")),
  )
  expect parse("daily: new\nfirm: {text}", library).rules[0].demand == demand
}

test "rules keep the editor's order" {
  pattern = parse("""
    Optional: Repeat shift 2h over 2 days for A
    firm:  artist  spacing 1h # never relaxed
    daily: a
    """)
  expect pattern.rules.map(rule => (rule.text, rule.is_firm))
    == [("repeat shift 2h over 2 days for a", false), ("artist spacing 1h", true)]
}

fn defaults_for(rule: Str) -> List<Text> {
  parse("daily: a, b, c\n{rule}").default_rules().map(default => default.text)
}

expect defaults_for("firm: song spacing 1h") == ["repeat shift 1h over 2 days", "artist spacing 1h"]
expect defaults_for("firm: artist spacing 0m") == ["repeat shift 1h over 2 days"]
expect defaults_for("optional: repeat shift 2h over 1 day") == ["artist spacing 1h"]

expect defaults_for("optional: repeat shift 2h over 1 day for b")
  == ["repeat shift 1h over 2 days for a, c", "artist spacing 1h"]

test "comments and line endings don't change what a pattern says" (comment: Text) {
  lines: List<Text> = [
    "daily: a, b",
    "",
    "firm: no loud after calm",
    "mon 6-7: b",
    "optional: song spacing 1h for a",
  ]
  gap = each("", " ", "\t", "\u{a0}")
  ending = "{gap}#{comment.replace("\r", "").replace("\n", "")}{each("\n", "\r\n", "\r")}"
  commented = lines.join(ending) + ending
  expect parse(commented) == parse(lines.join("\n"))
  expect parse("{commented}oops") fails Mistake { line: 6, .. }
}
