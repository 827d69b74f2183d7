// Reads a rule from the editor's words, which are in lower case with single spaces.
import ./calendar { minutes_per_day }
import ./rules { Amount, Demand, Minutes, Spacing, Subject }

pub table Problem | message: Str {
  unknown_rule    | `expected "artist spacing", "song spacing", "repeat shift", "at most" or "no"`
  bad_time        | `expected a time such as "45m", "2h" or "3d", with a number up to a million`
  bad_shift       | `expected a rule such as "repeat shift 2h over 3 days"`
  wide_shift      | "two times of day can't be more than 12h apart"
  bad_run         | `expected a rule such as "at most 2 slow in a row"`
  bad_ban         | `expected a rule such as "no loud after slow" or "no sad on mon-fri 06-09"`
}

// These are more likely to start a condition than to be part of a mood's name.
const condition_words: List<Text> = [
  "after", "and", "at", "before", "between", "during", "except", "for", "from", "in", "on", "or",
  "over", "unless", "until", "when",
]

pub fn parse(text: Str) -> Demand {
  if text.strip_prefix("artist spacing ") is some(rest) { return parse_spacing(:artist, rest) }
  if text.strip_prefix("song spacing ") is some(rest) { return parse_spacing(:song, rest) }
  if text.strip_prefix("repeat shift ") is some(rest) { return parse_shift(rest) }
  if text.strip_prefix("at most ") is some(rest) {
    return parse_run(rest) else fail Problem.bad_run
  }

  if text.strip_prefix("no ") is some(rest) { return parse_ban(rest) else fail Problem.bad_ban }
  fail Problem.unknown_rule
}

// Takes an ending such as " for new, favorite" off a rule.
fn cut_categories(text: Str) -> (Str, List<Text>) {
  (rule, some(list)) = text.cut_text(" for ") else return (text, [])
  (rule, list.split(',').map(name => Text(name.trim())))
}

fn parse_spacing(of: Subject, text: Str) -> Demand {
  (time, categories) = cut_categories(text)
  minutes = parse_minutes(time) else fail Problem.bad_time
  :spacing(Spacing { of, minutes, categories })
}

fn parse_shift(text: Str) -> Demand {
  (rule, categories) = cut_categories(text)
  [time, "over", count, "day" | "days"] = rule.words().list() else fail Problem.bad_shift
  days = parse_amount(count) else fail Problem.bad_shift
  minutes = parse_minutes(time) else fail Problem.bad_time
  if minutes > minutes_per_day / 2 { fail Problem.wide_shift }
  :spacing(Spacing { of: :time_of_day(days), minutes, categories })
}

fn parse_run(text: Str) -> Demand? {
  (count, mood) = (try text.strip_suffix(" in a row")).cut(' ')
  :longest_run(try parse_mood(try mood), try parse_amount(count))
}

fn parse_ban(text: Str) -> Demand? {
  if text.cut_text(" on ") is (mood, some(when)) and calendar.parse_hours(when) is some(hours) {
    return :not_during(try parse_mood(mood), hours)
  }

  (mood, previous_mood) = text.cut_text(" after ")
  :not_after(try parse_mood(mood), try parse_mood(try previous_mood))
}

// A rule names one mood in each place. A list would match no track, and so would do nothing.
fn parse_mood(text: Str) -> Text? {
  if text.has(',') or text.has(';') { none } else { text }
}

// Says whether what was read as a mood holds a condition that no rule has, as with "loud for new"
// in "no sad after loud for new", or "22:00" in "no loud after 22:00".
pub fn looks_like_condition(mood: Str) -> Bool {
  mood.words().any(word => {
    condition_words.has(word) or calendar.parse_hours(word) is not none or looks_like_time(word)
  })
}

// As "noon", "22", "22:00", "22h30" and "10pm" do, but not "80s".
fn looks_like_time(word: Str) -> Bool {
  if word is "midnight" | "noon" | "midday" { return true }
  hour = word.split_in(ascii_set(":.hap")).first()?.parse_digits(10) else return false
  hour <= 24
}

fn parse_amount(text: Str) -> Amount? { Amount.of(try text.parse_digits(10)) }

fn parse_minutes(text: Str) -> Minutes? {
  if text.strip_suffix("d") is some(days) { return (try parse_amount(days)) * minutes_per_day }
  if text.strip_suffix("h") is some(hours) { return (try parse_amount(hours)) * 60 }
  try parse_amount(try text.strip_suffix("m"))
}
