// The editor's pattern file, which has the categories for each hour of the week, and the rules.
import time { Date }
import ./calendar { Minute, WeekHour, hours_per_week }
import ./mistake { Mistake }
import ./rule_words
import ./rules { Rule, Subject }
import ./tags
import ./tracks { Track }

pub data Slot { minute: Minute, category: Text }

pub type Pattern {
  hours: List<List<Text>>,  // The categories for each hour from Monday on. An hour may have none.
  pub readonly rules: List<Rule>,  // Optional rules give way from first to last.
} where hours.size == hours_per_week

// The first day of a week that ends before the calendar does.
pub type StartDate = Date where it.plus_days(6) is not none, "is too late for a whole week"

// The library is only asked which moods there are.
pub fn parse(text: Str, library: [Track] = []) -> Pattern {
  var hours = List.filled(hours_per_week, List<Text>()), stated = List<(Int, Rule)>()
  for index, written in text.replace("\r\n", "\n").replace("\r", "\n").lines() {
    line = index + 1
    statement = Text(tags.tag_key(written).cut('#').0.trim())
    if statement.is_empty() { continue }
    (head, some(body)) = statement.cut(':')
      else fail Mistake { line, message: `expected a line such as "mon-fri 06-10: new, favorite"` }
    match head.trim() {
      "firm" => stated.push((line, parse_rule(body.trim(), is_firm: true, line: line)))
      "optional" => stated.push((line, parse_rule(body.trim(), is_firm: false, line: line)))
      else => {
        covered = parse_hours(head.trim(), line)
        categories = parse_categories(body, line)
        for hour in covered { hours[hour] = categories }
      }
    }
  }

  if hours.all(hour => hour.is_empty()) {
    fail Mistake { line: 1, message: `no hour has a pattern, such as "daily: new, favorite"` }
  }

  for (line, rule) in stated {
    check_categories(rule, hours, line)
    check_moods(rule, library, line)
  }

  Pattern { hours, rules: stated.map(((_, rule)) => rule) }
}

fn parse_rule(text: Str, is_firm: Bool, line: Int) -> Rule {
  demand = rule_words.parse(text) catch problem { fail Mistake { line, message: problem.message } }
  Rule { text, is_firm, demand }
}

// A misspelled category would quietly switch its rule off.
fn check_categories(rule: Rule, hours: [List<Text>], line: Int) {
  :spacing(spacing) = rule.demand else return
  for category in spacing.categories {
    if not hours.any(hour => hour.has(category)) {
      fail Mistake { line, message: "no hour plays the category \"{category}\"" }
    }
  }
}

// So would a condition that was read as part of a mood. But a mood may really be "after hours".
fn check_moods(rule: Rule, library: [Track], line: Int) {
  for mood in rule.demand.moods() {
    if rule_words.looks_like_condition(mood) and not library.any(track => track.moods.has(mood)) {
      message = "no track has the mood \"{mood}\", and a mood rule takes no further condition"
      fail Mistake { line, message }
    }
  }
}

fn parse_hours(text: Str, line: Int) -> List<WeekHour> {
  expected = `"firm", "optional", or days and hours such as "mon-fri 06-10"`
  calendar.parse_hours(text)
    else fail Mistake { line, message: "expected {expected}, but found \"{text}\"" }
}

fn parse_categories(text: Str, line: Int) -> List<Text> {
  categories = text.split(',').map(name => Text(name.trim()))
  if categories.has("") {
    fail Mistake { line, message: "a category's name is missing" }
  }

  categories
}

// Returns the week's slots in order. An hour's slots share it evenly.
pub fn Pattern.slots(self, start: StartDate) -> List<Slot> {
  var slots = List<Slot>()
  for hour in 0..hours_per_week {
    top = calendar.start_of(start) + hour * 60
    categories = @hours[calendar.week_hour(top)]
    for index, category in categories {
      slots.push(Slot { minute: top + index * 60 / categories.size, category })
    }
  }

  slots
}

// Returns the rules that the week is planned by, in the order in which they give way.
pub fn Pattern.all_rules(self) -> List<Rule> {
  claim ends_with_rules(result, self)

  @default_rules() + @rules
}

// The editor's rules are all there, in order, and any others are optional and give way first.
pub spec fn ends_with_rules(all: [Rule], wanted: Pattern) -> Bool {
  added = all.size - wanted.rules.size
  added >= 0 and all[added..] == wanted.rules and every rule in all[..added] { not rule.is_firm }
}

// Artists are spaced and repeats are moved even in categories that the editor has no such rule for.
fn Pattern.default_rules(self) -> List<Rule> {
  shift = @default_rule("repeat shift 1h over 2 days", subject => subject is :time_of_day(_))
  artist = @default_rule("artist spacing 1h", subject => subject is :artist)
  [shift, artist].filter_map(rule => rule)
}

fn Pattern.default_rule(self, words: Str, is_alike: fn(Subject) -> Bool) -> Rule? {
  categories = Set.of(@hours.flat_map(hour => hour)).keys()
  uncovered = categories.filter(category => not @rules.any(rule => {
    rule.demand is :spacing(spacing) and is_alike(spacing.of) and spacing.covers(category)
  }))

  if uncovered.is_empty() { return none }

  text = if uncovered == categories { Text(words) } else { "{words} for {uncovered.join(", ")}" }
  demand = rule_words.parse(text) catch _ { panic("a default rule is well formed") }
  Rule { text, is_firm: false, demand }
}
