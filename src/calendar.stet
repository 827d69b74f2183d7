// Time on the wall clock, where every day has 24 hours, and the hours that repeat each week.
import time { Date }

pub const minutes_per_day = 24 * 60
pub const minutes_per_week = 7 * minutes_per_day
pub const hours_per_week = 7 * 24
pub const day_names: List<Text> = ["mon", "tue", "wed", "thu", "fri", "sat", "sun"]

// Minutes since 1970 began. The range is that of a Date, from the year 0 to 9999.
pub type Minute = Int where -719_528 * 1440 <= it < 2_932_897 * 1440

// Hours since the start of Monday.
pub type WeekHour = Int where 0 <= it < hours_per_week

pub fn start_of(date: Date) -> Minute { date.day_number() * minutes_per_day }

pub fn date_of(minute: Minute) -> Date { Date.from_day_number(minute.floor_div(minutes_per_day)) }

pub fn is_in_week(minute: Minute, start: Date) -> Bool {
  0 <= minute - start_of(start) < minutes_per_week
}

pub fn week_hour(minute: Minute) -> WeekHour {
  // 1970 began on a Thursday.
  (minute.floor_div(60) + 3 * 24).floor_mod(hours_per_week)
}

// The rules' definitions rely on `week_hour`, so this pins it down: it's 0 in the first hour of
// Monday 5 January 1970, and counts each hour from there, forward or back, around the week.
pub proof fn week_hour_follows_the_clock(minute: Minute, weeks: Int, hour: WeekHour) {
  claim if 0 <= minute - ((4 + 7 * weeks) * 24 + hour) * 60 < 60 { week_hour(minute) == hour }
}

pub fn day_name(minute: Minute) -> Str { day_names[week_hour(minute) / 24] }

// Returns a time such as "06:30".
pub fn clock_text(minute: Minute) -> Text {
  of_day = minute.floor_mod(minutes_per_day)
  "{(of_day / 60).zero_pad(2)}:{(of_day % 60).zero_pad(2)}"
}

// Returns a date and a time, such as "2027-01-11 06:30".
pub fn minute_text(minute: Minute) -> Text { "{date_of(minute)} {clock_text(minute)}" }

pub fn parse_minute(text: Str) -> Minute? {
  [date, clock] = text.words().list() else return none
  start_of(try Date.parse(date)) + try parse_clock(clock)
}

// Returns the minutes since midnight. A spreadsheet may have turned "06:30" into "6:30:00".
pub fn parse_clock(text: Str) -> Int? {
  ([hour_text, minute_text] | [hour_text, minute_text, "00"]) =
    text.split(':').list() else return none
  hour = try hour_text.parse_digits(10)
  minute = try minute_text.parse_digits(10)
  if hour < 24 and minute < 60 { hour * 60 + minute } else { none }
}

// Reads days and then hours, such as "mon-fri 06-10", "sat, sun" or "daily 22-02". Hours that run
// past midnight end on the following day.
pub fn parse_hours(text: Str) -> List<WeekHour>? {
  (before, last) = text.cut_last(' ')
  (days, (from, count)) = if last is some(word) and parse_hour_range(word) is some(range) {
    (before, range)
  } else {
    (text, (0, 24))
  }

  var hours = List<WeekHour>()
  for part in days.split(',') {
    for day in try parse_days(part.trim()) {
      for offset in 0..count {
        hours.push_unique((day * 24 + from + offset) % hours_per_week)
      }
    }
  }

  hours
}

// Returns the first hour of a range such as "06-10", and how many hours it has.
fn parse_hour_range(text: Str) -> (Int, Int)? {
  (first, some(second)) = text.cut('-') else return none
  from = try first.parse_digits(10)
  to = try second.parse_digits(10)
  if from > 23 or to > 24 or from == to { return none }
  (from, if to > from { to - from } else { to + 24 - from })
}

// Returns the days in "daily", "mon" or "fri-mon", counting Monday as 0.
fn parse_days(text: Str) -> List<Int>? {
  if text == "daily" { return parse_days("mon-sun") }
  (first, second) = text.cut('-')
  from = try day_names.find(first)
  to = try day_names.find(second else first)
  List.filled_by((to - from).floor_mod(7) + 1, offset => (from + offset) % 7)
}
