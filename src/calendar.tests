test "a minute knows its date, weekday and time" (date: Date) {
  minute = start_of(date) + 23 * 60 + 59
  expect date_of(minute) == date
  expect week_hour(minute) == (date.weekday() - 1) * 24 + 23
  expect clock_text(minute) == "23:59"
}

expect parse_hours("mon 06-08") == [6, 7]
expect parse_hours("tue, thu 0-1") == [24, 72]
expect parse_hours("sat-mon 23-24") == [143, 167, 23]
expect parse_hours("sun 23-02") == [167, 0, 1]
expect parse_hours("daily")?.size == 168
expect parse_hours("sat, sun")?.size == 48

test "days and hours that make no sense are refused" {
  text = each("", "06-10", "monday", "mon-", "mon,", "mon 6", "mon 6-6", "mon 24-2", "mon 6-25")
  expect parse_hours(text) is none
}

expect parse_clock("06:30") == 390 and parse_clock("6:30:00") == 390

test "a time that makes no sense is refused" {
  expect parse_clock(each("", "6", "24:00", "06:60", "6:30 PM", "-1:00")) is none
}
