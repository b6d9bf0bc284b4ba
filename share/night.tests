pub fn clock(text: Str) -> TimeOfDay { TimeOfDay.parse(text) else panic("not a time") }
pub fn date(text: Str) -> Date { Date.parse(text) else panic("not a date") }

pub fn span(from: Str, until: Str) -> Span {
  span_between(clock(from), clock(until)) else panic("not within one night")
}

expect span("23:30", "01:15") == Span { start: 690, end: 795 }
expect span("23:59", "00:00").length() == 1
expect span("12:00", "12:01") == Span { start: 0, end: 1 }
expect span("11:00", "12:00") == Span { start: 1380, end: 1440 }

expect [0, 785, 1440].map(in_24_hours) == ["12:00", "01:05", "12:00"]

test "a span can't be empty, run backward or cross noon" {
  (from, until) = each(
    ("22:00", "22:00"),
    ("12:00", "12:00"),
    ("23:00", "22:00"),
    ("01:00", "23:00"),
    ("11:00", "12:01"),
  )
  expect span_between(clock(from), clock(until)) is none
}

test "the morning belongs to the night before, even in another year" {
  expect night_at(date("2027-01-01"), clock(each("00:00", "11:59"))) == date("2026-12-31")
  expect night_at(date("2027-01-01"), clock(each("12:00", "23:59"))) == date("2027-01-01")
}

expect shift(date("0000-01-02"), -5) == date("0000-01-01")
expect shift(date("9999-12-30"), 5) == date("9999-12-31")
