// How nights, times and lengths are written.
import locale
import time { Date }
import ../../share/night { Minute, Span }

pub fn short_night(date: Date) -> Text {
  "{locale.date(date, :short_weekday)}, {locale.date(date, :month_and_day)}"
}

pub fn long_night(date: Date) -> Text { "{locale.date(date, :weekday)} night, {locale.date(date)}" }

pub fn period(first: Date, last: Date) -> Text { "{locale.date(first)} to {locale.date(last)}" }
pub fn households(count: Int) -> Text { count.with_noun("household", "households") }

pub fn clock(minute: Minute) -> Text { locale.time(night.clock_at(minute)) }
pub fn times(span: Span) -> Text { "{clock(span.start)} – {clock(span.end)}" }

// Shortens "10:00 PM" to "10 PM", and leaves "22:00" as it is.
pub fn hour(minute: Minute) -> Text {
  full = clock(minute)
  if full.ends_with(":00") { full } else { full.replace(":00", "") }
}

// Names the day that a minute of a night falls on, as in "Sunday 1:15 AM".
pub fn day_and_clock(date: Date, minute: Minute) -> Text {
  "{locale.date(night.date_at(date, minute), :weekday)} {clock(minute)}"
}

// This never turns hours into days, since a day of quiet hours would be misread.
pub fn length(minutes: Int) -> Text {
  match (minutes / 60, minutes % 60) {
    (0, rest) => "{rest} min"
    (hours, 0) => "{hours} h"
    (hours, rest) => "{hours} h {rest} min"
  }
}

expect [0, 59, 60, 1505].map(length) == ["0 min", "59 min", "1 h", "25 h 5 min"]
