// A night runs from noon to noon, and is named for the date of its evening. Its minutes are counted
// from that first noon, so midnight is just minute 720, and nothing is ever split there.
import time { Date, TimeOfDay }

pub const minutes_in_night = 1440
pub const midnight = 720

// The day numbers of 0000-01-01 and 9999-12-31.
const first_day = -719_528
const last_day = 2_932_896

pub type Minute = Int where 0 <= it <= minutes_in_night

// Part of one night. It includes the minute `start`, and not the minute `end`.
pub data Span { start: Minute, end: Minute } where start < end

pub fn Span.length(self) -> Int { @end - @start }

pub fn Span.has(self, minute: Int) -> Bool {
  // The tally and its claims both call this, so only this claim would notice a mistake in it.
  claim result == (minute >= @start and minute <= @end - 1)

  @start <= minute < @end
}

pub fn Span.overlaps(self, other: Span) -> Bool { @start < other.end and other.start < @end }

pub fn Span.contains(self, other: Span) -> Bool {
  claim result == (@has(other.start) and @has(other.end - 1))

  @start <= other.start and other.end <= @end
}

pub spec fn Span.minutes(self) -> [Int] { range_list(@start, @end) }

pub fn minute_at(clock: TimeOfDay) -> Minute {
  claim result
    == (if clock.hour >= 12 { clock.hour - 12 } else { clock.hour + 12 }) * 60 + clock.minute

  (clock.hour * 60 + clock.minute + midnight) % minutes_in_night
}

pub fn clock_at(minute: Minute) -> TimeOfDay {
  claim minute_at(result) == minute % minutes_in_night

  since_midnight = (minute + midnight) % minutes_in_night
  TimeOfDay { hour: since_midnight / 60, minute: since_midnight % 60, second: 0, ms: 0 }
}

// Writes a minute as a 24-hour time, such as "01:05", whatever the reader's language.
pub fn in_24_hours(minute: Minute) -> Text {
  clock = clock_at(minute)
  "{clock.hour.zero_pad(2)}:{clock.minute.zero_pad(2)}"
}

// Returns none unless `until` comes after `from` in the same night.
pub fn span_between(from: TimeOfDay, until: TimeOfDay) -> Span? {
  // Whatever crosses midnight is one span, which has all the minutes on both sides.
  claim if from.hour >= 12 and until.hour < 12 {
    result is some(span)
      and span.length() == (24 - from.hour) * 60 - from.minute + until.hour * 60 + until.minute
      and span.start == midnight - ((24 - from.hour) * 60 - from.minute)
      and span.end == midnight + until.hour * 60 + until.minute
  }

  // Any span reads back as the times that were given.
  claim if result is some(span) {
    is_same_minute(clock_at(span.start), from) and is_same_minute(clock_at(span.end), until)
  }

  // Times are refused only if they're the same, or noon comes between them.
  claim (result is none) == (is_same_minute(from, until) or 0 < minute_at(until) < minute_at(from))

  (start, end) = (minute_at(from), minute_at(until))
  if start < end { return Span { start, end } }

  ends_at_noon = end == 0 and start > 0
  if ends_at_noon { Span { start, end: minutes_in_night } } else { none }
}

spec fn is_same_minute(a: TimeOfDay, b: TimeOfDay) -> Bool {
  a.hour == b.hour and a.minute == b.minute
}

// Claims compare times on one line, which counts the clock's minutes from the start of 1970.
pub spec fn calendar_minute(date: Date, clock: TimeOfDay) -> Int {
  (time.epoch_day(date) * 24 + clock.hour) * 60 + clock.minute
}

// Where a night begins on that line.
pub spec fn noon_of(date: Date) -> Int { (time.epoch_day(date) * 24 + 12) * 60 }

// Returns the night that a date and time on the street's clock fall in.
pub fn night_at(date: Date, clock: TimeOfDay) -> Date {
  // It's the one that began at the latest noon, so the night and the minute give back the same
  // time. The calendar's very first morning has no night before it.
  claim if time.epoch_day(date) > first_day or clock.hour >= 12 {
    noon_of(result) <= calendar_minute(date, clock) < noon_of(result) + 24 * 60
      and noon_of(result) + minute_at(clock) == calendar_minute(date, clock)
  }

  if clock.hour < 12 { shift(date, -1) } else { date }
}

// Returns the calendar's date at a minute of the night that began on `evening`.
pub fn date_at(evening: Date, minute: Minute) -> Date {
  claim if time.epoch_day(evening) < last_day {
    calendar_minute(result, clock_at(minute)) == noon_of(evening) + minute
  }

  if minute < midnight { evening } else { shift(evening, 1) }
}

// Returns the date that's `days` later, stopping at either end of the calendar.
pub fn shift(date: Date, days: i32) -> Date {
  claim time.epoch_day(result) == max(first_day, min(time.epoch_day(date) + days, last_day))

  Date.from_day_number((date.day_number() + days).clamp(first_day, last_day))
}
