// A night runs from noon to noon, and is named for the date of its evening. Its minutes are counted
// from that first noon, so midnight is just minute 720, and nothing is ever split there.
import time { Date, TimeOfDay }

pub const minutes_in_night = 1440
pub const midnight = 720

pub type Minute = Int where 0 <= it <= minutes_in_night

// Part of one night. It includes the minute `start`, and not the minute `end`.
pub data Span { start: Minute, end: Minute } where start < end

pub fn Span.length(self) -> Int { @end - @start }

pub fn Span.has(self, minute: Int) -> Bool {
  // The tally and its claims both call this, so only this claim would notice a mistake in it.
  claim result == (minute >= @start and minute <= @end - 1)

  @start <= minute < @end
}

pub fn minute_at(clock: TimeOfDay) -> Minute {
  claim result
    == (if clock.hour >= 12 { clock.hour - 12 } else { clock.hour + 12 }) * 60 + clock.minute

  (clock.hour * 60 + clock.minute + midnight) % minutes_in_night
}

pub fn clock_at(minute: Minute) -> TimeOfDay {
  claim minute_at(result) == minute % minutes_in_night

  since_midnight = (minute + midnight) % minutes_in_night
  TimeOfDay { hour: since_midnight / 60, minute: since_midnight % 60, second: 0, ms: 0 }
}

// Returns none unless `until` comes after `from` in the same night.
pub fn span_between(from: TimeOfDay, until: TimeOfDay) -> Span? {
  // Whatever crosses midnight is one span, which has all the minutes on both sides.
  claim if from.hour >= 12 and until.hour < 12 {
    result is some(span)
      and span.length() == (24 - from.hour) * 60 - from.minute + until.hour * 60 + until.minute
  }

  (start, end) = (minute_at(from), minute_at(until))
  if start < end { return Span { start, end } }

  ends_at_noon = end == 0 and start > 0
  if ends_at_noon { Span { start, end: minutes_in_night } } else { none }
}

// Returns the night that a date and time on the street's clock fall in.
pub fn night_at(date: Date, clock: TimeOfDay) -> Date {
  if clock.hour < 12 { shift(date, -1) } else { date }
}

// Returns the calendar's date at a minute of the night that began on `evening`.
pub fn date_at(evening: Date, minute: Minute) -> Date {
  if minute < midnight { evening } else { shift(evening, 1) }
}

// Returns the date that's `days` later, stopping at either end of the calendar.
pub fn shift(date: Date, days: i32) -> Date {
  Date.from_day_number((date.day_number() + days).clamp(-719_528, 2_932_896))
}
