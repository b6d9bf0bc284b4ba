// Whether an entry was logged at the time.
import time { Date }
import zone { Zone }
import ../share/night { noon_of, Span }
import ./clock
import ./state { Entry, Mark, Timer }

// `timer` is the one that the entry was finished from, if any.
pub fn of_new(street_zone: Zone, entry: Entry, now: Moment, timer: Timer?) -> Mark {
  claim result is not :unmarked
  claim (result is :prompt)
    == (is_in_time(street_zone, entry.night, now)
      or (timer is some(it) and was_timed(street_zone, it, entry)))

  if timer is some(it) and was_timed(street_zone, it, entry) { return :prompt }
  judge(street_zone, entry.night, now)
}

// The mark that a saved entry gets if it's given this night and these times.
pub fn after_correction(
  street_zone: Zone,
  was: Entry,
  date: Date,
  span: Span,
  now: Moment,
) -> Mark {
  spec adds_nothing = date == was.night
    and every minute in span.start..span.end { was.span.has(minute) }

  claim if adds_nothing {
    result == was.mark
  } else {
    result == if is_in_time(street_zone, date, now) { Mark.prompt } else { Mark.late }
  }

  if date == was.night and was.span.contains(span) {
    was.mark
  } else {
    judge(street_zone, date, now)
  }
}

fn judge(street_zone: Zone, date: Date, now: Moment) -> Mark {
  if is_in_time(street_zone, date, now) { :prompt } else { :late }
}

// Whether the night after this one has yet to end.
pub fn is_in_time(street_zone: Zone, date: Date, now: Moment) -> Bool {
  claim if clock.is_in_calendar(street_zone, now) {
    result == (clock.minute_shown(street_zone, now) < noon_of(date) + 48 * 60)
  }

  clock.night_at(street_zone, now).day_number() - date.day_number() <= 1
}

// Whether a timer was started and stopped in an entry's night, and ran for all of its minutes.
pub fn was_timed(street_zone: Zone, timer: Timer, entry: Entry) -> Bool {
  claim if timer.stopped is none { not result }
  claim if timer.stopped is some(stopped)
      and clock.is_in_calendar(street_zone, timer.started)
      and clock.is_in_calendar(street_zone, stopped) {
    from = clock.minute_shown(street_zone, timer.started) - noon_of(entry.night)
    until = clock.minute_shown(street_zone, stopped) - noon_of(entry.night)
    result == (0 <= from <= entry.span.start and entry.span.end <= until < 24 * 60)
  }

  stopped = timer.stopped else return false
  clock.night_at(street_zone, timer.started) == entry.night
    and clock.night_at(street_zone, stopped) == entry.night
    and night.minute_at(clock.time_at(street_zone, timer.started)) <= entry.span.start
    and entry.span.end <= night.minute_at(clock.time_at(street_zone, stopped))
}
