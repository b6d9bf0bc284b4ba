// The street's clock. Entries are saved as that clock showed them, so the time zone only matters
// here.
import calls
import time { Date }
import tzdata
import zone { LocalTime, Zone }
import ../share/night { Minute, Span }
import ./state { State }

pub fn zone_of(db: State) -> Zone {
  tzdata.load(db.street?.zone else "UTC") else panic("street.save only takes a zone that exists")
}

// Returns the date and the time that the street's clock shows.
pub fn reading(db: State, now: Moment) -> LocalTime {
  // The code and its claims both call this and the next two, so only their own claims would notice
  // a mistake in them.
  claim result == zone_of(db).to_local(now)

  zone_of(db).to_local(now)
}

pub fn today(db: State, now: Moment) -> Date {
  claim result == zone_of(db).to_local(now).date

  reading(db, now).date
}

// Until noon, that's the night that began yesterday.
pub fn tonight(db: State, now: Moment) -> Date {
  claim if is_in_calendar(zone_of(db), now) {
    night.noon_of(result) <= minute_shown(zone_of(db), now) < night.noon_of(result) + 24 * 60
  }

  night_at(zone_of(db), now)
}

// The minute that the street's clock showed, as `night.calendar_minute` counts it.
pub spec fn minute_shown(street_zone: Zone, moment: Moment) -> Int {
  night.calendar_minute(street_zone.to_local(moment).date, street_zone.to_local(moment).time)
}

// Claims leave out the year 0, whose first morning is in no night.
pub spec fn is_in_calendar(street_zone: Zone, moment: Moment) -> Bool {
  street_zone.to_local(moment).date.year > 0
}

pub fn night_at(street_zone: Zone, moment: Moment) -> Date {
  claim if is_in_calendar(street_zone, moment) {
    night.noon_of(result) + night.minute_at(time_at(street_zone, moment))
      == minute_shown(street_zone, moment)
  }

  local = street_zone.to_local(moment)
  night.night_at(local.date, local.time)
}

// Returns the time that the street's clock showed, without its seconds.
pub fn time_at(street_zone: Zone, moment: Moment) -> time.TimeOfDay {
  time.TimeOfDay { ..street_zone.to_local(moment).time, second: 0, ms: 0 }
}

// When the clocks go back, a time has passed once they've shown it for the first time.
pub fn has_passed(street_zone: Zone, date: Date, minute: Minute, now: Moment) -> Bool {
  moment_at(street_zone, date, minute) <= now
}

// Returns the minutes that the clocks jumped over in a night, if they went forward.
pub fn skipped_in(street_zone: Zone, date: Date) -> Span? {
  // A jump may start in the night before, and run past noon.
  change = try street_zone.next_change(moment_at(street_zone, night.shift(date, -1), 0))
  start = max(minutes_into(date, street_zone.to_local(change - 1m)) + 1, 0)
  end = min(minutes_into(date, street_zone.to_local(change)), night.minutes_in_night)
  if start < end { Span { start, end } } else { none }
}

// Returns how far the clock's hands are past a night's first noon, which may be outside that night.
fn minutes_into(date: Date, shown: LocalTime) -> Int {
  nights_later = night.night_at(shown.date, shown.time).day_number() - date.day_number()
  nights_later * night.minutes_in_night + night.minute_at(shown.time)
}

fn moment_at(street_zone: Zone, date: Date, minute: Minute) -> Moment {
  shown = LocalTime { date: night.date_at(date, minute), time: night.clock_at(minute) }
  match street_zone.to_moment(shown) {
    :unique(moment) | :ambiguous(moment, _) | :skipped(_, moment) => moment
  }
}

pub fn in_words(date: Date) -> Text { zone.format("%B %-d, %Y", date.start_of_day()) }

// Catches a year that was typed as 27, which a date field takes literally.
pub fn check_year(date: Date, field: Str) {
  if date.year < 2000 {
    fail calls.invalid("Check the year. That's too long ago.", field: field)
  }
}
