// The street's clock. Entries are saved as that clock showed them, so the time zone only matters
// here.
import calls
import time { Date }
import tzdata
import zone { LocalTime, Zone }
import ../share/night { Minute }
import ./state { State }

pub fn zone_of(db: State) -> Zone { tzdata.load(db.street?.zone else "UTC") else Zone.new_utc() }

pub fn night_at(street_zone: Zone, moment: Moment) -> Date {
  local = street_zone.to_local(moment)
  night.night_at(local.date, local.time)
}

// When the clocks go back, a time has passed once they've shown it for the first time.
pub fn has_passed(street_zone: Zone, date: Date, minute: Minute, now: Moment) -> Bool {
  match street_zone.to_moment(local_time(date, minute)) {
    :unique(moment) | :ambiguous(moment, _) | :skipped(_, moment) => moment <= now
  }
}

fn local_time(date: Date, minute: Minute) -> LocalTime {
  LocalTime { date: night.date_at(date, minute), time: night.clock_at(minute) }
}

// Catches a year that was typed as 27, which a date field takes literally.
pub fn check_year(date: Date, field: Str) {
  if date.year < 2000 {
    fail calls.invalid("Check the year. That's too long ago.", field: field)
  }
}
