import ../share/night { date, span }
import ./helpers/times { moment, zone_named }

fn new_york() -> Zone { zone_named("America/New_York") }

test "1 AM on Saturday night has passed when the street's clock shows 1 AM on Sunday" {
  saturday = date("2027-02-27")
  expect not has_passed(new_york(), saturday, 780, moment("2027-02-28T00:59:59-05:00"))
  expect has_passed(new_york(), saturday, 780, moment("2027-02-28T01:00:00-05:00"))
}

test "1:50 has passed when the clocks have gone back and show 1:10 again" {
  expect has_passed(new_york(), date("2026-10-31"), 830, moment("2026-11-01T01:10:00-05:00"))
}

test "only the night when the clocks go forward has a skipped hour" {
  expect skipped_in(new_york(), date("2027-03-13")) == span("02:00", "03:00")
  expect skipped_in(new_york(), date(each("2027-03-12", "2027-03-14", "2026-10-31"))) is none
}

test "a jump at noon, or past it, is shared between the nights that it falls in" {
  (sudan, samoa) = (zone_named("Africa/Khartoum"), zone_named("Pacific/Apia"))
  expect skipped_in(sudan, date("2000-01-14")) is none
  expect skipped_in(sudan, date("2000-01-15")) == span("12:00", "13:00")

  // Samoa had no December 30.
  expect skipped_in(samoa, date("2011-12-29")) == span("00:00", "12:00")
  expect skipped_in(samoa, date("2011-12-30")) == span("12:00", "00:00")
}

test "around every zone's changes, a night skips just the minutes that its clocks never showed" {
  set_time_limit(2m)
  for name in tzdata.names() {
    street_zone = zone_named(name)
    var since = moment("2000-01-01T00:00:00Z")
    while street_zone.next_change(since) is some(change) and time.date(change).year <= 2030 {
      for days in -2..=1 {
        evening = time.date(change).plus_days(days) else never
        expect (name, evening, misjudged_minutes(street_zone, evening)) == (name, evening, [])
      }

      since = change
    }
  }
}

// Asks the zone itself about each half hour, and about both sides of each end of what's skipped.
fn misjudged_minutes(street_zone: Zone, evening: Date) -> List<Int> {
  skipped = skipped_in(street_zone, evening)
  var minutes = List.filled_by(48, i => i * 30)
  if skipped is some(it) { minutes.extend([it.start - 1, it.start, it.end - 1, it.end]) }

  noon = LocalTime { date: evening, time: night.clock("12:00") }
  minutes.filter(minute => {
    is_skipped = street_zone.to_moment(noon.plus(1m * minute) else never) is :skipped(..)
    0 <= minute < 1440 and is_skipped != (skipped?.has(minute) == true)
  })
}
