// Dates, moments and the scene's clock. share/night.tests reads a date, a time or a span from text.
import time
import tzdata
import zone { Zone }
import server/scenarios

// A scene starts on Monday 2027-03-01, just after 09:00 UTC.
pub const saturday = "2027-02-27"

pub fn june(day: Int) -> Text { "2026-06-{day.zero_pad(2)}" }
pub fn moment(text: Str) -> Moment { time.parse(text) else panic("not a moment") }
pub fn zone_named(name: Str) -> Zone { tzdata.load(name) else panic("not a zone") }

// Sets the server's clock to a time in London's summer of 2026, such as "06-05 23:00".
pub fn set_clock(day_and_time: Str) {
  scenarios.move_clock(moment("2026-{day_and_time.replace(" ", "T")}:00+01:00") - Clock.now())
}
