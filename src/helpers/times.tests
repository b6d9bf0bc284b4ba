// Dates, moments and the scene's clock. share/night.tests reads a date, a time or a span from text.
import time
import server/scenarios

// A scene starts on Monday 2027-03-01, just after 09:00 UTC.
pub const saturday = "2027-02-27"

pub fn june(day: Int) -> Text { "2026-06-{day.zero_pad(2)}" }

// Sets the server's clock to a time in London's summer of 2026, such as "06-05 23:00".
pub fn set_clock(day_and_time: Str) {
  wanted = time.parse("2026-{day_and_time.replace(" ", "T")}:00+01:00") else panic("not a time")
  scenarios.move_clock(wanted - Clock.now())
}
