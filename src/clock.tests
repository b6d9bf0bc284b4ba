import ../share/night { date, span }

fn new_york() -> Zone { tzdata.load("America/New_York") else panic("that's a zone") }
fn moment(text: Str) -> Moment { time.parse(text) else panic("not a moment") }

test "1 AM on Saturday night has passed when the street's clock shows 1 AM on Sunday" {
  saturday = date("2027-02-27")
  expect not has_passed(new_york(), saturday, 780, moment("2027-02-28T00:59:59-05:00"))
  expect has_passed(new_york(), saturday, 780, moment("2027-02-28T01:00:00-05:00"))
}

test "1:50 has passed when the clocks have gone back and show 1:10 again" {
  expect has_passed(new_york(), date("2026-10-31"), 830, moment("2026-11-01T01:10:00-05:00"))
}

test "only the night when the clocks go forward has a skipped hour" {
  expect skipped_in(new_york(), date("2027-03-13")) == span("02:00", "03:00")
  expect skipped_in(new_york(), date(each("2027-03-12", "2027-03-14", "2026-10-31"))) is none
}
