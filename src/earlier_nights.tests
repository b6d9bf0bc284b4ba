import server/scenarios { TestClient }
import ../share/night { clock, date }
import ./diary { heard, log }
import ./main { play }
import ./marks { neighbors, Neighbors }
import ./quiet_hours { Agreement, Hours }
import ./summary { Summary }

with scenarios

test "a period of any length moves back by the fewest weeks that leave no night in both" {
  first = date("2024-02-20")
  for length in 1..=366 {
    own = first.through(night.shift(first, i32(length - 1)))
    var moved = copy own
    while moved.any(it => own.has(it)) { moved = moved.map(it => night.shift(it, -7)) }

    expect dates(first, own[length - 1]) == (moved[0], moved[length - 1])
    expect moved.map(it => it.weekday()) == own.map(it => it.weekday())
  }
}

// Adds quiet hours that are the same every night, and end at 07:00.
fn agree(cora: TestClient, first_night: Str, from: Str) {
  nights = List.filled(7, some(Hours { from: clock(from), until: clock("07:00") }))
  cora.send(Server.quiet_hours.add(Agreement { first_night: date(first_night), nights }))
}

// It's 3 PM on July 2, 2026, and the street has been quiet from 23:00 to 07:00 since 2024.
fn street_in_july() -> Neighbors {
  street = neighbors(at: "07-02 15:00")
  agree(street.cora, "2024-01-01", "23:00")
  street
}

// Each night is a month and a day in 2026, such as "06-05".
fn log_nights(person: TestClient, nights: [Str], from: Str = "23:00", until: Str = "01:00") {
  for day in nights { log(person, heard("2026-{day}", from, until)) }
}

fn summary_of(person: TestClient, first: Str, last: Str) -> Summary {
  person.send(Server.summary.between(date("2026-{first}"), date("2026-{last}")))
}

test "the earlier figures are those that asking for the earlier dates gives" {
  play(() => {
    Neighbors { cora, ann, ben, dev } = street_in_july()
    agree(cora, "2026-05-20", "00:00")
    log_nights(ann, ["05-03", "05-04", "05-15", "05-31", "06-01"])
    log_nights(ben, ["05-03", "05-04", "05-22", "05-31", "06-01"])
    log_nights(dev, ["05-03", "05-04", "05-31", "06-01"], until: "00:30")

    (shown, asked) = (summary_of(ann, "06-01", "06-28"), summary_of(ann, "05-04", "05-31"))
    expect (shown.total, shown.nights.size) == (30, 1)
    expect (asked.total, asked.nights.size) == (120, 2)
    expect shown.earlier == EarlierNights {
      first: asked.first,
      last: asked.last,
      figures: Figures { total: 120, nights_disturbed: 2, has_other_quiet_hours: true },
    }
  })
}

test "the quiet hours are compared night by night, and only for the nights that are paired" {
  play(() => {
    Neighbors { cora, ann, .. } = street_in_july()
    log_nights(ann, ["05-29"])

    // From Monday, June 1, Saturday has no quiet hours, and the other nights have the same.
    var nights = List.filled(7, some(Hours { from: clock("23:00"), until: clock("07:00") }))
    nights[5] = none
    cora.send(Server.quiet_hours.add(Agreement { first_night: date("2026-06-01"), nights }))

    for (first, last, differ) in [
      ("06-01", "06-05", false),
      ("06-01", "06-06", true),
      ("06-01", "06-07", true),
      ("05-30", "06-05", false),
    ] {
      expect summary_of(ann, first, last).earlier?.figures?.has_other_quiet_hours == differ
    }
  })
}

test "a summary in the calendar's first week has no earlier nights" {
  play(() => {
    ann = street_in_july().ann
    asking = Server.summary.between(date("0000-01-07"), date("0000-01-08"))
    expect ann.send(asking).earlier is none
    expect ann.send(Server.summary.between(date("0000-01-08"), date("0000-01-08"))).earlier
      == EarlierNights { first: date("0000-01-01"), last: date("0000-01-01"), figures: none }
  })
}
