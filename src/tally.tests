import ../share/night { date, span }

fn entry(household_id: Str, heard: Span) -> Entry {
  Entry {
    household_id,
    author_id: "",
    night: date("2027-02-27"),
    span: heard,
    severity: :disruptive,
  }
}

fn night_of(reports: [(Str, Str, Str)]) -> Evidence {
  Evidence {
    entries: reports.map(((household, from, until)) => entry(household, span(from, until))),
    quiet: span("23:00", "07:00"),
  }
}

expect night_of([]).total() == 0

test "a household's members can't confirm each other" {
  one_household = night_of([("1", "23:00", "01:00"), ("1", "23:30", "02:00")])
  expect one_household.total() == 0 and one_household.households_at(night.midnight).size == 1
}

test "only the overlap counts, and only in quiet hours" {
  expect night_of([("1", "22:00", "00:20"), ("2", "22:30", "01:00")]).total() == 80
  expect night_of([("1", "06:50", "08:00"), ("2", "06:00", "08:00")]).total() == 10
  expect night_of([("1", "23:00", "23:30"), ("2", "23:30", "00:00")]).total() == 0
}

test "a minute counts once, however many households confirm it" {
  expect night_of([("3", "23:50", "00:10"), ("1", "23:50", "00:10"), ("2", "23:50", "00:10")])
      .total()
    == 20
}

test "the hour that the clocks skipped doesn't count" {
  heard = night_of([("1", "01:30", "03:30"), ("2", "01:30", "03:30")])
  expect Evidence { ..heard, skipped: span("02:00", "03:00") }.total() == 60
}
