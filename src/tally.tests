import ../share/night { date, span }
import ./nights { Night }
import ./state { Mark }

fn entry(household_id: Str, heard: Span) -> Entry {
  Entry {
    household_id,
    author_id: "",
    night: date("2027-02-27"),
    span: heard,
    severity: :disruptive,
  }
}

fn evidence_of(logged: [(Str, Str, Str)]) -> Evidence {
  Evidence {
    date: date("2027-02-27"),
    entries: logged.map(((household, from, until)) => entry(household, span(from, until))),
    quiet: span("23:00", "07:00"),
  }
}

expect evidence_of([]).total() == 0

test "a household's members can't confirm each other" {
  one_household = evidence_of([("1", "23:00", "01:00"), ("1", "23:30", "02:00")])
  expect one_household.total() == 0 and one_household.households_at(night.midnight).size == 1
}

test "only the overlap counts, and only in quiet hours" {
  expect evidence_of([("1", "22:00", "00:20"), ("2", "22:30", "01:00")]).total() == 80
  expect evidence_of([("1", "06:50", "08:00"), ("2", "06:00", "08:00")]).total() == 10
  expect evidence_of([("1", "23:00", "23:30"), ("2", "23:30", "00:00")]).total() == 0
}

test "a minute counts once, however many households confirm it" {
  expect evidence_of([("3", "23:50", "00:10"), ("1", "23:50", "00:10"), ("2", "23:50", "00:10")])
      .total()
    == 20
}

test "the hour that the clocks skipped doesn't count" {
  heard = evidence_of([("1", "01:30", "03:30"), ("2", "01:30", "03:30")])
  expect Evidence { ..heard, skipped: span("02:00", "03:00") }.total() == 60
}

test "a band breaks where the number of households changes, and where quiet hours begin" {
  heard = evidence_of([
    ("2", "22:30", "00:30"), ("1", "22:00", "00:10"), ("1", "00:10", "00:20"),
    ("1", "02:00", "02:05"),
  ])
  expect heard.band().map(it => (it.span, Int(it.households), it.is_quiet)) == [
    (span("22:00", "22:30"), 1, false),
    (span("22:30", "23:00"), 2, false),
    (span("23:00", "00:20"), 2, true),
    (span("00:20", "00:30"), 1, true),
    (span("02:00", "02:05"), 1, true),
  ]
}

type House = Int where 0 <= it < 4

test "a band matches a sheet on which each household ticks its minutes" (
  logged: List<(House, Span)>,
  quiet: Span?,
  skipped: Span?,
) {
  var sheet = List.filled(1440, [false; 4])
  for (house, heard) in logged {
    for minute in heard.start..heard.end { sheet[minute][house] = skipped?.has(minute) != true }
  }

  evidence = Evidence {
    date: date("2027-02-27"),
    entries: logged.map(((house, heard)) => entry("{house}", heard)),
    quiet,
    skipped,
  }

  band = evidence.band()
  var drawn = List.filled(1440, 0)
  for stretch in band {
    for minute in stretch.span.start..stretch.span.end { drawn[minute] += stretch.households }
  }

  expect drawn == sheet.map(ticks => ticks.count(tick => tick))
  expect band.filter(it => it.counts()).sum(it => it.span.length()) == evidence.total()
}

test "prompt minutes are the total of the prompt entries alone, and the stretches share them out" (
  logged: List<(House, Span, Mark)>,
  quiet: Span?,
  skipped: Span?,
) {
  entries = logged.map(((house, heard, mark)) => Entry { ..entry("{house}", heard), mark })
  evidence = Evidence { date: date("2027-02-27"), entries, quiet, skipped }
  drawn = Night(evidence)
  prompt_only = Evidence { ..evidence, entries: entries.filter(it => it.mark is :prompt) }
  expect drawn.prompt == prompt_only.total() and drawn.prompt_by_stretch.sum() == drawn.prompt
  for i, stretch in drawn.band {
    expect drawn.prompt_by_stretch[i] <= if stretch.counts() { stretch.span.length() } else { 0 }
  }
}
