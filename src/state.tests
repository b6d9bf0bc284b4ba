// These tests break each rule on purpose. The mutations never do, so nothing else would notice if a
// rule were weakened or removed.
import server/change_time

const saturday = Date { year: 2027, month: 2, day: 27 }
const sunday = Date { year: 2027, month: 2, day: 28 }
const saturday_noon = saturday.start_of_day() + 12h

// Ann and Al live at No. one, and Bo at No. two. No. one has an entry by Ann, and one by Di, who
// has moved in with Bo. Those are for Saturday. So is Ed's, who has since come back to No. one on
// Sunday. Al timed Saturday's noise, and Flo, who also lives at No. one, logged it promptly.
fn sample_state() -> State {
  var sample = State {}
  for id in ["one", "two"] { sample.households.insert(id, Household { name: "No. {id}" }) }
  for id in ["ann", "al", "flo"] { sample.homes.insert(id, from_the_start_at("one")) }
  for id in ["bo", "di"] { sample.homes.insert(id, from_the_start_at("two")) }
  sample.homes.insert("ed", Home { household_id: "one", first_night: :dated(sunday) })
  for id in ["ann", "di", "ed"] { sample.entries.insert("{id}'s", entry_by(id, "one")) }
  sample.notes.insert("ann's", note_of("one"))
  sample.entries.insert("flo's", Entry { ..entry_by("flo", "one"), mark: :prompt })
  for number in [1, 2] { sample.reports.insert(number, report("Meeting")) }
  sample.withdrawn_reports.insert(1, ())
  sample.timers.insert("al", Timer { started: saturday_noon + 11h, stopped: saturday_noon + 13h })
  sample
}

fn report(title: ReportTitle) -> Report {
  Report { title, kept_on: sunday, summary: Summary { first: saturday, last: saturday } }
}

fn from_the_start_at(household_id: Str) -> Home {
  Home { household_id, first_night: :from_the_start }
}

fn note_of(household_id: Str, text: NoteText = "Bass") -> Private<Note> {
  Private(household_id, Note { text })
}

fn delete(edit db: State, entry_id: Str) {
  db.entries.remove(entry_id)
  db.notes.remove(entry_id)
}

fn entry_by(author_id: Str, household_id: Str, severity: Severity = :disruptive) -> Entry {
  Entry { household_id, author_id, night: saturday, span: Span { start: 660, end: 780 }, severity }
}

// Returns whether the rules let someone make this edit to the sample. Cora is the coordinator.
fn is_allowed(user_id: Str, now: Moment = saturday_noon + 48h, make_edit: fn(edit State)) -> Bool {
  before = sample_state()
  role = if user_id == "cora" { Role.coordinator } else { Role.neighbor }
  var after = copy before
  var tx = saved_state.fake_tx(user_id, change_time.ChangeTime.of(now) else never, role.rank())
  make_edit(edit after)
  saved_state.run_rules(before, after, edit tx)
  tx.broken_rule is none
}

test "only a coordinator can set someone else's name" {
  expect is_allowed(each("ann", "cora"), db => db.names.put("ann", "Ann"))
  expect not is_allowed("bo", db => db.names.put("ann", "Ann"))
}

test "only a coordinator can change the households" {
  (user, id) = (each("ann", "cora"), each("one", "three"))
  expect is_allowed(user, db => db.households.put(id, Household { name: "The Lodge" }))
    == (user == "cora")
}

test "only a coordinator can move someone, and only into a household that exists" {
  expect is_allowed("cora", db => db.homes.put("al", from_the_start_at("two")))
  expect not is_allowed("al", db => db.homes.put("al", from_the_start_at("two")))
  expect not is_allowed("ann", db => db.homes.remove("al"))
  expect not is_allowed("ann", db => db.moved_out.put("al", ()))
  expect not is_allowed("cora", db => db.homes.put("al", from_the_start_at("nowhere")))
}

// Moves Ann to No. two, with her entry and its note.
fn move_ann(edit db: State, first_night: Date = saturday) {
  db.homes.put("ann", Home { household_id: "two", first_night: :dated(first_night) })
  db.entries.put("ann's", entry_by("ann", "two"))
  db.notes.put("ann's", note_of("two"))
}

test "a move takes the entries from its first night on, and no earlier ones" {
  first_night = each(saturday, sunday)
  home = Home { household_id: "two", first_night: :dated(first_night) }
  expect is_allowed("cora", db => move_ann(edit db, first_night: first_night))
    == (first_night == saturday)
  expect is_allowed("cora", db => db.homes.put("ann", home)) == (first_night == sunday)
}

test "a move changes nothing of an entry or its note but the household" {
  slip = each("rating", "mark", "author", "words", "no note", "no entry", "another's entry")
  expect not is_allowed("cora", db => {
    move_ann(edit db)
    match slip {
      "rating" => db.entries.put("ann's", entry_by("ann", "two", :unbearable))
      "mark" => db.entries.put("ann's", Entry { ..entry_by("ann", "two"), mark: :late })
      "author" => db.entries.put("ann's", entry_by("bo", "two"))
      "words" => db.notes.put("ann's", note_of("two", "Drums"))
      "no note" => db.notes.remove("ann's")
      "no entry" => delete(edit db, "ann's")
      else => db.entries.put("ed's", entry_by("ed", "two"))
    }
  })
}

test "only a coordinator can take an entry to its author's new household" {
  user = each("di", "bo", "cora")
  expect is_allowed(user, db => db.entries.put("di's", entry_by("di", "two"))) == (user == "cora")
}

test "a household that has people isn't removed" {
  expect not is_allowed("cora", db => db.households.remove("two"))
}

test "only a coordinator can change the street's details" {
  (user, street) = (each("ann", "cora"), Street { name: "Alder Row", venue: "Club", zone: "UTC" })
  expect is_allowed(user, db => { db.street = street }) == (user == "cora")
}

test "a household that has entries isn't removed" {
  expect not is_allowed("cora", db => {
    for id in ["ann", "al", "ed", "flo"] { db.homes.remove(id) }
    db.households.remove("one")
  })
}

test "people log only in their own name, and for their own household" {
  expect is_allowed("bo", db => db.entries.put("new", entry_by("bo", "two")))
  expect not is_allowed("bo", db => db.entries.put("new", entry_by("bo", "one")))
  expect not is_allowed(each("al", "cora"), db => db.entries.put("new", entry_by("ann", "one")))
}

test "nobody writes an entry for a night before their first, or changes one from then" {
  (id, night) = (each("new", "ed's"), each(saturday, sunday))
  entry = Entry { ..entry_by("ed", "one", :unbearable), night }
  expect is_allowed("ed", db => db.entries.put(id, entry)) == (id == "new" and night == sunday)
}

test "only its author can change an entry, and only while they live there" {
  user = each("ann", "al", "bo", "cora")
  expect is_allowed(user, db => db.entries.put("ann's", entry_by("ann", "one", :unbearable)))
    == (user == "ann")
  expect not is_allowed("al", db => db.entries.put("ann's", entry_by("al", "one")))
  expect not is_allowed(
    "di",
    db => db.entries.put("di's", entry_by("di", each("one", "two"), :unbearable)),
  )
}

test "only its author can delete an entry, until it's left behind" {
  user = each("ann", "al", "bo", "di", "ed", "cora")
  expect is_allowed(user, db => delete(edit db, "ann's")) == (user == "ann")
  left_behind = each("di's", "ed's")
  expect is_allowed(user, db => delete(edit db, left_behind)) == (user is "ann" | "al" | "cora")
}

test "nobody logs for two households in one night" {
  expect not is_allowed("di", db => db.entries.put("new", entry_by("di", "two")))
}

test "an entry is only made prompt before the next night ends, or by its author's timer" {
  (user, now) = (each("ann", "al"), saturday_noon + each(48h - 1ms, 48h))
  entry = Entry { ..entry_by(user, "one"), mark: :prompt }
  expect is_allowed(user, now: now, db => db.entries.put("new", entry))
    == (user == "al" or now < saturday_noon + 48h)
  expect not is_allowed("al", db => db.entries.put("new", Entry {
    ..entry_by("al", "one"),
    mark: :prompt,
    span: Span { start: 659, end: 780 },
  }))

  expect not is_allowed("ann", db => db.entries.put("ann's", Entry {
    ..entry_by("ann", "one"),
    mark: :prompt,
  }))
}

test "long after, a prompt entry can lose minutes, but can't gain one or change its night" {
  (end, night) = (each(779, 781), each(saturday, Date { ..saturday, day: 26 }))
  entry = Entry { ..entry_by("flo", "one"), mark: :prompt, night, span: Span { start: 660, end } }
  expect is_allowed("flo", db => db.entries.put("flo's", entry))
    == (end == 779 and night == saturday)
}

test "nobody changes when an entry was first saved" {
  first_saved = LocalTime {
    date: sunday,
    time: time.TimeOfDay { hour: 9, minute: 0, second: 0, ms: 0 },
  }

  expect not is_allowed("ann", db => db.entries.put("ann's", Entry {
    ..entry_by("ann", "one"),
    first_saved,
  }))
}

test "only an entry's author can change or clear its note" {
  user = each("ann", "al", "bo", "cora")
  expect is_allowed(user, db => db.notes.put("ann's", note_of("one", "Drums"))) == (user == "ann")
  expect is_allowed(user, db => db.notes.remove("ann's")) == (user == "ann")
}

test "a note can't be given to another household, or outlive its entry" {
  expect not is_allowed("ann", db => db.notes.put("ann's", note_of("two")))
  expect not is_allowed("ann", db => db.entries.remove("ann's"))
}

test "only a coordinator can change the quiet hours" {
  (user, week) = (each("ann", "cora"), QuietWeek { nights: List.filled(7, none) })
  first_night = Date { year: 2027, month: 1, day: 1 }
  expect is_allowed(user, db => db.quiet_hours.put(first_night, week)) == (user == "cora")
}

test "nobody touches someone else's timer" {
  user = each("ann", "al", "cora")
  expect is_allowed(user, db => db.timers.put("ann", Timer { started: Moment.epoch() }))
    == (user == "ann")
}

test "only a coordinator keeps a report, and only with the next number" {
  (user, number) = (each("ann", "cora"), each(-1, 0, 3, 4))
  expect is_allowed(user, db => db.reports.put(number, report("Next")))
    == (user == "cora" and number == 3)
}

test "only a coordinator withdraws a report, and only one that has been kept" {
  (user, number) = (each("ann", "cora"), each(2, 3))
  expect is_allowed(user, db => db.withdrawn_reports.put(number, ()))
    == (user == "cora" and number == 2)
}

test "nobody edits or deletes a report, or takes back a withdrawal" {
  expect not is_allowed("cora", db => db.reports.put(2, report("Renamed")))
  expect not is_allowed("cora", db => db.reports.remove(2))
  expect not is_allowed("cora", db => db.withdrawn_reports.remove(1))
}

// No two are the same, since the store doesn't test a value again.
fn nth_span(n: Int) -> Span { Span { start: n % 700, end: 701 + n / 700 } }

test "the rules get through 40,000 rows in any table, however they're grouped" {
  set_time_limit(1m)
  (rows, groups) = (40_000, each(1, 2, 200, 40_000))
  expect is_allowed("ann", db => {
    for i in 0..rows {
      night = Date.from_day_number(i % groups)
      db.entries.insert("{i}", Entry { ..entry_by("ann", "one"), night, span: nth_span(i) })
      db.notes.insert("{i}", note_of("one"))
    }
  })

  expect is_allowed("cora", db => {
    for i in 0..groups { db.households.insert("{i}", Household { name: "No. {i}" }) }
    for i in 0..rows {
      db.names.insert("{i}", "Someone")
      db.reports.insert(i + 3, report("Meeting"))
      db.homes.insert("{i}", from_the_start_at("{i % groups}"))
      db.quiet_hours.insert(Date.from_day_number(i), QuietWeek { nights: List.filled(7, none) })
    }
  })
}
