// The quiet hours that the venue agreed to. Each agreement applies from its first night until the
// next one's, so a new one leaves earlier totals alone.
import calls { Edit, Seen }
import time { Date, TimeOfDay }
import server/backend { Staff, User }
import ../share/night { Span }
import ./access
import ./clock
import ./state { State }

pub data Hours { from: TimeOfDay, until: TimeOfDay }

// `nights` starts with Monday's, and has none for a night that has no quiet hours.
pub data Agreement { first_night: Date, nights: List<Hours?> } where nights.size == 7

// Whether the agreement that starts on `first_night` is the latest to have started by `date`.
spec fn is_in_force(db: State, first_night: Date, date: Date) -> Bool {
  first_night <= date and every other: Date {
    if first_night < other <= date { db.quiet_hours.row(other) is none }
  }
}

// A night has the hours for its evening's weekday, from the agreement that's in force. Before the
// first agreement, it has none.
pub spec fn are_agreed(db: State, date: Date, hours: Span?) -> Bool {
  // January 1, 1970 was a Thursday.
  since_monday = (time.epoch_day(date) + 3).floor_mod(7)
  is_too_early = every first_night: Date {
    first_night > date or db.quiet_hours.row(first_night) is none
  }

  (is_too_early and hours is none) or any first_night: Date {
    db.quiet_hours.row(first_night) is some(week)
      and is_in_force(db, first_night, date)
      and hours == week.nights[since_monday]
  }
}

pub fn on_night(db: State, date: Date) -> Span? {
  claim are_agreed(db, date, result)

  // A street has few agreements, and a proof can't follow a walk that's narrowed by a date.
  first_night = try db.quiet_hours.all().keys().last_where(start => start <= date)
  week = try db.quiet_hours.get(first_night)
  prove is_in_force(db, first_night, date)
  week.nights[date.weekday() - 1]
}

// Nights in a row that are under the same agreement, or before any. `hours` has those of its first
// seven nights, or of all if there are fewer, and they repeat each week.
pub data Term { key first: Date, last: Date, hours: List<Span?> }

// Divides up a run of nights, each with its hours, at the agreements' first nights.
pub fn in_terms(nightly: [(Date, Span?)], first_nights: [Date]) -> List<Term> {
  var terms = List<Term>()
  for (date, hours) in nightly {
    if terms.is_empty() or first_nights.has(date) {
      terms.push(Term { first: date, last: date, hours: [] })
    }

    edit term = terms[terms.size - 1]
    term.last = date
    if term.hours.size < 7 { term.hours.push(hours) }
  }

  terms
}

fn find(db: State, first_night: Date) -> Agreement {
  week = db.quiet_hours.get(first_night)
    else fail calls.not_found("Those quiet hours have been removed, or given another date.")
  Agreement { first_night, nights: week.nights.map(quiet => quiet.map(hours_of)) }
}

fn hours_of(span: Span) -> Hours {
  Hours { from: night.clock_at(span.start), until: night.clock_at(span.end) }
}

// Gives the latest first.
export query list(user: User, db: State) -> List<Agreement> {
  _ = access.viewer(db, user)
  db.quiet_hours.all().reversed().keys().map(first_night => find(db, first_night))
}

export mutation add(_: Staff, edit db: State, agreement: Agreement) { insert(edit db, agreement) }

export mutation change(
  _: Staff,
  edit db: State,
  first_night: Date,
  agreement: Edit<Agreement>,
) -> Agreement {
  edited = agreement.over(find(db, first_night))
  db.quiet_hours.remove(first_night)
  insert(edit db, edited)
  find(db, edited.first_night)
}

export mutation remove(_: Staff, edit db: State, seen: Seen<Agreement>) {
  seen.check_unchanged(find(db, seen.value.first_night))
  db.quiet_hours.remove(seen.value.first_night)
}

fn insert(edit db: State, agreement: Agreement) {
  // Every total rests on each weekday's hours being saved as given, and on earlier ones staying.
  claim if succeeds {
    db.quiet_hours.row(agreement.first_night) is some(week) and every i, hours in agreement.nights {
      week.nights[i]
        == (if hours is some(it) { night.span_between(it.from, it.until) } else { none })
    }
  }

  claim every date: Date {
    if (old db).quiet_hours.row(date) is some(week) { db.quiet_hours.row(date) == week }
  }

  claim db.quiet_hours.differs_only_at((old db).quiet_hours, agreement.first_night)

  clock.check_year(agreement.first_night, "first_night")
  if db.quiet_hours.has(agreement.first_night) {
    fail calls.invalid(
      "Other quiet hours start that night. Edit those instead.",
      field: "first_night",
    )
  }

  var nights = List<Span?>()
  for i, hours in agreement.nights { nights.push(hours.map(it => checked_span(it, i))) }
  db.quiet_hours.insert(agreement.first_night, state.QuietWeek { nights })
}

fn checked_span(hours: Hours, row: Int) -> Span {
  night.span_between(hours.from, hours.until) else fail calls.invalid(
    "Quiet hours have to end after they start, and by noon.",
    field: "nights[{row}].until",
  )
}
