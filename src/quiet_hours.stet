// The quiet hours that the venue agreed to. Each agreement applies from its first night until the
// next one's, so a new one leaves earlier totals alone.
import calls { Edit, Seen }
import time { Date, TimeOfDay }
import server/backend { Staff, User }
import ../share/night { Span }
import ./access
import ./clock
import ./state { State }

pub data Hours { from: TimeOfDay, until: TimeOfDay }

// `nights` starts with Monday's, and has none for a night that has no quiet hours.
pub data Agreement { first_night: Date, nights: List<Hours?> } where nights.size == 7

pub fn on_night(db: State, date: Date) -> Span? {
  latest = db.quiet_hours.all().through(date).reversed().limit(1).values()
  week = try latest.first()
  week.nights[date.weekday() - 1]
}

fn find(db: State, first_night: Date) -> Agreement {
  week = db.quiet_hours.get(first_night)
    else fail calls.not_found("Those quiet hours have been removed, or given another date.")
  Agreement { first_night, nights: week.nights.map(quiet => quiet.map(hours_of)) }
}

fn hours_of(span: Span) -> Hours {
  Hours { from: night.clock_at(span.start), until: night.clock_at(span.end) }
}

// Gives the latest first.
export query list(user: User, db: State) -> List<Agreement> {
  _ = access.viewer(db, user)
  db.quiet_hours.all().reversed().keys().map(first_night => find(db, first_night))
}

export mutation add(_: Staff, edit db: State, agreement: Agreement) { insert(edit db, agreement) }

export mutation change(
  _: Staff,
  edit db: State,
  first_night: Date,
  agreement: Edit<Agreement>,
) -> Agreement {
  edited = agreement.over(find(db, first_night))
  db.quiet_hours.remove(first_night)
  insert(edit db, edited)
  find(db, edited.first_night)
}

export mutation remove(_: Staff, edit db: State, seen: Seen<Agreement>) {
  seen.check_unchanged(find(db, seen.value.first_night))
  db.quiet_hours.remove(seen.value.first_night)
}

fn insert(edit db: State, agreement: Agreement) {
  clock.check_year(agreement.first_night, "first_night")
  if db.quiet_hours.has(agreement.first_night) {
    fail calls.invalid(
      "Other quiet hours start that night. Edit those instead.",
      field: "first_night",
    )
  }

  var nights = List<Span?>()
  for i, hours in agreement.nights { nights.push(hours.map(it => checked_span(it, i))) }
  db.quiet_hours.insert(agreement.first_night, state.QuietWeek { nights })
}

fn checked_span(hours: Hours, row: Int) -> Span {
  night.span_between(hours.from, hours.until) else fail calls.invalid(
    "Quiet hours have to end after they start, and by noon.",
    field: "nights[{row}].until",
  )
}
