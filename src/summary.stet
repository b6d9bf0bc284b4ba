// What the street brings to a meeting. It names no household or person, and quotes no note.
import time { Date }
import server/backend { Now, User }
import ../share/night { Span }
import ../share/severity { Severity }
import ./access
import ./clock
import ./nights { Night }
import ./state { State }
import ./tally { Evidence }

// Minutes that count toward the total, with no break between them.
pub data Run { date: Date, span: Span }

// Each of the `by_` lists divides up the total.
pub data Summary {
  first: Date,
  last: Date,
  total: Int = 0,
  nights: List<Night> = [],  // those that have a total, earliest first
  nights_with_quiet_hours: Int = 0,
  households: Int = 0,  // those that reported a minute of the total
  longest: Run? = none,
  by_weekday: List<Int> = List.filled(7, 0),  // from Monday
  by_hour: List<Int> = List.filled(24, 0),    // from noon
  by_worst_rating: List<Int> = List.filled(Severity.all.size, 0),
}

// This keeps one request from tallying centuries.
const max_nights = 366

// Covers the last four weeks by default. Dates that can't be used are moved to the nearest that
// can.
export query between(user: User, now: Now, db: State, first: Date?, last: Date?) -> Summary {
  viewer = access.viewer(db, user)
  tonight = clock.night_at(clock.zone_of(db), now)
  end = min(last else tonight, tonight)
  asked_start = first else night.shift(end, 1 - nights.nights_in_page)
  start = max(min(asked_start, end), night.shift(end, 1 - max_nights))

  var summary = Summary { first: start, last: end }, households = Set<Text>()
  for date in start.through(end) {
    heard = nights.evidence(db, viewer, date)
    drawn = Night(heard)
    for span in counted_runs(drawn) {
      summary.add_run(Run { date, span }, heard)
      for entry in heard.entries_during(span) { households.add(entry.household_id) }
    }

    summary.add_night(drawn)
  }

  Summary { ..summary, households: households.size }
}

// Joins the stretches that count wherever they touch.
fn counted_runs(drawn: Night) -> List<Span> {
  var runs = List<Span>()
  for stretch in drawn.band.filter(it => it.counts()) {
    var start = stretch.span.start
    if runs.last() is some(last) and last.end == start {
      start = last.start
      _ = runs.pop()
    }

    runs.push(Span { start, end: stretch.span.end })
  }

  runs
}

fn Summary.add_night(edit self, take drawn: Night) {
  @total += drawn.total
  if drawn.quiet is not none { @nights_with_quiet_hours += 1 }
  if drawn.total > 0 { @nights.push(drawn) }
}

fn Summary.add_run(edit self, run: Run, heard: Evidence) {
  if run.span.length() > (@longest?.span.length() else 0) { @longest = run }

  @by_weekday[run.date.weekday() - 1] += run.span.length()
  for minute in run.span.start..run.span.end {
    worst = heard.worst_during(Span { start: minute, end: minute + 1 })
      else panic("a minute that counts was reported")
    @by_worst_rating[Int(worst)] += 1
    @by_hour[minute / 60] += 1
  }
}
