// What the street brings to a meeting. It names no household or person, and quotes no note.
import time { Date, epoch_day }
import server/backend { Now, User }
import ../share/night { Span }
import ../share/severity { Severity }
import ../share/stretch { counted_minutes }
import ./access { Viewer }
import ./clock
import ./nights { Night }
import ./state { State }
import ./tally { Evidence }

// Minutes that count toward the total, with no break between them.
pub data Run { date: Date, span: Span }

// Each of the `by_` lists divides up the total.
pub data Summary {
  first: Date,
  last: Date,
  total: Int = 0,
  nights: List<Night> = [],  // those that have a total, earliest first
  nights_with_quiet_hours: Int = 0,
  households: Int = 0,  // those that reported a minute of the total
  longest: Run? = none,
  by_weekday: List<Int> = List.filled(7, 0),  // from Monday
  by_hour: List<Int> = List.filled(24, 0),    // from noon
  by_worst_rating: List<Int> = List.filled(Severity.all.size, 0),
}

// This keeps one request from tallying centuries.
const max_nights = 366

// Covers the last four weeks by default. Dates that can't be used are moved to the nearest that
// can.
export query between(user: User, now: Now, db: State, first: Date?, last: Date?) -> Summary {
  claim if succeeds {
    result.adds_up(evidence_between(db, access.viewer(db, user), result.first, result.last))
  }

  // The dates are as asked, unless they're after tonight, backward or over a year apart.
  spec latest = clock.night_at(clock.zone_of(db), now)
  claim if succeeds {
    result.last <= latest and 0 <= epoch_day(result.last) - epoch_day(result.first) < 366
  }

  claim if succeeds and last is some(asked) and asked <= latest { result.last == asked }
  claim if succeeds
      and first is some(asked)
      and 0 <= epoch_day(result.last) - epoch_day(asked) < 366 {
    result.first == asked
  }

  viewer = access.viewer(db, user)
  tonight = clock.night_at(clock.zone_of(db), now)
  end = min(last else tonight, tonight)
  asked_start = first else night.shift(end, 1 - nights.nights_in_page)
  start = max(min(asked_start, end), night.shift(end, 1 - max_nights))

  summarize(start, end, evidence_between(db, viewer, start, end))
}

fn evidence_between(db: State, viewer: Viewer, first: Date, last: Date) -> List<Evidence> {
  // Each night is there once, with what's saved about it.
  claim result.size == max(0, epoch_day(last) - epoch_day(first) + 1)
  claim every i, heard in result {
    epoch_day(heard.date) == epoch_day(first) + i
      and heard == nights.evidence(db, viewer, heard.date)
  }

  first.through(last).map(date => nights.evidence(db, viewer, date))
}

fn summarize(first: Date, last: Date, period: [Evidence]) -> Summary {
  claim result.first == first and result.last == last and result.adds_up(period)

  var summary = Summary { first, last }, households = Set<Text>()
  for done, heard in period {
    invariant summary.first == first and summary.last == last and summary.adds_up(period[..done])

    drawn = Night(heard)
    for span in counted_runs(drawn) {
      summary.add_run(Run { date: heard.date, span }, heard)
      for entry in heard.entries_during(span) { households.add(entry.household_id) }
    }

    summary.add_night(drawn)
  }

  Summary { ..summary, households: households.size }
}

// The headline, and the nights that are listed under it.
spec fn Summary.adds_up(self, period: [Evidence]) -> Bool {
  @total == period.sum(heard => heard.minutes_to_count().size)
    and @nights_with_quiet_hours == period.count(heard => heard.quiet is not none)
    and @nights.map(drawn => drawn.date)
      == period.filter(heard => heard.minutes_to_count().size > 0).map(heard => heard.date)
    and @nights.sum(drawn => drawn.total) == @total
    and @nights.sum(drawn => counted_minutes(drawn.band).size) == @total
}

// Joins the stretches that count wherever they touch.
fn counted_runs(drawn: Night) -> List<Span> {
  var runs = List<Span>()
  for stretch in drawn.band.filter(it => it.counts()) {
    var start = stretch.span.start
    if runs.last() is some(last) and last.end == start {
      start = last.start
      _ = runs.pop()
    }

    runs.push(Span { start, end: stretch.span.end })
  }

  runs
}

fn Summary.add_night(edit self, take drawn: Night) {
  @total += drawn.total
  if drawn.quiet is not none { @nights_with_quiet_hours += 1 }
  if drawn.total > 0 { @nights.push(drawn) }
}

fn Summary.add_run(edit self, run: Run, heard: Evidence) {
  if run.span.length() > (@longest?.span.length() else 0) { @longest = run }

  @by_weekday[run.date.weekday() - 1] += run.span.length()
  for minute in run.span.start..run.span.end {
    worst = heard.worst_during(Span { start: minute, end: minute + 1 })
      else panic("a minute that counts was reported")
    @by_worst_rating[Int(worst)] += 1
    @by_hour[minute / 60] += 1
  }
}
