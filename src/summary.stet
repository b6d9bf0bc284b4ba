// What the street brings to a meeting. It names no household or person, and quotes no note.
part summary_charts, proofs/summary

import json { Json }
import time { Date, epoch_day }
import server/backend { Now, User }
import ../share/night { Span }
import ../share/severity { Severity }
import ../share/stretch { counted_minutes, Stretch }
import ./access { Viewer }
import ./clock
import ./earlier_nights { EarlierNights }
import ./nights { evidence_between, Night }
import ./quiet_hours { Term }
import ./revision
import ./state { State }
import ./summary_dates
import ./tally { Evidence, Run }

// Each of the `by_` lists divides up the total. A report saves this, with all that's in it.
pub data Summary {
  first: Date,
  last: Date,
  street: Text? = none,
  venue: Text? = none,
  quiet_hours: List<Term> = [],
  total: Int = 0,
  prompt: Int = 0,  // those of the total that were logged at the time
  has_unmarked_entries: Bool = false,
  nights: List<Night> = [],  // those that have a total, earliest first
  nights_with_quiet_hours: Int = 0,
  households: Int = 0,  // those that reported a minute of the total
  longest: Run? = none,
  by_weekday: List<Int> = List.filled(7, 0),  // from Monday
  by_hour: List<Int> = List.filled(24, 0),    // from noon
  by_worst_rating: List<Int> = List.filled(Severity.all.size, 0),

  // This is none in a report from before there were comparisons, and at the calendar's start.
  earlier: EarlierNights? = none,

  revision: Text = "",  // a hash of all the rest
}

Summary is Json

// Covers the last four weeks by default.
export query between(user: User, now: Now, db: State, first: Date?, last: Date?) -> Summary {
  claim succeeds == access.may_see_street(db, user)
  claim if succeeds {
    period = evidence_between(db, access.viewer(db, user), result.first, result.last)
    result.adds_up(period)
      and are_drawn_from(result.nights, period)
      and result.divides_up(period)
      and is_longest(result.longest, period)
      and result.counts_households(period)
      and result.says_if_unmarked(period)
  }

  claim if succeeds and result.earlier is some(earlier) {
    reader = access.viewer(db, user)
    earlier_nights.are_moved_back(earlier.first, earlier.last, result.first, result.last)
      and earlier_nights.are_counted(
        earlier.figures,
        evidence_between(db, reader, earlier.first, earlier.last),
        evidence_between(db, reader, result.first, result.last),
      )
  }

  claim if succeeds and result.earlier is some(earlier) {
    earlier_nights.owns_up_to_unrecorded(db, earlier)
  }

  claim if succeeds and result.first.year >= 2 { result.earlier is not none }

  // The dates are as asked, unless they're after tonight, backward or over a year apart.
  spec latest = clock.tonight(db, now)
  claim if succeeds {
    result.last <= latest and 0 <= epoch_day(result.last) - epoch_day(result.first) < 366
  }

  claim if succeeds and last is some(asked) and asked <= latest { result.last == asked }
  claim if succeeds
      and first is some(asked)
      and 0 <= epoch_day(result.last) - epoch_day(asked) < 366 {
    result.first == asked
  }

  for_dates(db, access.viewer(db, user), now, first, last)
}

pub fn for_dates(db: State, viewer: Viewer, now: Moment, first: Date?, last: Date?) -> Summary {
  (start, end) = summary_dates.choose(first, last, clock.tonight(db, now))
  period = evidence_between(db, viewer, start, end)
  earlier = earlier_nights.of(db, viewer, start, end, period)
  complete(summarize(start, end, period), earlier, db.street, period, db.quiet_hours.all().keys())
}

// Adds all that a summary shows besides its own figures, and then its revision.
fn complete(
  take summary: Summary,
  earlier: EarlierNights?,
  street: state.Street?,
  period: [Evidence],
  first_nights: [Date],
) -> Summary {
  claim identical(result, Summary {
    ..old summary,
    earlier,
    street: street?.name,
    venue: street?.venue,
    quiet_hours: result.quiet_hours,
    revision: result.revision,
  })

  summary.earlier = earlier
  summary.street = street?.name
  summary.venue = street?.venue
  summary.quiet_hours = quiet_hours.in_terms(period.map(it => (it.date, it.quiet)), first_nights)
  summary.revision = revision.of(summary)
  summary
}

fn summarize(first: Date, last: Date, period: [Evidence]) -> Summary {
  claim result.first == first and result.last == last and result.adds_up(period)
  claim are_drawn_from(result.nights, period)
  claim result.divides_up(period)
  claim is_longest(result.longest, period)
  claim result.counts_households(period)
  claim result.says_if_unmarked(period)

  // No chart shows more or fewer minutes than the headline.
  claim result.by_weekday.sum() == result.total
    and result.by_hour.sum() == result.total
    and result.by_worst_rating.sum() == result.total

  var summary = Summary { first, last }, households = Set<Text>()
  for done, heard in period {
    invariant summary.first == first and summary.last == last and summary.adds_up(period[..done])
    invariant are_drawn_from(summary.nights, period)
    invariant summary.divides_up(period[..done])
    invariant is_longest(summary.longest, period[..done])
    invariant are_confirming(households, period[..done])
    invariant summary.by_weekday.sum() == summary.total
      and summary.by_hour.sum() == summary.total
      and summary.by_worst_rating.sum() == summary.total

    drawn = Night(heard)
    spans = counted_spans(drawn.band)
    summary.add_to_charts(heard, spans)
    proof spans_are_counted(heard, spans)
    update_longest(edit summary.longest, heard)
    add_households(edit households, heard, spans)
    summary.add_night(drawn)
  }

  has_unmarked_entries = period.any(heard => heard.entries.any(entry => entry.mark is :unmarked))
  Summary { ..summary, households: households.size, has_unmarked_entries }
}

fn counted_spans(band: [Stretch]) -> List<Span> {
  claim minutes_in(result) == counted_minutes(band)

  band.filter(stretch => stretch.counts()).map(stretch => stretch.span)
}

fn Summary.add_night(edit self, take drawn: Night) {
  @total += drawn.total
  @prompt += drawn.prompt
  if drawn.quiet is not none { @nights_with_quiet_hours += 1 }
  if drawn.total > 0 { @nights.push(drawn) }
}

fn update_longest(edit longest: Run?, heard: Evidence) {
  claim longest == old longest or (longest is some(run) and heard.has_run(run))
  claim (longest?.minutes else 0) >= ((old longest)?.minutes else 0)
  claim heard.has_none_longer(longest?.minutes else 0)

  found = heard.longest_run()
  if (found?.minutes else 0) > (longest?.minutes else 0) { longest = found }
}

fn add_households(edit ids: Set<Text>, heard: Evidence, spans: [Span]) {
  proved require are_counted_spans(spans, heard)
  claim every id: Text { ids.has(id) == ((old ids).has(id) or confirms(id, heard)) }

  for entry in heard.entries {
    if spans.any(span => span.overlaps(entry.span)) { ids.add(entry.household_id) }
  }
}

// ## What the claims say of it

// The headline, and the nights that are listed under it.
pub spec fn Summary.adds_up(self, period: [Evidence]) -> Bool {
  @total == period.sum(heard => heard.minutes_to_count().size)
    and @prompt == period.sum(heard => heard.prompt_minutes().size)
    and @prompt <= @total
    and @nights_with_quiet_hours == period.count(heard => heard.quiet is not none)
    and @nights.map(drawn => drawn.date)
      == period.filter(heard => heard.minutes_to_count().size > 0).map(heard => heard.date)
    and @nights.sum(drawn => drawn.total) == @total
    and @nights.sum(drawn => drawn.prompt) == @prompt
    and @nights.sum(drawn => counted_minutes(drawn.band).size) == @total
}

// It says so if any entry is from before there were marks, and not otherwise.
spec fn Summary.says_if_unmarked(self, period: [Evidence]) -> Bool {
  @has_unmarked_entries == any heard in period {
    any entry in heard.entries { entry.mark is :unmarked }
  }
}

// Each has its own night's band and total, and not another's.
spec fn are_drawn_from(listed: [Night], period: [Evidence]) -> Bool {
  every drawn in listed {
    any heard in period { drawn == Night(heard) }
  }
}

// It's a run in one of the nights, and none of them has a longer one.
spec fn is_longest(longest: Run?, period: [Evidence]) -> Bool {
  (if longest is some(run) {
    any heard in period { heard.has_run(run) }
  }) and every heard in period { heard.has_none_longer(longest?.minutes else 0) }
}

spec fn all_count(heard: Evidence, span: Span) -> Bool {
  every minute in span.start..span.end { heard.should_count(minute) }
}

// A household is counted once if it reported any minute of the total, and otherwise not at all.
spec fn Summary.counts_households(self, period: [Evidence]) -> Bool {
  any ids: Set<Text> { ids.size == @households and are_confirming(ids, period) }
}

spec fn are_confirming(ids: Set<Text>, period: [Evidence]) -> Bool {
  every id: Text {
    ids.has(id) == any heard in period { confirms(id, heard) }
  }
}

spec fn confirms(household_id: Str, heard: Evidence) -> Bool {
  any entry in heard.entries {
    entry.household_id == household_id and any_counts(heard, entry.span)
  }
}

spec fn any_counts(heard: Evidence, span: Span) -> Bool {
  any minute in span.start..span.end { heard.should_count(minute) }
}

// They have just the minutes that count.
spec fn are_counted_spans(spans: [Span], heard: Evidence) -> Bool {
  (every span in spans { all_count(heard, span) }) and every minute in 0..night.minutes_in_night {
    if heard.should_count(minute) {
      any span in spans { span.has(minute) }
    }
  }
}

spec fn minutes_in(spans: [Span]) -> [Int] { spans.flat_map(span => span.minutes()) }
