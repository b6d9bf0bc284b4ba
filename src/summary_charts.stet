// A summary's three charts, which divide its total by weekday, by hour and by worst rating.
part of summary

fn Summary.add_to_charts(edit self, heard: Evidence, spans: [Span]) {
  claim @has_charted(old self, heard, minutes_in(spans))

  for done, span in spans {
    invariant @has_charted(old self, heard, minutes_in(spans[..done]))

    @add_span(heard, span)
  }
}

fn Summary.add_span(edit self, heard: Evidence, span: Span) {
  claim @has_charted(old self, heard, span.minutes())

  day = heard.date.weekday() - 1
  for minute in span.start..span.end {
    invariant @has_charted(old self, heard, range_list(span.start, minute))

    worst = heard.worst_during(Span { start: minute, end: minute + 1 })
      else panic("a minute that counts was reported")
    @by_weekday[day] += 1
    @by_worst_rating[Int(worst)] += 1
    @by_hour[minute / 60] += 1
  }
}

// ## What the claims say of them

// Each minute of the total is in the bar for its weekday, its hour and its worst rating.
spec fn Summary.divides_up(self, period: [Evidence]) -> Bool {
  @by_weekday.size == 7
    and @by_hour.size == 24
    and @by_worst_rating.size == Severity.all.size
    and (every day, bar in @by_weekday {
      bar == period.sum(heard => on_weekday(heard, heard.minutes_to_count(), day))
    })
    and (every hour, bar in @by_hour {
      bar == period.sum(heard => in_hour(heard.minutes_to_count(), hour))
    })
    and (every rating, bar in @by_worst_rating {
      bar == period.sum(heard => with_rating(heard, heard.minutes_to_count(), rating))
    })
}

spec fn on_weekday(heard: Evidence, minutes: [Int], since_monday: Int) -> Int {
  if heard.date.weekday() == since_monday + 1 { minutes.size } else { 0 }
}

spec fn in_hour(minutes: [Int], since_noon: Int) -> Int {
  minutes.count(minute => since_noon * 60 <= minute < since_noon * 60 + 60)
}

spec fn with_rating(heard: Evidence, minutes: [Int], rating: Int) -> Int {
  minutes.count(minute => heard.is_worst_between(minute, minute + 1, rating))
}

// Whether all that's changed since `before` is that these minutes were added to each chart.
spec fn Summary.has_charted(self, before: Summary, heard: Evidence, minutes: [Int]) -> Bool {
  identical(self, Summary {
    ..before,
    by_weekday: @by_weekday,
    by_hour: @by_hour,
    by_worst_rating: @by_worst_rating,
  })
    and has_grown(
      @by_weekday,
      before.by_weekday,
      minutes.size,
      day => on_weekday(heard, minutes, day),
    )
    and has_grown(@by_hour, before.by_hour, minutes.size, hour => in_hour(minutes, hour))
    and has_grown(
      @by_worst_rating,
      before.by_worst_rating,
      minutes.size,
      rating => with_rating(heard, minutes, rating),
    )
}

spec fn has_grown(bars: [Int], before: [Int], in_all: Int, added_to: fn(Int) -> Int) -> Bool {
  bars.size == before.size
    and bars.sum() == before.sum() + in_all
    and every i, bar in bars { bar == before[i] + added_to(i) }
}
