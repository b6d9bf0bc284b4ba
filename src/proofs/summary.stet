// Lemmas that tie a night's spans to the minutes that count, and a comparison to a summary.
part of summary

proof fn spans_are_counted(heard: Evidence, spans: [Span]) {
  require minutes_in(spans) == heard.minutes_to_count()
  claim are_counted_spans(spans, heard)

  prove every minute in 0..=night.minutes_in_night {
    heard.should_count(minute) == any counted in spans { counted.has(minute) }
  } by {
    minutes_in_has(spans, minute)
  }
}

proof fn minutes_in_has(spans: [Span], minute: Int) {
  claim minutes_in(spans).has(minute)
    == any counted in spans { counted.start <= minute < counted.end }

  last = spans.last() else return
  minutes_in_has(spans[..spans.size - 1], minute)
  prove if last.has(minute) { last.minutes()[minute - last.start] == minute }
}

proof fn counts_agree(
  asked: Summary,
  figures: earlier_nights.Figures?,
  period: [Evidence],
  own: [Evidence],
) {
  require asked.adds_up(period) and earlier_nights.are_counted(figures, period, own)
  claim asked.has_figures(figures)

  prove every heard in period {
    if heard.entries.size == 0 { heard.minutes_to_count().size == 0 }
  }
}
