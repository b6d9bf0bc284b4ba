// Lemmas that tie a night's spans to the minutes that count.
part of summary

proof fn spans_are_counted(heard: Evidence, spans: [Span]) {
  require minutes_in(spans) == heard.minutes_to_count()
  claim are_counted_spans(spans, heard)

  prove every minute in 0..=night.minutes_in_night {
    heard.should_count(minute) == any counted in spans { counted.has(minute) }
  } by {
    minutes_in_has(spans, minute)
    prove heard.minutes_to_count().has(minute) == heard.should_count(minute)
  }
}

proof fn minutes_in_has(spans: [Span], minute: Int) {
  claim minutes_in(spans).has(minute)
    == any counted in spans { counted.start <= minute < counted.end }

  last = spans.last() else return
  minutes_in_has(spans[..spans.size - 1], minute)
  prove if last.has(minute) { last.minutes()[minute - last.start] == minute }
}

proof fn overlap_counts(heard: Evidence, spans: [Span], span: Span) {
  require are_counted_spans(spans, heard)
  claim any_counts(heard, span) == any counted in spans { counted.overlaps(span) }

  prove every counted in spans {
    if counted.overlaps(span) { heard.should_count(max(counted.start, span.start)) }
  }
}
