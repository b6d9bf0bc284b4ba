// Lemmas that tie a night's spans to the minutes that count.
part of summary

proof fn spans_are_counted(heard: Evidence, spans: [Span]) {
  require minutes_in(spans) == heard.minutes_to_count()
  claim are_counted_spans(spans, heard)

  prove every minute in 0..=night.minutes_in_night {
    heard.should_count(minute) == any counted in spans { counted.has(minute) }
  } by {
    minutes_in_has(spans, minute)
  }
}

proof fn minutes_in_has(spans: [Span], minute: Int) {
  claim minutes_in(spans).has(minute)
    == any counted in spans { counted.start <= minute < counted.end }

  last = spans.last() else return
  minutes_in_has(spans[..spans.size - 1], minute)
  prove if last.has(minute) { last.minutes()[minute - last.start] == minute }
}
