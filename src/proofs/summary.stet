// Lemmas that tie a night's runs to the minutes that count.
part of summary

proof fn runs_are_whole(heard: Evidence, runs: [Span]) {
  require minutes_in(runs) == heard.minutes_to_count(), are_apart(runs)
  claim are_runs_of(runs, heard)

  prove every minute in 0..=night.minutes_in_night {
    heard.should_count(minute) == any run in runs { run.has(minute) }
  } by {
    minutes_in_has(runs, minute)
    prove heard.minutes_to_count().has(minute) == heard.should_count(minute)
  }
}

proof fn minutes_in_has(runs: [Span], minute: Int) {
  claim minutes_in(runs).has(minute) == any run in runs { run.start <= minute < run.end }

  last = runs.last() else return
  minutes_in_has(runs[..runs.size - 1], minute)
  prove if last.has(minute) { last.minutes()[minute - last.start] == minute }
}

proof fn overlap_counts(heard: Evidence, runs: [Span], span: Span) {
  require are_runs_of(runs, heard)
  claim any_counts(heard, span) == any run in runs { run.overlaps(span) }

  prove every run in runs {
    if run.overlaps(span) { heard.should_count(max(run.start, span.start)) }
  }
}
