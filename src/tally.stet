// Turns one night's entries into its band and its total.
import ../share/night { minutes_in_night, Span }
import ../share/severity { Severity }
import ../share/stretch { Stretch }
import ./state { Entry }

// All that's known of one night. `skipped` is the hour that the clocks jumped over, if they did.
pub data Evidence { entries: List<Entry>, quiet: Span?, skipped: Span? = none }

fn is_within(span: Span?, minute: Int) -> Bool {
  claim result == (span is some(it) and it.start <= minute < it.end)

  span?.has(minute) == true
}

// Returns the ids of the households that reported a minute. It's a set, so each is there once.
pub fn Evidence.households_at(self, minute: Int) -> Set<Text> {
  claim every id: Text {
    result.has(id)
      == (any entry in @entries { entry.household_id == id and @reports(entry, minute) })
  }

  var found = Set<Text>()
  if is_within(@skipped, minute) { return found }
  for entry in @entries {
    if entry.span.has(minute) { found.add(entry.household_id) }
  }

  found
}

spec fn Evidence.reports(self, entry: Entry, minute: Int) -> Bool {
  entry.span.start <= minute < entry.span.end and not is_within(@skipped, minute)
}

spec fn Evidence.two_households_report(self, minute: Int) -> Bool {
  any a in @entries {
    any b in @entries {
      a.household_id != b.household_id and @reports(a, minute) and @reports(b, minute)
    }
  }
}

// Whether a minute goes into the total.
fn Evidence.counts(self, minute: Int) -> Bool {
  claim result == (is_within(@quiet, minute) and @two_households_report(minute))

  households = @households_at(minute)
  prove every entry in @entries {
    if @reports(entry, minute) { households.has(entry.household_id) }
  }

  is_within(@quiet, minute) and households.size >= 2
}

// Returns how many quiet-hour minutes were confirmed.
pub fn Evidence.total(self) -> Size {
  claim result == range_list(0, minutes_in_night)
    .count(minute => is_within(@quiet, minute) and @two_households_report(minute))

  // One household can't make a case against the venue alone, however much it logs.
  claim if every a in @entries {
    every b in @entries { a.household_id == b.household_id }
  } {
    result == 0
  }

  // The venue is never blamed for more minutes than it agreed to be quiet for.
  claim result <= (if @quiet is some(hours) { hours.end - hours.start } else { 0 })

  var total: Size = 0
  for minute in 0..minutes_in_night {
    invariant total
      <= (if @quiet is some(hours) { max(0, min(minute, hours.end) - hours.start) } else { 0 })

    if @counts(minute) { total += 1 }
  }

  total
}

// Returns the stretches in which anyone was disturbed, in order.
pub fn Evidence.band(self) -> List<Stretch> {
  claim every stretch in result { @agrees_with(stretch) }

  var band = List<Stretch>()
  for minute in 0..minutes_in_night {
    (households, is_quiet) = (@households_at(minute).size, is_within(@quiet, minute))
    if households == 0 { continue }

    var start = minute
    if band.last() is some(last)
        and last.span.end == minute
        and last.households == households
        and last.is_quiet == is_quiet {
      start = last.span.start
      _ = band.pop()
    }

    band.push(Stretch { span: Span { start, end: minute + 1 }, households, is_quiet })
  }

  band
}

spec fn Evidence.agrees_with(self, stretch: Stretch) -> Bool {
  every minute in stretch.span.start..stretch.span.end {
    stretch.households == @households_at(minute).size
      and stretch.is_quiet == is_within(@quiet, minute)
  }
}

pub fn Evidence.entries_during(self, span: Span) -> List<Entry> {
  @entries.filter(entry => entry.span.start < span.end and span.start < entry.span.end)
}

pub fn Evidence.worst_during(self, span: Span) -> Severity? {
  @entries_during(span).max_by(entry => Int(entry.severity))?.severity
}
