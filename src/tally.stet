// Turns one night's entries into its band and its total.
import time { Date }
import ../share/night { minutes_in_night, Span }
import ../share/severity { Severity }
import ../share/stretch { counted_minutes, is_in_order, Stretch }
import ./state { Entry }

// All that's known of one night. `skipped` is the hour that the clocks jumped over, if they did.
pub data Evidence { date: Date, entries: List<Entry>, quiet: Span?, skipped: Span? = none }

fn is_within(span: Span?, minute: Int) -> Bool {
  claim result == (span is some(it) and it.start <= minute < it.end)

  span?.has(minute) == true
}

// Returns the ids of the households that reported a minute. It's a set, so each is there once.
pub fn Evidence.households_at(self, minute: Int) -> Set<Text> {
  claim every id: Text {
    result.has(id)
      == (any entry in @entries { entry.household_id == id and @reports(entry, minute) })
  }

  claim (result.size >= 2) == @two_households_report(minute)

  var found = Set<Text>()
  if is_within(@skipped, minute) { return found }
  for entry in @entries {
    if entry.span.has(minute) { found.add(entry.household_id) }
  }

  prove every entry in @entries {
    if @reports(entry, minute) { found.has(entry.household_id) }
  }

  found
}

spec fn Evidence.reports(self, entry: Entry, minute: Int) -> Bool {
  entry.span.start <= minute < entry.span.end and not is_within(@skipped, minute)
}

spec fn Evidence.is_reported(self, minute: Int) -> Bool {
  any entry in @entries { @reports(entry, minute) }
}

spec fn Evidence.two_households_report(self, minute: Int) -> Bool {
  any a in @entries {
    any b in @entries {
      a.household_id != b.household_id and @reports(a, minute) and @reports(b, minute)
    }
  }
}

// The rule for the total. Every claim about a figure comes back to this.
pub spec fn Evidence.should_count(self, minute: Int) -> Bool {
  is_within(@quiet, minute) and @two_households_report(minute)
}

pub spec fn Evidence.minutes_to_count(self) -> [Int] {
  range_list(0, minutes_in_night).filter(minute => @should_count(minute))
}

// Whether a minute goes into the total.
fn Evidence.counts(self, minute: Int) -> Bool {
  claim result == @should_count(minute)

  is_within(@quiet, minute) and @households_at(minute).size >= 2
}

// Returns how many quiet-hour minutes were confirmed.
pub fn Evidence.total(self) -> Size {
  claim result == @minutes_to_count().size

  // One household can't make a case against the venue alone, however much it logs.
  claim if every a in @entries {
    every b in @entries { a.household_id == b.household_id }
  } {
    result == 0
  }

  // The venue is never blamed for more minutes than it agreed to be quiet for.
  claim result <= (if @quiet is some(hours) { hours.end - hours.start } else { 0 })

  var total: Size = 0
  for minute in 0..minutes_in_night {
    invariant total
      <= (if @quiet is some(hours) { max(0, min(minute, hours.end) - hours.start) } else { 0 })

    if @counts(minute) { total += 1 }
  }

  total
}

// The rule for prompt minutes. They're in the total, and two households reported them at the time.
pub spec fn Evidence.should_be_prompt(self, minute: Int) -> Bool {
  @should_count(minute) and any a in @entries {
    any b in @entries {
      a.household_id != b.household_id
        and a.mark is :prompt
        and b.mark is :prompt
        and @reports(a, minute)
        and @reports(b, minute)
    }
  }
}

pub spec fn Evidence.prompt_minutes(self) -> [Int] {
  range_list(0, minutes_in_night).filter(minute => @should_be_prompt(minute))
}

// They're just the minutes that would be totalled if only the prompt entries existed.
pub proof fn prompt_minutes_are_a_total(heard: Evidence, fewer: Evidence, minute: Int) {
  require fewer.quiet == heard.quiet and fewer.skipped == heard.skipped
  require fewer.entries == heard.entries.filter(entry => entry.mark is :prompt)
  claim heard.should_be_prompt(minute) == fewer.should_count(minute)
}

fn Evidence.is_prompt(self, minute: Int) -> Bool {
  claim result == @should_be_prompt(minute)

  if not is_within(@quiet, minute) or is_within(@skipped, minute) { return false }
  first = @entries.first_where(entry => vouches_for(entry, minute)) else return false
  @entries.any(entry => vouches_for(entry, minute) and entry.household_id != first.household_id)
}

fn vouches_for(entry: Entry, minute: Int) -> Bool {
  entry.mark is :prompt and entry.span.has(minute)
}

pub fn Evidence.prompt_total(self) -> Size {
  claim result == @prompt_minutes().size and result <= @minutes_to_count().size

  @prompt_during(Span { start: 0, end: minutes_in_night })
}

// Returns how many of these minutes are prompt.
pub fn Evidence.prompt_during(self, span: Span) -> Size {
  claim result == span.minutes().filter(minute => @should_be_prompt(minute)).size
  claim result <= span.minutes().filter(minute => @should_count(minute)).size

  var prompt: Size = 0
  for minute in span.start..span.end {
    if @is_prompt(minute) { prompt += 1 }
  }

  prompt
}

// Minutes that count toward the total, with no break between them. The clocks going forward isn't a
// break, so `minutes` can be less than the span's length.
pub data Run { date: Date, span: Span, minutes: Size }

// Returns the earliest, if several are as long.
pub fn Evidence.longest_run(self) -> Run? {
  claim if result is some(run) { @has_run(run) }
  claim @has_none_longer(result?.minutes else 0)

  var longest: Run? = none, start = 0, minutes = 0
  for minute in 0..minutes_in_night {
    invariant 0 <= minutes <= (longest?.minutes else 0)
    invariant if minutes > 0 {
      0 <= start < minute
        and @should_count(start)
        and @has_no_break(start, minute)
        and minutes == @elapsed(start, minute)
    }

    invariant every from in 0..=minute {
      if @has_no_break(from, minute) { @elapsed(from, minute) <= minutes }
    }

    invariant every span: Span {
      if span.end <= minute and @has_no_break(span.start, span.end) {
        @elapsed(span.start, span.end) <= (longest?.minutes else 0)
      }
    }

    if @counts(minute) {
      if minutes == 0 { start = minute }
      minutes += 1
      if minutes > (longest?.minutes else 0) {
        longest = Run { date: @date, span: Span { start, end: minute + 1 }, minutes }
      }
    } else if not is_within(@skipped, minute) {
      minutes = 0
    }
  }

  longest
}

pub spec fn Evidence.has_run(self, run: Run) -> Bool {
  Span { start, end } = run.span
  run.date == @date
    and @should_count(start)
    and @should_count(end - 1)
    and @has_no_break(start, end)
    and run.minutes == @elapsed(start, end)
}

pub spec fn Evidence.has_none_longer(self, minutes: Int) -> Bool {
  every span: Span {
    if @has_no_break(span.start, span.end) { @elapsed(span.start, span.end) <= minutes }
  }
}

// Whether every minute that really passed from `start` to `end` counts.
spec fn Evidence.has_no_break(self, start: Int, end: Int) -> Bool {
  every minute in start..end { @should_count(minute) or is_within(@skipped, minute) }
}

// How long it really was from `start` to `end`, which is less if the clocks went forward.
spec fn Evidence.elapsed(self, start: Int, end: Int) -> Int {
  jumped = if @skipped is some(gap) { max(0, min(end, gap.end) - max(start, gap.start)) } else { 0 }
  end - start - jumped
}

// Returns the stretches in which anyone was disturbed, in order.
pub fn Evidence.band(self) -> List<Stretch> {
  claim every stretch in result { @agrees_with(stretch) and stretch.households > 0 }

  // They don't overlap, and two only touch where something changes.
  claim is_in_order(result)
  claim every i in 1..result.size { not could_be_joined(result[i - 1], result[i]) }

  // Nobody's report is left out of the picture.
  claim every minute in 0..minutes_in_night {
    if @is_reported(minute) { covers(result, minute) }
  }

  // The page and the summary ask a stretch whether it counts, and get just the total's minutes.
  claim counted_minutes(result) == @minutes_to_count()

  var band = List<Stretch>()
  for minute in 0..minutes_in_night {
    invariant every done in 0..minute {
      if @is_reported(done) { covers(band, done) }
    }

    invariant counted_minutes(band) == range_list(0, minute).filter(it => @should_count(it))

    (households, is_quiet) = (@households_at(minute).size, is_within(@quiet, minute))
    if households == 0 { continue }
    extend(edit band, Stretch {
      span: Span { start: minute, end: minute + 1 },
      households,
      is_quiet,
    })
  }

  band
}

// Adds a stretch to the end of a band, as part of the last one if nothing changes between them.
fn extend(edit band: List<Stretch>, take next: Stretch) {
  claim counted_minutes(band) == counted_minutes(old band) + counted_minutes([old next])
  claim every minute in 0..minutes_in_night {
    if covers(old band, minute) or (old next).span.has(minute) { covers(band, minute) }
  }

  if band.last() is some(last)
      and last.span.end == next.span.start
      and last.households == next.households
      and last.is_quiet == next.is_quiet {
    proof range_list_join(last.span.start, next.span.start, next.span.end)
    next.span = Span { start: last.span.start, end: next.span.end }
    _ = band.pop()
  }

  band.push(next)
}

spec fn covers(band: [Stretch], minute: Int) -> Bool {
  any stretch in band { stretch.span.start <= minute < stretch.span.end }
}

spec fn could_be_joined(a: Stretch, b: Stretch) -> Bool {
  a.span.end == b.span.start and a.households == b.households and a.is_quiet == b.is_quiet
}

spec fn Evidence.agrees_with(self, stretch: Stretch) -> Bool {
  every minute in stretch.span.start..stretch.span.end {
    stretch.households == @households_at(minute).size
      and stretch.is_quiet == is_within(@quiet, minute)
  }
}

fn Evidence.entries_during(self, span: Span) -> List<Entry> {
  @entries.filter(entry => entry.span.overlaps(span))
}

pub fn Evidence.worst_during(self, span: Span) -> Severity? {
  claim (result is none) == every entry in @entries { not overlaps(entry, span.start, span.end) }
  claim if result is some(worst) { @is_worst_between(span.start, span.end, Int(worst)) }

  @entries_during(span).max_by(entry => Int(entry.severity))?.severity
}

// Whether someone gave this rating to one of those minutes, and nobody gave a worse one.
pub spec fn Evidence.is_worst_between(self, start: Int, end: Int, rating: Int) -> Bool {
  (any entry in @entries {
    overlaps(entry, start, end) and Int(entry.severity) == rating
  })
    and every entry in @entries {
      if overlaps(entry, start, end) { Int(entry.severity) <= rating }
    }
}

spec fn overlaps(entry: Entry, start: Int, end: Int) -> Bool {
  max(entry.span.start, start) < min(entry.span.end, end)
}
