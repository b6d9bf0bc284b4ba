// The nights that a summary is compared with, to say whether things are getting better.
import time { Date, epoch_day }
import ./tally { Evidence }

// `figures` is none if nobody has an entry for any of them. A report saves this.
pub data EarlierNights {
  first: Date,
  last: Date,
  figures: Figures?,
  unrecorded: Unrecorded? = none,
}

pub data Figures { total: Int, nights_disturbed: Int, has_other_quiet_hours: Bool }

// How many of the nights behind those figures are from before the diary began. A report that was
// kept before this was counted has none.
pub data Unrecorded { diary_began: Date, nights: Int }

// Returns the first and last of a summary's earlier nights, or none if the calendar has no room for
// them.
pub fn dates(first: Date, last: Date) -> (Date, Date)? {
  require first <= last
  claim if result is some((start, end)) { are_moved_back(start, end, first, last) }
  claim if first.year >= 2 and epoch_day(last) - epoch_day(first) < 366 { result is not none }

  weeks = (last.day_number() - first.day_number()) / 7 + 1
  (try first.plus_days(-7 * weeks), try last.plus_days(-7 * weeks))
}

// Whether `start` to `end` is `first` to `last`, moved back by the fewest whole weeks that leave no
// night in both.
pub spec fn are_moved_back(start: Date, end: Date, first: Date, last: Date) -> Bool {
  days = epoch_day(first) - epoch_day(start)
  epoch_day(last) - epoch_day(end) == days
    and days % 7 == 0
    and epoch_day(end) < epoch_day(first) <= epoch_day(end) + 7
}

// Neither period has more weekends than the other, and no night is on both sides.
pub proof fn periods_are_alike(start: Date, end: Date, first: Date, last: Date) {
  require are_moved_back(start, end, first, last)

  spec (earlier, own) = (start.through(end), first.through(last))
  claim earlier.size == own.size
  claim every i, date in earlier { date.weekday() == own[i].weekday() and not own.has(date) }
}

// Each of the `earlier` nights is paired with the one in the same place among the summary's `own`.
pub fn count(earlier: [Evidence], own: [Evidence]) -> Figures? {
  require earlier.size == own.size
  claim are_counted(result, earlier, own)

  if earlier.all(heard => heard.entries.is_empty()) { return none }
  totals = earlier.map(heard => Int(heard.total()))
  Figures {
    total: totals.sum(),
    nights_disturbed: totals.count(total => total > 0),
    has_other_quiet_hours: earlier.map(heard => heard.quiet) != own.map(heard => heard.quiet),
  }
}

// Returns none if the diary had begun by the `first` of the earlier nights.
pub fn unrecorded(first: Date, diary_began: Date) -> Unrecorded? {
  if diary_began <= first { return none }
  Unrecorded { diary_began, nights: diary_began.day_number() - first.day_number() }
}

pub spec fn are_counted(figures: Figures?, earlier: [Evidence], own: [Evidence]) -> Bool {
  earlier.size == own.size
    and (figures is none) == (every heard in earlier { heard.entries.size == 0 })
    and if figures is some(it) {
      it.total == earlier.sum(heard => heard.minutes_to_count().size)
        and it.nights_disturbed == earlier.count(heard => heard.minutes_to_count().size > 0)
        and it.has_other_quiet_hours == any i, heard in earlier { heard.quiet != own[i].quiet }
    }
}
