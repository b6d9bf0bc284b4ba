// The nights that a summary is compared with, to say whether things are getting better.
import time { Date, epoch_day }
import ./access { Viewer }
import ./nights { evidence_between }
import ./state { State }
import ./summary { Summary }
import ./tally { Evidence }

// `figures` is none if nobody has an entry for any of them. A report saves this.
pub data EarlierNights {
  first: Date,
  last: Date,
  figures: Figures?,
  unrecorded: Unrecorded? = none,
}

pub data Figures { total: Int, nights_disturbed: Int, has_other_quiet_hours: Bool }

// How many of the nights behind those figures are from before the diary began. A report that was
// kept before this was counted has none.
pub data Unrecorded { diary_began: Date, nights: Int }

// Returns the comparison for a summary from `first` to `last`, whose nights are `own`.
pub fn of(db: State, viewer: Viewer, first: Date, last: Date, own: [Evidence]) -> EarlierNights? {
  (start, end) = try dates(first, last)
  compare(db, viewer, start, end, own)
}

// ## Which nights they are

// Returns the first and last of a summary's earlier nights, or none if the calendar has no room for
// them.
fn dates(first: Date, last: Date) -> (Date, Date)? {
  require first <= last
  claim if result is some((start, end)) { are_moved_back(start, end, first, last) }
  claim if first.year >= 2 and epoch_day(last) - epoch_day(first) < 366 { result is not none }

  weeks = (last.day_number() - first.day_number()) / 7 + 1
  (try first.plus_days(-7 * weeks), try last.plus_days(-7 * weeks))
}

// Whether `start` to `end` is `first` to `last`, moved back by the fewest whole weeks that leave no
// night in both.
pub spec fn are_moved_back(start: Date, end: Date, first: Date, last: Date) -> Bool {
  days = epoch_day(first) - epoch_day(start)
  epoch_day(last) - epoch_day(end) == days
    and days % 7 == 0
    and epoch_day(end) < epoch_day(first) <= epoch_day(end) + 7
}

// Neither period has more weekends than the other, and no night is on both sides.
pub proof fn periods_are_alike(start: Date, end: Date, first: Date, last: Date) {
  require are_moved_back(start, end, first, last)

  spec (earlier, own) = (start.through(end), first.through(last))
  claim earlier.size == own.size
  claim every i, date in earlier { date.weekday() == own[i].weekday() and not own.has(date) }
}

// ## What they add up to

// Counts the earlier nights from `first` to `last`, which are paired with the summary's `own`.
fn compare(db: State, viewer: Viewer, first: Date, last: Date, own: [Evidence]) -> EarlierNights {
  claim result.first == first and result.last == last
  claim are_counted(result.figures, evidence_between(db, viewer, first, last), own)
  claim owns_up_to_unrecorded(db, result)

  period = evidence_between(db, viewer, first, last)
  figures = count(period, own)

  // If there are figures, one of these nights has an entry, so the diary had begun by the last.
  prove every heard in period {
    if heard.entries.size > 0 {
      heard.entries[0].night <= last and any id: Text { db.entries.row(id) == heard.entries[0] }
    }
  }

  unrecorded = if figures is not none and access.first_logged_night(db, viewer) is some(began) {
    before_diary(first, began)
  } else {
    none
  }

  EarlierNights { first, last, figures, unrecorded }
}

// Each of the `earlier` nights is paired with the one in the same place among the summary's `own`.
fn count(earlier: [Evidence], own: [Evidence]) -> Figures? {
  require earlier.size == own.size
  claim are_counted(result, earlier, own)

  if earlier.all(heard => heard.entries.is_empty()) { return none }
  totals = earlier.map(heard => Int(heard.total()))
  Figures {
    total: totals.sum(),
    nights_disturbed: totals.count(total => total > 0),
    has_other_quiet_hours: earlier.map(heard => heard.quiet) != own.map(heard => heard.quiet),
  }
}

pub spec fn are_counted(figures: Figures?, earlier: [Evidence], own: [Evidence]) -> Bool {
  earlier.size == own.size
    and (figures is none) == (every heard in earlier { heard.entries.size == 0 })
    and if figures is some(it) {
      it.total == earlier.sum(heard => heard.minutes_to_count().size)
        and it.nights_disturbed == earlier.count(heard => heard.minutes_to_count().size > 0)
        and it.has_other_quiet_hours == any i, heard in earlier { heard.quiet != own[i].quiet }
    }
}

// Returns none if the diary had begun by the `first` of the earlier nights.
fn before_diary(first: Date, diary_began: Date) -> Unrecorded? {
  if diary_began <= first { return none }
  Unrecorded { diary_began, nights: diary_began.day_number() - first.day_number() }
}

// Figures are given without a caveat only if the diary had begun by the first of their nights.
pub spec fn owns_up_to_unrecorded(db: State, earlier: EarlierNights) -> Bool {
  if earlier.unrecorded is some(gap) {
    earlier.figures is not none
      and db.begins_on(gap.diary_began)
      and earlier.first < gap.diary_began <= earlier.last
      and gap.nights == epoch_day(gap.diary_began) - epoch_day(earlier.first)
  } else {
    earlier.figures is none or any id: Text {
      db.entries.row(id) is some(saved) and saved.night <= earlier.first
    }
  }
}

// ## Checking a comparison

// Anyone who checks a comparison, by asking for its earlier dates, gets the same figures.
pub proof fn comparison_can_be_checked(
  db: State,
  viewer: Viewer,
  now: Moment,
  first: Date?,
  last: Date?,
) {
  claim if summary.for_dates(db, viewer, now, first, last) returns shown
      and shown.earlier is some(earlier)
      and summary.for_dates(db, viewer, now, earlier.first, earlier.last) returns asked {
    asked.first == earlier.first
      and asked.last == earlier.last
      and has_figures(asked, earlier.figures)
  }

  if summary.for_dates(db, viewer, now, first, last) returns made
      and made.earlier is some(compared)
      and summary.for_dates(db, viewer, now, compared.first, compared.last) returns checked {
    prove are_moved_back(compared.first, compared.last, made.first, made.last)
    prove checked.last == compared.last
    prove checked.first == compared.first
    proof counts_agree(
      checked,
      compared.figures,
      evidence_between(db, viewer, compared.first, compared.last),
      evidence_between(db, viewer, made.first, made.last),
    )
  }
}

spec fn has_figures(asked: Summary, figures: Figures?) -> Bool {
  asked.total == (figures?.total else 0) and asked.nights.size == (figures?.nights_disturbed else 0)
}

proof fn counts_agree(asked: Summary, figures: Figures?, period: [Evidence], own: [Evidence]) {
  require asked.adds_up(period) and are_counted(figures, period, own)
  claim has_figures(asked, figures)

  prove every heard in period {
    if heard.entries.size == 0 { heard.minutes_to_count().size == 0 }
  }
}
