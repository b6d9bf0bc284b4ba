// Logging disturbances, and reading a household's diary.
import calls { Edit, Seen }
import time { Date, TimeOfDay }
import zone { LocalTime, Zone }
import server/backend { Now, Tx, User }
import server/private_rows { Private }
import ../share/night { Span }
import ../share/severity { Severity }
import ./access { Viewer }
import ./account
import ./clock
import ./marks
import ./state { State, Timer }

pub type NoteText = state.NoteText

// What a person fills in.
pub data Details {
  night: Date,
  began: TimeOfDay,
  ended: TimeOfDay,
  severity: Severity,
  note: NoteText = "",
}

pub data Entry {
  key id: Text,
  details: Details,
  span: Span,
  author: Text,
  household: Text,
  first_saved: LocalTime?,
  is_late: Bool,
  may_edit: Bool,
  may_delete: Bool,
}

// `next` is what to pass as `before` for the following page, if there is one.
pub data DiaryPage { entries: List<Entry>, next: Text? }

const page_size = 30

fn shown(db: State, viewer: Viewer, id: Str, saved: state.Entry) -> Entry {
  Entry {
    id,
    details: Details {
      night: saved.night,
      began: night.clock_at(saved.span.start),
      ended: night.clock_at(saved.span.end),
      severity: saved.severity,
      note: access.note(db, viewer, id) else "",
    },
    span: saved.span,
    author: account.name_of(db, saved.author_id),
    household: db.households.get(saved.household_id)?.name
      else panic("a household that has entries isn't removed"),
    first_saved: saved.first_saved,
    is_late: saved.mark is :late,
    may_edit: access.refusal(db, viewer, saved, :change) is none,
    may_delete: access.refusal(db, viewer, saved, :delete) is none,
  }
}

// Lists pick their rows with this, and only then fetch the notes, which privacy.stet relies on.
fn if_readable(viewer: Viewer, id: Text, saved: state.Entry) -> (Text, state.Entry)? {
  if viewer.may_read(saved) { (id, saved) } else { none }
}

// A neighbor is only ever shown their own household's entries, from their own first night on.
spec fn are_readable(db: State, viewer: Viewer, entries: [Entry]) -> Bool {
  every entry in entries {
    db.entries.row(entry.id) is some(saved)
      and (viewer.is_coordinator or viewer.home?.covers(saved) == true)
  }
}

// Gives the entries that the user may read, latest night first.
export query list(user: User, db: State, before: Text?) -> DiaryPage {
  claim if succeeds { are_readable(db, access.viewer(db, user), result.entries) }

  viewer = access.viewer(db, user)
  latest_first = db.entries.all_by(it => it.night).reversed()
  page = latest_first.page(before else "", page_size, (id, saved) => if_readable(viewer, id, saved))
  DiaryPage {
    entries: page.items.map(((id, saved)) => shown(db, viewer, id, saved)),
    next: page.next,
  }
}

// Returns a night's entries that the viewer may read, in the order that they began.
pub fn of_night(db: State, viewer: Viewer, date: Date) -> List<Entry> {
  claim are_readable(db, viewer, result)

  rows = db.entries.all_with_key(it => it.night, date).to_list()
  rows
    .filter_map(((id, saved)) => if_readable(viewer, id, saved))
    .sorted_by(((_, saved)) => saved.span.start)
    .map(((id, saved)) => shown(db, viewer, id, saved))
}

export query to_edit(user: User, db: State, id: Text) -> Entry {
  claim if succeeds { are_readable(db, access.viewer(db, user), [result]) }

  viewer = access.viewer(db, user)
  shown(db, viewer, id, access.entry(db, viewer, id, :change))
}

// The night that a new entry is probably about. That's the one whose screen they `came_from`, or
// else last night until 6 PM.
export query likely_night(user: User, now: Now, db: State, came_from: Date?) -> Date {
  claim if succeeds {
    db.homes.row(user.id)?.first_night.has_come_by(result) == true
  }

  home = access.home(db, access.viewer(db, user))
  likely = came_from else clock.tonight(db, now - 6h)
  home.first_night.if_after(likely) else likely
}

export mutation add(user: User, now: Now, edit db: State, edit tx: Tx, details: Details) -> Text {
  claim if succeeds {
    is_logged(db, result, access.viewer(old db, user), details)
      and is_marked(db, result, now, none)
      and leaves_others(db, old db, result)
  }

  id = tx.new_id()
  insert(edit db, access.viewer(db, user), id, details, now, none)
  id
}

// `timer` is the one that the entry was finished from, if any.
pub fn insert(
  edit db: State,
  author: Viewer,
  id: Str,
  details: Details,
  now: Moment,
  timer: Timer?,
) {
  // A server that refused everything would keep all of the rules.
  claim if is_acceptable(old db, author, details, now) { succeeds }
  claim if succeeds {
    is_logged(db, id, author, details)
      and is_marked(db, id, now, timer)
      and leaves_others(db, old db, id)
  }

  claim if succeeds { has_real_time(old db, details) }

  var entry = checked_entry(db, author, details, now)
  entry.mark = marks.of_new(clock.zone_of(db), entry, now, timer)
  entry.first_saved = clock.reading(db, now)
  save_note(edit db, id, entry.household_id, details.note)
  db.entries.insert(id, entry)
}

spec fn is_acceptable(db: State, author: Viewer, details: Details, now: Moment) -> Bool {
  author.home is some(home)
    and db.households.row(home.household_id) is not none
    and home.first_night.has_come_by(clock.tonight(db, now))
    and home.first_night.has_come_by(details.night)
    and db.street is not none
    and details.night.year >= 2000
    and night.span_between(details.began, details.ended) is some(span)
    and has_real_time(db, details)
    and clock.has_passed(clock.zone_of(db), details.night, span.end, now)
    and every id: Text {
      if db.entries.row(id) is some(earlier)
          and earlier.author_id == author.id
          and earlier.night == details.night {
        earlier.household_id == home.household_id
      }
    }
}

// Whether the street's clock showed at least one of these minutes.
spec fn has_real_time(db: State, details: Details) -> Bool {
  span = night.span_between(details.began, details.ended) else return false
  gap = clock.skipped_in(clock.zone_of(db), details.night) else return true
  any minute in span.start..span.end { not gap.has(minute) }
}

// Whether the entry is saved whole, in the night and at the times that were given.
pub spec fn is_logged(db: State, id: Str, author: Viewer, details: Details) -> Bool {
  db.entries.row(id) is some(saved)
    and saved.household_id == author.home?.household_id
    and saved.night == details.night
    and saved.span == night.span_between(details.began, details.ended)
    and saved.severity == details.severity
    and db.notes.row(id)
      == (if details.note.is_blank() {
        none
      } else {
        some(Private(saved.household_id, state.Note { text: details.note }))
      })
}

// Whether a new entry has the time that it was saved, and the mark that it earned.
pub spec fn is_marked(db: State, id: Str, now: Moment, timer: Timer?) -> Bool {
  db.entries.row(id) is some(saved)
    and saved.first_saved == clock.reading(db, now)
    and saved.mark == marks.of_new(clock.zone_of(db), saved, now, timer)
}

// The rules would let a slip change or delete the caller's other entries.
pub spec fn leaves_others(db: State, before: State, id: Str) -> Bool {
  db.entries.differs_only_at(before.entries, id) and db.notes.differs_only_at(before.notes, id)
}

// Whether correcting a prompt entry to this night and these times would make it late.
export query would_become_late(
  user: User,
  now: Now,
  db: State,
  id: Text,
  date: Date?,
  span: Span?,
) -> Bool {
  saved = access.entry(db, access.viewer(db, user), id, :change)
  (some(new_night), some(new_span)) = (date, span) else return false
  saved.mark is :prompt
    and marks.after_correction(clock.zone_of(db), saved, new_night, new_span, now) is :late
}

// `was_warned` is what the form said of `would_become_late`.
export mutation change(
  user: User,
  now: Now,
  edit db: State,
  id: Text,
  details: Edit<Details>,
  was_warned: Bool = false,
) -> Details {
  claim if succeeds {
    author = access.viewer(old db, user)
    was = to_edit(user, old db, id).details
    is_logged(db, id, author, details.over(was)) and leaves_others(db, old db, id)
  }

  claim if succeeds {
    ((old db).entries.row(id), db.entries.row(id)) is (some(was), some(corrected))
      and corrected.first_saved == was.first_saved
      and corrected.mark
        == marks.after_correction(clock.zone_of(db), was, corrected.night, corrected.span, now)
      and (if was.mark is :prompt and not was_warned { corrected.mark is :prompt })
  }

  claim if succeeds {
    has_real_time(old db, details.over(to_edit(user, old db, id).details))
  }

  viewer = access.viewer(db, user)
  saved = access.entry(db, viewer, id, :change)
  edited = details.over(shown(db, viewer, id, saved).details)
  var entry = checked_entry(db, viewer, edited, now)
  entry.mark = marks.after_correction(clock.zone_of(db), saved, entry.night, entry.span, now)
  entry.first_saved = saved.first_saved
  if saved.mark is :prompt and entry.mark is :late and not was_warned {
    fail calls.invalid(
      "Nothing was saved, since this would make the entry late. Save again to go ahead."
    )
  }

  save_note(edit db, id, entry.household_id, edited.note)
  db.entries.put(id, entry)
  shown(db, viewer, id, access.entry(db, viewer, id, :change)).details
}

export mutation delete(user: User, edit db: State, seen: Seen<Entry>) {
  claim if succeeds {
    db.entries.row(seen.value.id) is none and leaves_others(db, old db, seen.value.id)
  }

  (viewer, id) = (access.viewer(db, user), seen.value.id)
  seen.check_unchanged(shown(db, viewer, id, access.entry(db, viewer, id, :delete)))
  db.entries.remove(id)
  db.notes.remove(id)
}

fn save_note(edit db: State, entry_id: Str, household_id: Str, text: NoteText) {
  if text.is_blank() {
    db.notes.remove(entry_id)
  } else {
    db.notes.put(entry_id, Private(household_id, state.Note { text }))
  }
}

fn checked_entry(db: State, author: Viewer, details: Details, now: Moment) -> state.Entry {
  home = access.home_to_log_for(db, author, now)
  if db.street is none {
    fail calls.invalid("The coordinator hasn't set the street's time zone yet.")
  }

  entry = state.Entry {
    household_id: home.household_id,
    author_id: author.id,
    night: details.night,
    span: checked_span(clock.zone_of(db), details, now),
    severity: details.severity,
  }

  access.check_moved_in(home.first_night, entry.night)
  if db.is_for_second_household(entry) {
    fail calls.invalid("You've already logged that night for another household.")
  }

  entry
}

fn checked_span(street_zone: Zone, details: Details, now: Moment) -> Span {
  clock.check_year(details.night, "night")
  span = night.span_between(details.began, details.ended) else fail calls.invalid(
    "It has to end after it began. If it ran past noon, log the rest as the next night.",
    field: "ended",
  )

  if clock.skipped_in(street_zone, details.night) is some(gap) and gap.contains(span) {
    fail calls.invalid(
      "The clocks went forward from {night.in_24_hours(gap.start)} to {night.in_24_hours(gap.end)} that night, so that time never happened.",
      field: "began",
    )
  }

  if not clock.has_passed(street_zone, details.night, span.end, now) {
    fail calls.invalid(
      "That hasn't happened yet. The hours after midnight belong to the evening before.",
      field: "ended",
    )
  }

  span
}
