// Who may see and do what. Queries and mutations ask these functions, and don't test the caller
// themselves.
import calls
import time
import server/backend { Staff, User }
import server/private_rows
import ../share/first_night { FirstNight }
import ./clock
import ./roles
import ./state { Entry, Home, NoteText, State }

// Someone who may see the street. Only this module can make one, so a query can't skip the check or
// ask as someone else. A coordinator needn't have a household.
pub check Viewer {
  pub readonly id: Text,
  pub readonly home: Home?,
  pub readonly is_coordinator: Bool,
}

pub spec fn may_see_street(db: State, user: User) -> Bool {
  db.homes.row(user.id) is not none or roles.is_coordinator(user.role)
}

pub fn viewer(db: State, user: User) -> Viewer {
  claim succeeds == may_see_street(db, user)
  claim if succeeds {
    result.id == user.id
      and result.home == db.homes.row(user.id)
      and result.is_coordinator == roles.is_coordinator(user.role)
  }

  (saved_home, is_coordinator) = (db.homes.get(user.id), roles.is_coordinator(user.role))
  if saved_home is none and not is_coordinator {
    fail calls.forbidden("The coordinator hasn't put you in a household yet.")
  }

  Viewer { id: user.id, home: saved_home, is_coordinator }
}

// Only a coordinator can be `Staff`.
pub fn staff_viewer(db: State, staff: Staff) -> Viewer {
  Viewer { id: staff.id, home: db.homes.get(staff.id), is_coordinator: true }
}

// ## Who may log
// A first night stops someone in two ways. They can log nothing until it begins, and never a night
// before it. The second is asked apart, since a mistyped date or time has a more helpful refusal.

// Refuses a coordinator who has no household.
pub fn home(db: State, viewer: Viewer) -> Home {
  if viewer.home is some(own) and db.households.has(own.household_id) { return own }
  fail calls.forbidden("Put yourself in a household before you log anything.")
}

// Returns the first night of someone who has been moved in ahead of it, until it begins at noon.
pub fn first_night_to_come(db: State, own: Home, now: Moment) -> time.Date? {
  claim (result is none) == own.first_night.has_come_by(clock.tonight(db, now))

  own.first_night.if_after(clock.tonight(db, now))
}

// Returns the viewer's home, if they may log or start a timer yet.
pub fn home_to_log_for(db: State, viewer: Viewer, now: Moment) -> Home {
  own = home(db, viewer)
  if first_night_to_come(db, own, now) is some(first) {
    fail calls.forbidden(
      "Your first night in this household is {clock.in_words(first)}. You can log and start a timer from noon that day."
    )
  }

  own
}

// Refuses an entry for a night before their first.
pub fn check_moved_in(first_night: FirstNight, date: time.Date) {
  claim succeeds == first_night.has_come_by(date)

  if first_night.if_after(date) is some(first) {
    fail calls.invalid(
      "Your first night in this household is {clock.in_words(first)}, so you can't log an earlier one.",
      field: "night",
    )
  }
}

// ## Who may read and change an entry

// Whether the viewer may see an entry. Anyone else only sees it counted in a band.
pub fn Viewer.may_read(self, saved: Entry) -> Bool {
  @is_coordinator or @home?.covers(saved) == true
}

pub type Action = change | delete

// Who may edit an entry, as the viewer sees it. That's its author, until it's left behind.
type Editor = the_viewer | someone_else | nobody

// The first row that matches wins.
table entry_rules(action: Action, editor: Editor) -> Str? {
  _       | :the_viewer => none
  :delete | :nobody     => none
  :delete | _           => "Only the person who logged this can delete it."
  :change | :nobody     => "This was logged before a move, so it can no longer be changed."
  :change | _           => "Only the person who logged this can change it."
}

// Returns why the viewer may not do this to an entry that they can read, or none if they may. The
// diary asks too, so the page offers only what the server would allow.
pub fn refusal(db: State, viewer: Viewer, saved: Entry, action: Action) -> Str? {
  editor: Editor = if db.is_left_behind(saved) {
    :nobody
  } else if saved.author_id == viewer.id {
    :the_viewer
  } else {
    :someone_else
  }

  entry_rules(action, editor)
}

// An entry that the viewer can't read gets the same answer as one that doesn't exist.
pub fn entry(db: State, viewer: Viewer, id: Str, action: Action) -> Entry {
  if db.entries.get(id) is some(saved) and viewer.may_read(saved) {
    if refusal(db, viewer, saved, action) is some(reason) { fail calls.forbidden(reason) }
    return saved
  }

  fail calls.not_found("That entry isn't in your diary. It may have been deleted.")
}

// This is the only way to a note's text (see main.stet). It's none if there's no note, or if the
// viewer may not read it.
pub fn note(db: State, viewer: Viewer, entry_id: Str) -> NoteText? {
  claim (result is not none)
    == (db.notes.row(entry_id) is some(row)
      and db.entries.row(entry_id) is some(saved)
      and (viewer.is_coordinator
        or (viewer.home is some(own) and own.household_id == row.owner and own.covers(saved))))

  (saved, stored) = (try db.entries.get(entry_id), try db.notes.get(entry_id))
  if not viewer.may_read(saved) { return none }
  owner = if viewer.is_coordinator { stored.owner } else { saved.household_id }
  stored.read(private_rows.read_as(owner))?.text
}

// Every viewer may have these counted, but only `may_read` says whose they may be shown.
pub fn entries_to_tally(db: State, _viewer: Viewer, date: time.Date) -> List<Entry> {
  claim db.has_on_night(date, result)

  db.entries.all_with_key(it => it.night, date).values()
}

// The earliest night for which anybody has an entry, which every viewer can find from the bands.
pub fn first_logged_night(db: State, _viewer: Viewer) -> time.Date? {
  claim if result is some(date) {
    db.begins_on(date)
  } else {
    every id: Text { db.entries.row(id) is none }
  }

  db.entries.all_by(it => it.night).limit(1).values().first()?.night
}
