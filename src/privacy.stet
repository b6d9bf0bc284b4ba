// Proves that no reply gives away a note to anyone outside its household. Nothing calls this code.
// Each proof makes a call, changes the note, and makes the call again.
import time { Date }
import server/backend { Now, User }
import server/private_rows { Private }
import ./account
import ./diary
import ./nights
import ./quiet_hours
import ./roles { Role }
import ./state { Note, State }
import ./street
import ./summary
import ./timer

// Writes, changes or clears an entry's note.
pub data NoteChange { entry_id: Text, note: Private<Note>? }

// This doesn't ask access.stet, or a mistake there would change the rule along with the code.
fn NoteChange.is_hidden_from(self, user: User, db: State) -> Bool {
  if user.role >= Role.coordinator.rank() { return false }
  home = db.homes.get(user.id) else return true
  db.notes.get(@entry_id)?.owner != home and @note?.owner != home
}

fn NoteChange.apply(self, edit db: State) {
  if @note is some(note) { db.notes.put(@entry_id, note) } else { db.notes.remove(@entry_id) }
}

// A refusal can give a note away too.
type Outcome<T, E> = replied(T) | refused(E)

fn outcome<T, E>(call: fn() -> T fails E) -> Outcome<T, E> {
  :replied(call() catch refusal { return :refused(refusal) })
}

fn cannot_tell<T: Owned, E: Owned>(
  user: User,
  edit db: State,
  change: NoteChange,
  ask: fn(State) -> T fails E,
) -> ProofOnly<Bool> fails nothing {
  if not change.is_hidden_from(user, db) { return proof_only(true) }

  before = outcome(() => ask(db))
  change.apply(edit db)
  after = outcome(() => ask(db))
  proof_only(identical(before, after))
}

pub fn account_me(user: User, edit db: State, change: NoteChange) -> ProofOnly<Bool> {
  claim result

  cannot_tell(user, edit db, change, it => account.me(user, it))
}

pub fn diary_list(
  user: User,
  edit db: State,
  change: NoteChange,
  before: Text?,
) -> ProofOnly<Bool> {
  claim result

  cannot_tell(user, edit db, change, it => diary.list(user, it, before))
}

pub fn diary_to_edit(user: User, edit db: State, change: NoteChange, id: Text) -> ProofOnly<Bool> {
  claim result

  cannot_tell(user, edit db, change, it => diary.to_edit(user, it, id))
}

pub fn diary_likely_night(
  user: User,
  edit db: State,
  change: NoteChange,
  now: Now,
) -> ProofOnly<Bool> {
  claim result

  cannot_tell(user, edit db, change, it => diary.likely_night(user, now, it))
}

pub fn nights_page(
  user: User,
  edit db: State,
  change: NoteChange,
  now: Now,
  last: Date?,
) -> ProofOnly<Bool> {
  claim result

  cannot_tell(user, edit db, change, it => nights.page(user, now, it, last))
}

pub fn nights_one(
  user: User,
  edit db: State,
  change: NoteChange,
  now: Now,
  date: Date,
) -> ProofOnly<Bool> {
  claim result

  cannot_tell(user, edit db, change, it => nights.one(user, now, it, date))
}

pub fn quiet_hours_list(user: User, edit db: State, change: NoteChange) -> ProofOnly<Bool> {
  claim result

  cannot_tell(user, edit db, change, it => quiet_hours.list(user, it))
}

pub fn street_details(user: User, edit db: State, change: NoteChange) -> ProofOnly<Bool> {
  claim result

  cannot_tell(user, edit db, change, it => street.details(user, it))
}

pub fn summary_between(
  user: User,
  edit db: State,
  change: NoteChange,
  now: Now,
  first: Date?,
  last: Date?,
) -> ProofOnly<Bool> {
  claim result

  cannot_tell(user, edit db, change, it => summary.between(user, now, it, first, last))
}

pub fn timer_current(user: User, edit db: State, change: NoteChange) -> ProofOnly<Bool> {
  claim result

  cannot_tell(user, edit db, change, it => timer.current(user, it))
}
