// Proves that replies keep a note from anyone outside its household or who moved in after its
// night, and the street from newcomers. Nothing calls this code. Most proofs make a call, change
// the note, and make the call again.
import calls { Edit, Seen }
import time { Date }
import server/backend { Now, Staff, Tx, User }
import server/private_rows { Private }
import server/store
import ../share/night { Span }
import ./access
import ./account
import ./diary
import ./households { Home }
import ./nights
import ./quiet_hours
import ./reports
import ./roles { Role }
import ./state { Note, NoteText, State }
import ./street
import ./summary
import ./timer

// Writes, changes or clears an entry's note.
pub data NoteChange { entry_id: Text, note: Private<Note>? }

// This doesn't ask access.stet, or a mistake there would change the rule along with the code.
fn NoteChange.is_hidden_from(self, user: User, db: State) -> Bool {
  if user.role >= Role.coordinator.rank() { return false }
  state.Home { household_id, first_night } = db.homes.get(user.id) else return true
  if first_night is :dated(first)
      and db.entries.get(@entry_id) is some(entry)
      and entry.night < first {
    return true
  }

  db.notes.get(@entry_id)?.owner != household_id and @note?.owner != household_id
}

fn NoteChange.apply(self, edit db: State) {
  if @note is some(note) { db.notes.put(@entry_id, note) } else { db.notes.remove(@entry_id) }
}

// A refusal can give a note away too.
type Outcome<T, E> = replied(T) | refused(E)

fn outcome<T, E>(call: fn() -> T fails E) -> Outcome<T, E> {
  :replied(call() catch refusal { return :refused(refusal) })
}

fn cannot_tell<T: Owned, E: Owned>(
  user: User,
  edit db: State,
  change: NoteChange,
  ask: fn(State) -> T fails E,
) -> ProofOnly<Bool> fails nothing {
  if not change.is_hidden_from(user, db) { return proof_only(true) }

  before = outcome(() => ask(db))
  change.apply(edit db)
  after = outcome(() => ask(db))
  proof_only(identical(before, after))
}

// ## Every query that a neighbor can call

pub fn account_me(user: User, edit db: State, change: NoteChange, now: Now) -> ProofOnly<Bool> {
  claim result

  cannot_tell(user, edit db, change, it => account.me(user, now, it))
}

pub fn diary_list(
  user: User,
  edit db: State,
  change: NoteChange,
  before: Text?,
) -> ProofOnly<Bool> {
  claim result

  cannot_tell(user, edit db, change, it => diary.list(user, it, before))
}

pub fn diary_to_edit(user: User, edit db: State, change: NoteChange, id: Text) -> ProofOnly<Bool> {
  claim result

  cannot_tell(user, edit db, change, it => diary.to_edit(user, it, id))
}

pub fn diary_likely_night(
  user: User,
  edit db: State,
  change: NoteChange,
  now: Now,
  came_from: Date?,
) -> ProofOnly<Bool> {
  claim result

  cannot_tell(user, edit db, change, it => diary.likely_night(user, now, it, came_from))
}

pub fn diary_would_become_late(
  user: User,
  edit db: State,
  change: NoteChange,
  now: Now,
  id: Text,
  date: Date?,
  span: Span?,
) -> ProofOnly<Bool> {
  claim result

  cannot_tell(user, edit db, change, it => diary.would_become_late(user, now, it, id, date, span))
}

pub fn nights_page(
  user: User,
  edit db: State,
  change: NoteChange,
  now: Now,
  last: Date?,
) -> ProofOnly<Bool> {
  claim result

  cannot_tell(user, edit db, change, it => nights.page(user, now, it, last))
}

pub fn nights_one(
  user: User,
  edit db: State,
  change: NoteChange,
  now: Now,
  date: Date,
) -> ProofOnly<Bool> {
  claim result

  // This is cannot_tell, with steps for the entries in the reply.
  if not change.is_hidden_from(user, db) { return proof_only(true) }

  original = copy db
  change.apply(edit db)
  if outcome(() => access.viewer(db, user)) is :replied(viewer) {
    // Every note reads the same to the viewer, so each entry that they're shown does.
    prove every id: Text {
      identical(access.note(original, viewer, id), access.note(db, viewer, id))
    }

    (were, are) = (diary.of_night(original, viewer, date), diary.of_night(db, viewer, date))
    prove were.size == are.size
    prove identical(were, are)
  }

  before = outcome(() => nights.one(user, now, original, date))
  after = outcome(() => nights.one(user, now, db, date))
  proof_only(identical(before, after))
}

pub fn quiet_hours_list(user: User, edit db: State, change: NoteChange) -> ProofOnly<Bool> {
  claim result

  cannot_tell(user, edit db, change, it => quiet_hours.list(user, it))
}

pub fn reports_list(user: User, edit db: State, change: NoteChange) -> ProofOnly<Bool> {
  claim result

  cannot_tell(user, edit db, change, it => reports.list(user, it))
}

pub fn reports_one(user: User, edit db: State, change: NoteChange, number: Int) -> ProofOnly<Bool> {
  claim result

  cannot_tell(user, edit db, change, it => reports.one(user, it, number))
}

pub fn reports_differences(
  user: User,
  edit db: State,
  change: NoteChange,
  number: Int,
) -> ProofOnly<Bool> {
  claim result

  cannot_tell(user, edit db, change, it => reports.differences(user, it, number))
}

pub fn street_details(user: User, edit db: State, change: NoteChange) -> ProofOnly<Bool> {
  claim result

  cannot_tell(user, edit db, change, it => street.details(user, it))
}

pub fn summary_between(
  user: User,
  edit db: State,
  change: NoteChange,
  now: Now,
  first: Date?,
  last: Date?,
) -> ProofOnly<Bool> {
  claim result

  cannot_tell(user, edit db, change, it => summary.between(user, now, it, first, last))
}

pub fn timer_current(user: User, edit db: State, change: NoteChange) -> ProofOnly<Bool> {
  claim result

  cannot_tell(user, edit db, change, it => timer.current(user, it))
}

// ## The mutations that save or delete a note

// Runs a mutation on a copy of the data, and returns its reply and every table but the notes. The
// rules say that any note which it writes belongs to the caller's household.
fn effects<T: Owned, E>(db: State, mutate: fn(edit State) -> T fails E) -> (T, State) fails E {
  var changed = copy db
  reply = mutate(edit changed)
  changed.notes = store.Table()
  (reply, changed)
}

pub fn diary_add(
  user: User,
  edit db: State,
  change: NoteChange,
  now: Now,
  tx: Tx,
  details: diary.Details,
) -> ProofOnly<Bool> {
  claim result

  cannot_tell(user, edit db, change, it => add(user, now, it, tx, details))
}

pub fn diary_change(
  user: User,
  edit db: State,
  change: NoteChange,
  now: Now,
  id: Text,
  details: Edit<diary.Details>,
  was_warned: Bool,
) -> ProofOnly<Bool> {
  claim result

  // This is cannot_tell, with steps for its reply and the table that it changes.
  if not change.is_hidden_from(user, db) { return proof_only(true) }

  before = outcome(() => correct(user, now, db, id, details, was_warned))
  change.apply(edit db)
  after = outcome(() => correct(user, now, db, id, details, was_warned))
  if (before, after) is (:replied(one), :replied(other)) {
    prove identical(one.1.entries, other.1.entries)
    prove identical(one.0, other.0)
  }

  proof_only(identical(before, after))
}

pub fn diary_delete(
  user: User,
  edit db: State,
  change: NoteChange,
  seen: Seen<diary.Entry>,
) -> ProofOnly<Bool> {
  claim result

  cannot_tell(
    user,
    edit db,
    change,
    it => effects(it, copied => diary.delete(user, edit copied, seen)),
  )
}

pub fn timer_finish(
  user: User,
  edit db: State,
  change: NoteChange,
  now: Now,
  tx: Tx,
  started: Moment,
  details: diary.Details,
) -> ProofOnly<Bool> {
  claim result

  // This is cannot_tell, with steps for the tables that it changes.
  if not change.is_hidden_from(user, db) { return proof_only(true) }

  before = outcome(() => finish(user, now, db, tx, started, details))
  change.apply(edit db)
  after = outcome(() => finish(user, now, db, tx, started, details))
  if (before, after) is (:replied(one), :replied(other)) {
    prove identical(one.timers, other.timers)
    prove identical(one.entries, other.entries)
  }

  proof_only(identical(before, after))
}

fn add(user: User, now: Now, db: State, tx: Tx, details: diary.Details) -> (Text, State) {
  var own_tx = copy tx

  // allow(lost-edit): this is a dry run.
  effects(db, copied => diary.add(user, now, edit copied, edit own_tx, details))
}

fn correct(
  user: User,
  now: Now,
  db: State,
  id: Text,
  details: Edit<diary.Details>,
  was_warned: Bool,
) -> (diary.Details, State) {
  effects(db, copied => diary.change(user, now, edit copied, id, details, was_warned: was_warned))
}

fn finish(
  user: User,
  now: Now,
  db: State,
  tx: Tx,
  started: Moment,
  details: diary.Details,
) -> State {
  var own_tx = copy tx

  // allow(lost-edit): this is a dry run.
  effects(db, copied => timer.finish(user, now, edit copied, edit own_tx, started, details)).1
}

// ## A move opens notes, and no note makes a difference to its reply

// Its own claims say what it saves.
pub fn households_assign(
  staff: Staff,
  now: Now,
  edit db: State,
  change: NoteChange,
  person_id: Text,
  told: Seen<Size>,
  home: Edit<Home?>,
) -> ProofOnly<Bool> fails nothing {
  claim result

  before = outcome(() => assign(staff, now, db, person_id, told, home))
  change.apply(edit db)
  after = outcome(() => assign(staff, now, db, person_id, told, home))
  proof_only(identical(before, after))
}

fn assign(
  staff: Staff,
  now: Now,
  db: State,
  id: Text,
  told: Seen<Size>,
  home: Edit<Home?>,
) -> Home? {
  effects(db, copied => households.assign(staff, now, edit copied, id, told, home)).0
}

// ## Everyone can read a report, so no note makes a difference to what a coordinator keeps

pub fn reports_keep(
  staff: Staff,
  now: Now,
  edit db: State,
  change: NoteChange,
  first: Date,
  last: Date,
  revision: Seen<Text>,
  title: reports.Title,
) -> ProofOnly<Bool> fails nothing {
  claim result

  before = outcome(
    () => effects(db, copied => reports.keep(staff, now, edit copied, first, last, revision, title))
  )
  change.apply(edit db)
  after = outcome(
    () => effects(db, copied => reports.keep(staff, now, edit copied, first, last, revision, title))
  )
  proof_only(identical(before, after))
}

// ## What someone writes in a note isn't copied to any other table

pub fn new_note_stays_in_notes(
  user: User,
  now: Now,
  db: State,
  tx: Tx,
  started: Moment,
  details: diary.Details,
  note: NoteText,
) -> ProofOnly<Bool> fails nothing {
  claim result

  other = diary.Details { ..details, note }
  added =
    (outcome(() => add(user, now, db, tx, details)), outcome(() => add(user, now, db, tx, other)))
  timed = (
    outcome(() => finish(user, now, db, tx, started, details)),
    outcome(() => finish(user, now, db, tx, started, other)),
  )
  proof_only(identical(added.0, added.1) and identical(timed.0, timed.1))
}

pub fn changed_note_stays_in_notes(
  user: User,
  now: Now,
  db: State,
  id: Text,
  was: diary.Details,
  details: diary.Details,
  note: NoteText,
  was_warned: Bool,
) -> ProofOnly<Bool> fails nothing {
  claim result

  (one, other) = (Edit.of(was, details), Edit.of(was, diary.Details { ..details, note }))
  (_, first) = effects(
    db,
    copied => diary.change(user, now, edit copied, id, one, was_warned: was_warned),
  ) catch _ {
    return proof_only(true)
  }

  (_, second) = effects(
    db,
    copied => diary.change(user, now, edit copied, id, other, was_warned: was_warned),
  ) catch _ {
    return proof_only(true)
  }

  proof_only(identical(first, second))
}

// ## Someone who has joined, and has no household yet

pub fn newcomer_sees_nothing(
  user: User,
  now: Now,
  db: State,
  id: Text,
  cursor: Text?,
  date: Date,
  first: Date?,
  last: Date?,
  span: Span?,
  number: Int,
) -> Bool fails nothing {
  claim result

  if user.role >= Role.coordinator.rank() or db.homes.has(user.id) { return true }
  outcome(() => diary.list(user, db, cursor)) is :refused(_)
    and outcome(() => diary.to_edit(user, db, id)) is :refused(_)
    and outcome(() => diary.likely_night(user, now, db, first)) is :refused(_)
    and outcome(() => diary.would_become_late(user, now, db, id, first, span)) is :refused(_)
    and outcome(() => nights.page(user, now, db, last)) is :refused(_)
    and outcome(() => nights.one(user, now, db, date)) is :refused(_)
    and outcome(() => quiet_hours.list(user, db)) is :refused(_)
    and outcome(() => reports.list(user, db)) is :refused(_)
    and outcome(() => reports.one(user, db, number)) is :refused(_)
    and outcome(() => reports.differences(user, db, number)) is :refused(_)
    and outcome(() => street.details(user, db)) is :refused(_)
    and outcome(() => summary.between(user, now, db, first, last)) is :refused(_)
    and outcome(() => timer.current(user, db)) is :refused(_)
}
