// What the server saves, and the rules that it follows. Rows are held in memory, and each change is
// synced to a log on disk before the reply is sent.
import time { Date }
import unicode
import server/members
import server/private_rows { Private }
import server/saved_state
import server/store
import ../share/night { Span }
import ../share/severity { Severity }
import ./roles { Role }

// A form shows the message that follows each `where`.
pub type UserName = Text
  where not it.is_blank() and it.char_count() <= 100, "Enter a name of up to 100 characters."

pub type PlaceName = Text
  where not it.is_blank() and it.char_count() <= 60, "Enter a name of up to 60 characters."

pub type NoteText = Text where it.char_count() <= 2_000, "Keep the note to 2,000 characters."

// `zone` is the name of a time zone, such as Europe/London.
pub data Street { name: PlaceName, venue: PlaceName, zone: Text }

// Each night's quiet hours, starting with Monday's.
pub data QuietWeek { nights: List<Span?> } where nights.size == 7

pub data Household { name: PlaceName }
pub data HouseholdIndexes { name: store.Index<Text> }

pub HouseholdIndexes is store.Indexes<Text, Household> {
  fn add_keys(edit self, _id: Text, household: Household) {
    @name.add_unique(unicode.name_key(household.name))
  }
}

pub data HomeIndexes { household: store.Index<Text> }

pub HomeIndexes is store.Indexes<Text, Text> {
  fn add_keys(edit self, _user_id: Text, household_id: Text) { @household.add(household_id) }
}

// One person's record of one disturbance. It has a single night and a span within that, so it can't
// be split between two.
pub data Entry { household_id: Text, author_id: Text, night: Date, span: Span, severity: Severity }

pub data EntryIndexes { night: store.Index<Date>, household: store.Index<Text> }

pub EntryIndexes is store.Indexes<Text, Entry> {
  fn add_keys(edit self, _id: Text, entry: Entry) {
    @night.add(entry.night)
    @household.add(entry.household_id)
  }
}

pub data Note { text: NoteText }

// A disturbance that someone is timing, or has timed and not yet logged.
pub data Timer { started: Moment, stopped: Moment? = none }

pub type State {
  pub street: Street? = none,
  pub quiet_hours: store.Table<Date, QuietWeek> = store.Table(),  // by their first night

  // By user id. Show these to others, and not email addresses.
  pub names: store.Table<Text, UserName> = store.Table(),
  pub households: store.Table<Text, Household, store.InMemory, HouseholdIndexes> = store.Table(),

  // The id of the household that each person lives in, by user id.
  pub homes: store.Table<Text, Text, store.InMemory, HomeIndexes> = store.Table(),
  pub entries: store.Table<Text, Entry, store.InMemory, EntryIndexes> = store.Table(),

  // By entry id. A note's owner is its household, and only access.note can look inside.
  pub notes: store.Table<Text, Private<Note>> = store.Table(),
  pub timers: store.Table<Text, Timer> = store.Table(),  // by user id
}

pub State is store.Tables

pub const database = saved_state.Database<State>.new()

// Users sign in with an email address that they've shown is theirs. Their session is in a cookie.
pub const store_options: saved_state.Options = saved_state.Options {
  members: members.Options {
    token_transport: :cookie,
    names: :confirmed_emails,
    // So that a coordinator who moves away can be replaced by another.
    top_role: Role.coordinator.rank(),
  },
}

pub State is saved_state.Stored {
  keeps_members = true
  keeps_jobs = true
  staff_role = Role.coordinator.rank()  // The lowest rank for an export that takes `Staff`.

  // This runs after every change, whichever mutation, job or sign-up made it. If a rule is broken,
  // nothing is saved. Each `proved require` shows that no mutation can break its rule.
  fn rules(before: State, after: State, edit tx: saved_state.Tx) {
    State { street, quiet_hours, names, households, homes, entries, notes, timers } = after
    is_coordinator = roles.is_coordinator(tx.role)

    only_own_name = names.all_changes(before.names, (id, _, _) => id == tx.user_id)
    tx.guard_rule("only a coordinator can set someone else's name", only_own_name or is_coordinator)

    is_street_unchanged = street == before.street
      and quiet_hours.all_changes(before.quiet_hours, (_, _, _) => false)
      and households.all_changes(before.households, (_, _, _) => false)
      and homes.all_changes(before.homes, (_, _, _) => false)
    kept_street = tx.keeps_rule(
      "only a coordinator can change the street",
      is_coordinator or is_street_unchanged,
    )
    proved require kept_street

    by_authors = entries.all_changes(
      before.entries,
      (_, old_entry, new_entry) => match (old_entry, new_entry) {
        (_, none) => true
        (none, some(added)) => before.is_kept_by(added, tx.user_id)
        (some(was), some(edited)) =>
          before.is_kept_by(was, tx.user_id) and before.is_kept_by(edited, tx.user_id)
      },
    )
    kept_by_authors =
      tx.keeps_rule("people write only their own entries, for their own household", by_authors)
    proved require kept_by_authors

    deleted_fairly = entries.all_changes(before.entries, (_, old_entry, new_entry) => {
      (some(deleted), none) = (old_entry, new_entry) else return true
      may_read = is_coordinator or before.lives_in(tx.user_id, deleted.household_id)
      before.is_kept_by(deleted, tx.user_id) or (may_read and before.is_left_behind(deleted))
    })

    kept_deleted_fairly =
      tx.keeps_rule("only its author deletes an entry, until they move out", deleted_fairly)
    proved require kept_deleted_fairly

    notes_by_authors = notes.all_changes(before.notes, (id, _, _) => {
      entry = entries.get(id) else return true
      before.is_kept_by(entry, tx.user_id)
    })

    kept_notes_by_authors =
      tx.keeps_rule("only an entry's author changes its note", notes_by_authors)
    proved require kept_notes_by_authors

    only_own_timer = timers.all_changes(before.timers, (id, _, _) => id == tx.user_id)
    kept_only_own_timer = tx.keeps_rule("nobody touches someone else's timer", only_own_timer)
    proved require kept_only_own_timer

    tx.guard_rule(
      "nobody logs for two households in one night",
      entries.all_changes(before.entries, (_, _, new_entry) => {
        entry = new_entry else return true
        not after.is_for_second_household(entry)
      }),
      message: "You've already logged that night for another household.",
    )
  }

  // These are also tested on all the saved rows when a new release starts.
  fn invariants(before: State, after: State, edit checks: saved_state.Checks) {
    State { households, homes, entries, notes, .. } = after

    homes_exist = homes.all_new_values(before.homes, id => id, id => households.has(id))
      and entries.all_new_values(
        before.entries,
        entry => entry.household_id,
        id => households.has(id),
      )
    kept_homes_exist =
      checks.keeps_rule("people and entries are in households that exist", homes_exist)
    proved require kept_homes_exist

    only_unused_go = households.all_changes(before.households, (id, _, _) => {
      households.has(id) or not (after.has_residents(id) or after.has_entries(id))
    })

    kept_only_unused_go =
      checks.keeps_rule("a household that's in use isn't removed", only_unused_go)
    proved require kept_only_unused_go

    notes_in_place = notes.all_changes(before.notes, (id, _, _) => after.is_note_in_place(id))
      and entries.all_changes(before.entries, (id, _, _) => after.is_note_in_place(id))
    kept_notes_in_place =
      checks.keeps_rule("a note belongs to its entry's household, and goes with it", notes_in_place)
    proved require kept_notes_in_place
  }
}

pub fn State.has_residents(self, household_id: Str) -> Bool {
  @homes.count_by(it => it.household, household_id) > 0
}

pub fn State.has_entries(self, household_id: Str) -> Bool {
  @entries.count_by(it => it.household, household_id) > 0
}

pub fn State.lives_in(self, user_id: Str, household_id: Str) -> Bool {
  // The rules and the mutations both call this, so only this claim would notice a mistake in it.
  claim result == (@homes.row(user_id) is some(home) and home == household_id)

  @homes.get(user_id) == household_id
}

// Whether its author has moved out of the household that an entry was logged for.
pub fn State.is_left_behind(self, entry: Entry) -> Bool {
  not @lives_in(entry.author_id, entry.household_id)
}

fn State.is_kept_by(self, entry: Entry, user_id: Str) -> Bool {
  entry.author_id == user_id and @lives_in(user_id, entry.household_id)
}

// Someone who has moved could otherwise confirm their own report.
fn State.is_for_second_household(self, entry: Entry) -> Bool {
  same_night = @entries.all_with_key(it => it.night, entry.night).values()
  same_night.any(
    other => other.author_id == entry.author_id and other.household_id != entry.household_id
  )
}

fn State.is_note_in_place(self, entry_id: Str) -> Bool {
  note = @notes.get(entry_id) else return true
  @entries.get(entry_id) is some(entry) and entry.household_id == note.owner
}
