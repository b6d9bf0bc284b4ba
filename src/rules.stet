// The rules that every change to the saved data has to follow.
part of state

pub State is saved_state.Stored {
  keeps_members = true
  keeps_jobs = true
  staff_role = Role.coordinator.rank()  // The lowest rank for an export that takes `Staff`.

  // This runs after every change, whichever mutation, job or sign-up made it. If a rule is broken,
  // nothing is saved. Each `proved require` shows that no mutation can break its rule. The rules
  // are named here, where the prover and `stet review` look for them, and each one's test is under
  // the same heading below.
  fn rules(before: State, after: State, edit tx: saved_state.Tx) {
    // A new table won't compile until it's listed here, as a reminder to give it rules.
    State {
      street: _,
      quiet_hours: _,
      names: _,
      households: _,
      homes: _,
      moved_out: _,
      entries: _,
      notes: _,
      timers: _,
      reports: _,
      withdrawn_reports: _,
    } = after

    is_coordinator = roles.is_coordinator(tx.role)

    // ## The street and its people
    obeys_name_rule = tx.keeps_rule(
      "only a coordinator can set someone else's name",
      changes_only_own_name(before, after, tx.user_id) or is_coordinator,
    )
    proved require obeys_name_rule

    obeys_street_rule = tx.keeps_rule(
      "only a coordinator can change the street",
      is_coordinator or is_street_unchanged(before, after),
    )
    proved require obeys_street_rule

    // ## Moves
    obeys_move_rule = tx.keeps_rule(
      "a move takes along its person's entries from their first night on",
      are_all_taken_along(before, after),
    )
    proved require obeys_move_rule

    // ## Entries
    obeys_author_rule = tx.keeps_rule(
      "people write only their own entries, for their home since moving in",
      are_written_by_authors(before, after, tx.user_id, is_coordinator),
    )
    proved require obeys_author_rule

    obeys_deletion_rule = tx.keeps_rule(
      "only its author deletes an entry, until it's left behind",
      are_deleted_fairly(before, after, tx.user_id, is_coordinator),
    )
    proved require obeys_deletion_rule

    // ## Marks
    obeys_mark_rule = tx.keeps_rule(
      "every minute of a prompt entry was logged or timed at the time",
      are_marks_earned(before, after, tx.now),
    )
    proved require obeys_mark_rule

    obeys_first_saved_rule = tx.keeps_rule(
      "when an entry was first saved never changes",
      is_first_saved_unchanged(before, after),
    )
    proved require obeys_first_saved_rule

    // ## Notes
    obeys_note_rule = tx.keeps_rule(
      "only an entry's author changes its note",
      are_notes_by_authors(before, after, tx.user_id),
    )
    proved require obeys_note_rule

    // ## Timers
    obeys_timer_rule = tx.keeps_rule(
      "nobody touches someone else's timer",
      changes_only_own_timer(before, after, tx.user_id),
    )
    proved require obeys_timer_rule

    // ## Reports
    obeys_coordinator_rule = tx.keeps_rule(
      "only a coordinator keeps or withdraws a report",
      is_coordinator or are_reports_unchanged(before, after),
    )
    proved require obeys_coordinator_rule

    obeys_lasting_rule = tx.keeps_rule(
      "no report or withdrawal is changed or removed",
      are_reports_only_added(before, after),
    )
    proved require obeys_lasting_rule

    obeys_numbering_rule = tx.keeps_rule(
      "reports are numbered from 1 with no gaps, and only those are withdrawn",
      are_numbered_in_turn(before, after),
    )
    proved require obeys_numbering_rule
  }

  // These say how rows agree with each other. They run after every change too, and are also tested
  // on all the saved rows when a new release starts.
  fn invariants(before: State, after: State, edit checks: saved_state.Checks) {
    State { households, homes, entries, notes, .. } = after

    homes_exist = homes.all_new_values(
      before.homes,
      home => home.household_id,
      id => households.has(id),
    )
      and entries.all_new_values(
        before.entries,
        entry => entry.household_id,
        id => households.has(id),
      )
    obeys_household_rule =
      checks.keeps_rule("people and entries are in households that exist", homes_exist)
    proved require obeys_household_rule

    only_unused_go = households.all_changes(before.households, (id, _, _) => {
      households.has(id) or not (after.has_residents(id) or after.has_entries(id))
    })

    obeys_removal_rule =
      checks.keeps_rule("a household that's in use isn't removed", only_unused_go)
    proved require obeys_removal_rule

    notes_in_place = notes.all_changes(before.notes, (id, _, _) => after.is_note_in_place(id))
      and entries.all_changes(before.entries, (id, _, _) => after.is_note_in_place(id))
    obeys_note_rule =
      checks.keeps_rule("a note belongs to its entry's household, and goes with it", notes_in_place)
    proved require obeys_note_rule

    one_household_a_night = entries.all_new_values(
      before.entries,
      entry => entry,
      entry => not after.is_for_second_household(entry),
    )

    obeys_night_rule =
      checks.keeps_rule("nobody logs for two households in one night", one_household_a_night)
    proved require obeys_night_rule

    // That rule shares its test with the mutations, so this says what it's for without it. It's
    // about changes, and leaves out a start, whose `before` has no rows. That spares no change,
    // since nobody can add the first entry until they have a home.
    if checks.have_passed() and (before.entries.size() > 0 or before.homes.size() > 0) {
      proved require if before.nobody_confirms_themselves() { after.nobody_confirms_themselves() }
    }
  }
}

// ## The street and its people

fn changes_only_own_name(before: State, after: State, user_id: Str) -> Bool {
  after.names.all_changes(before.names, (id, _, _) => id == user_id)
}

fn is_street_unchanged(before: State, after: State) -> Bool {
  after.street == before.street
    and after.quiet_hours.all_changes(before.quiet_hours, (_, _, _) => false)
    and after.households.all_changes(before.households, (_, _, _) => false)
    and after.homes.all_changes(before.homes, (_, _, _) => false)
    and after.moved_out.all_changes(before.moved_out, (_, _, _) => false)
}

// ## Moves

fn are_all_taken_along(before: State, after: State) -> Bool {
  after.homes.all_changes(before.homes, (id, _, new_home) => {
    home = new_home else return true
    after.entries_to_move(id, home).is_empty()
  })
}

// Whether an entry has gone to its author's home, and is otherwise as it was.
fn State.is_taken_along(self, old_entry: Entry?, new_entry: Entry?) -> Bool {
  (some(was), some(moved)) = (old_entry, new_entry) else return false
  moved == Entry { ..was, household_id: moved.household_id } and @is_home_to(was.author_id, moved)
}

// ## Entries

fn are_written_by_authors(before: State, after: State, user_id: Str, is_coordinator: Bool) -> Bool {
  after.entries.all_changes(before.entries, (_, was, now) => {
    before.allows_write(user_id, was, now) or (is_coordinator and after.is_taken_along(was, now))
  })
}

fn are_deleted_fairly(before: State, after: State, user_id: Str, is_coordinator: Bool) -> Bool {
  after.entries.all_changes(before.entries, (_, old_entry, new_entry) => {
    (some(deleted), none) = (old_entry, new_entry) else return true
    before.allows_deleting(user_id, is_coordinator, deleted)
  })
}

fn State.is_editable_by(self, entry: Entry, user_id: Str) -> Bool {
  entry.author_id == user_id and @is_home_to(user_id, entry)
}

fn State.allows_write(self, user_id: Str, old_entry: Entry?, new_entry: Entry?) -> Bool {
  match (old_entry, new_entry) {
    (_, none) => true
    (none, some(added)) => @is_editable_by(added, user_id)
    (some(was), some(edited)) => @is_editable_by(was, user_id) and @is_editable_by(edited, user_id)
  }
}

fn State.allows_deleting(self, user_id: Str, is_coordinator: Bool, entry: Entry) -> Bool {
  may_read = is_coordinator or @is_home_to(user_id, entry)
  @is_editable_by(entry, user_id) or (may_read and not @is_home_to(entry.author_id, entry))
}

// ## Marks

fn are_marks_earned(before: State, after: State, now: Moment) -> Bool {
  after.entries.all_changes(before.entries, (_, old_entry, new_entry) => {
    entry = new_entry else return true
    entry.mark is not :prompt or before.vouches_for(entry, old_entry, now)
  })
}

fn is_first_saved_unchanged(before: State, after: State) -> Bool {
  after.entries.all_changes(before.entries, (_, old_entry, new_entry) => {
    (some(was), some(now)) = (old_entry, new_entry) else return true
    now.first_saved == was.first_saved
  })
}

// Whether an entry's minutes were prompt already, are being saved in time, or were timed by its
// author.
fn State.vouches_for(self, entry: Entry, old_entry: Entry?, now: Moment) -> Bool {
  if old_entry is some(was)
      and was.mark is :prompt
      and was.night == entry.night
      and was.span.contains(entry.span) {
    return true
  }

  street_zone = clock.zone_of(self)
  marks.is_in_time(street_zone, entry.night, now)
    or (@timers.get(entry.author_id) is some(timer) and marks.was_timed(street_zone, timer, entry))
}

// ## Notes

fn are_notes_by_authors(before: State, after: State, user_id: Str) -> Bool {
  after.notes.all_changes(before.notes, (id, was, now) => {
    entry = after.entries.get(id) else return true
    before.is_editable_by(entry, user_id) or have_same_words(was, now)
  })
}

// A note that goes with its entry gets a new owner, so the rule has to look inside.
fn have_same_words(old_note: Private<Note>?, new_note: Private<Note>?) -> Bool {
  (some(was), some(now)) = (old_note, new_note) else return false
  was.read(private_rows.read_as(was.owner))?.text == now.read(private_rows.read_as(now.owner))?.text
}

fn State.is_note_in_place(self, entry_id: Str) -> Bool {
  note = @notes.get(entry_id) else return true
  @entries.get(entry_id) is some(entry) and entry.household_id == note.owner
}

// ## Timers

fn changes_only_own_timer(before: State, after: State, user_id: Str) -> Bool {
  after.timers.all_changes(before.timers, (id, _, _) => id == user_id)
}

// ## Reports

fn are_reports_unchanged(before: State, after: State) -> Bool {
  after.reports.all_changes(before.reports, (_, _, _) => false)
    and after.withdrawn_reports.all_changes(before.withdrawn_reports, (_, _, _) => false)
}

fn are_reports_only_added(before: State, after: State) -> Bool {
  after.reports.all_old_rows(before.reports, _ => false)
    and after.withdrawn_reports.all_old_rows(before.withdrawn_reports, _ => false)
}

fn are_numbered_in_turn(before: State, after: State) -> Bool {
  State { reports, withdrawn_reports, .. } = after
  reports.all_changes(before.reports, (number, _, _) => number == 1 or reports.has(number - 1))
    and withdrawn_reports.all_changes(
      before.withdrawn_reports,
      (number, _, _) => reports.has(number),
    )
}

// ## Nobody logs for two households in one night

// Someone who has moved could otherwise confirm their own report. A first night rules that out,
// except where the move was made before there were first nights.
pub fn State.is_for_second_household(self, entry: Entry) -> Bool {
  claim result == any id: Text {
    @entries.row(id) is some(other)
      and other.night == entry.night
      and other.author_id == entry.author_id
      and other.household_id != entry.household_id
  }

  // This counts and doesn't read the rows, since a new release asks it of every entry.
  Entry { author_id, night, household_id, .. } = entry
  for_any = @entries.count_by(it => it.author_night, (author_id, night))
  for_this = @entries.count_by(it => it.author_night_household, (author_id, night, household_id))
  if for_any >= 1 << 50 { panic("there are few enough entries to count exactly") }

  // One set of ids is within the other, so their sizes differ just if some id is outside it.
  spec all = @entries.rows_with(it => it.author_night, (author_id, night)).keys()
  spec own =
    @entries.rows_with(it => it.author_night_household, (author_id, night, household_id)).keys()
  prove every id: Text {
    all.has(id)
      == (@entries.row(id) is some(other) and other.night == night and other.author_id == author_id)
  }

  prove every id: Text {
    own.has(id) == (all.has(id) and @entries.row(id)?.household_id == household_id)
  }

  proof pigeonhole(own, id => id, all)
  prove if every id in all { own.has(id) } { all.size <= own.size }

  for_any > for_this
}

// Any two households that report on a night do so through different people.
spec fn State.nobody_confirms_themselves(self) -> Bool {
  every id: Text {
    every other_id: Text {
      if @entries.row(id) is some(a)
          and @entries.row(other_id) is some(b)
          and a.night == b.night
          and a.household_id != b.household_id {
        a.author_id != b.author_id
      }
    }
  }
}

pub proof fn nobody_confirms_themselves_at_first() { claim State {}.nobody_confirms_themselves() }
