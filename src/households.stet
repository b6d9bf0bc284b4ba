// The street's households and who lives in them, which a coordinator manages.
import calls { Edit, Seen }
import time { Date }
import unicode
import server/backend { Now, Staff, Tx }
import server/private_rows { Private }
import ../share/first_night { FirstNight }
import ./access { Viewer }
import ./account
import ./clock
import ./state { State }

pub type PlaceName = state.PlaceName
pub data Household { key id: Text, name: PlaceName, residents: List<Text> }

// A home as the page sees and sends it. It's apart from state.Home, which has the same fields, so
// that one which is added to the saved row isn't shown to a caller, or set by one.
pub data Home { household_id: Text, first_night: FirstNight }

pub fn home_of(db: State, person_id: Str) -> Home? {
  saved = try db.homes.get(person_id)
  Home { household_id: saved.household_id, first_night: saved.first_night }
}

fn to_saved(home: Home) -> state.Home {
  state.Home { household_id: home.household_id, first_night: home.first_night }
}

fn find(db: State, id: Str) -> Household {
  saved = db.households.get(id) else fail calls.not_found("That household has been removed.")
  resident_ids = db.homes.all_with_key(it => it.household, id).keys()
  Household { id, name: saved.name, residents: resident_ids.map(it => account.name_of(db, it)) }
}

export query list(_: Staff, db: State) -> List<Household> {
  db.households.all().keys().map(id => find(db, id))
}

export mutation add(_: Staff, edit db: State, edit tx: Tx, name: PlaceName) -> Text {
  id = tx.new_id()
  check_name_is_free(db, id, name)
  db.households.insert(id, state.Household { name })
  id
}

export mutation rename(_: Staff, edit db: State, id: Text, name: Edit<PlaceName>) -> PlaceName {
  new_name = name.over(find(db, id).name)
  check_name_is_free(db, id, new_name)
  db.households.put(id, state.Household { name: new_name })
  new_name
}

fn check_name_is_free(db: State, id: Str, name: Str) {
  (holder, _) = db.households.find(it => it.name, unicode.name_key(name)) else return
  if holder != id {
    fail calls.invalid("There's already a household with that name.", field: "name")
  }
}

export mutation remove(_: Staff, edit db: State, seen: Seen<Household>) {
  id = seen.value.id
  seen.check_unchanged(find(db, id))
  if db.has_residents(id) {
    fail calls.invalid("People still live there. Move them out first.")
  }

  if db.has_entries(id) {
    fail calls.invalid(
      "That household has diary entries, which still count, so it can't be removed."
    )
  }

  db.households.remove(id)
}

// A household that someone could be put in, with the first night that the form starts with.
pub data Offer { name: PlaceName, home: Home }

export query offers(_: Staff, now: Now, db: State, person_id: Text) -> List<Offer> {
  // Saving a move as it's offered never shows someone what their new household logged for a night
  // before today.
  spec date_shown = clock.today(db, now)
  claim if succeeds {
    every offer in result {
      db.homes.row(person_id)?.household_id == offer.home.household_id
        or hides_nights_before(db, offer.home, date_shown)
    }
  }

  (present, is_new) = (db.homes.get(person_id), not has_had_household(db, person_id))
  today = clock.today(db, now)
  db.households.all().to_list().map(((id, household)) => {
    first_night: FirstNight = if present is some(home) and home.household_id == id {
      home.first_night
    } else if is_new and not db.has_entries(id) {
      :from_the_start
    } else {
      :dated(today)
    }

    Offer { name: household.name, home: Home { household_id: id, first_night } }
  })
}

spec fn hides_nights_before(db: State, home: Home, date: Date) -> Bool {
  every id: Text {
    if db.entries.row(id) is some(entry)
        and entry.household_id == home.household_id
        and entry.night < date {
      not home.first_night.has_come_by(entry.night)
    }
  }
}

// For someone who left before `moved_out` was recorded, their entries are the only sign.
fn has_had_household(db: State, person_id: Str) -> Bool {
  db.homes.has(person_id)
    or db.moved_out.has(person_id)
    or db.entries.all_by(it => it.author_night).under(person_id).count() > 0
}

// How many of their entries would change household, if they were moved to this home.
export query entries_to_move(_: Staff, db: State, person_id: Text, home: Home?) -> Size {
  chosen = home else return 0
  db.entries_to_move(person_id, to_saved(chosen)).size
}

// Moves a person into a household, or with none, out of the one that they're in. Changing their
// first night is a move to the same household. `told` is what the form said of `entries_to_move`.
export mutation assign(
  staff: Staff,
  now: Now,
  edit db: State,
  person_id: Text,
  told: Seen<Size>,
  home: Edit<Home?>,
) -> Home? {
  claim if succeeds {
    result == home.over(home_of(old db, person_id))
      and home_of(db, person_id) == result
      and db.homes.differs_only_at((old db).homes, person_id)
  }

  // A server that refused every move would keep all of the rules.
  claim succeeds
    == (home.over(home_of(old db, person_id)) succeeds
      and is_acceptable(old db, person_id, home.over(home_of(old db, person_id)), told.value, now))
  claim if succeeds { has_moved_entries(db, old db, person_id, result) }

  // The rules ask for this.
  claim if succeeds and db.homes.row(person_id) is some(saved) {
    db.entries_to_move(person_id, saved).is_empty()
  }

  // No note is lost or reworded, and the other tables are left alone.
  claim if succeeds {
    every reader: Viewer {
      every id: Text {
        if reader.is_coordinator {
          access.note(db, reader, id) == access.note(old db, reader, id)
        }
      }
    }
  }

  claim identical(db, State {
    ..old db,
    homes: db.homes,
    moved_out: db.moved_out,
    entries: db.entries,
    notes: db.notes,
  })

  if not db.names.has(person_id) { fail calls.not_found("That person has been removed.") }

  new_home = home.over(home_of(db, person_id))
  match new_home {
    some(chosen) => {
      checked = checked_home(db, chosen, now)
      ids = db.entries_to_move(person_id, checked)
      told.check_unchanged(
        ids.size,
        message: "Nothing was saved. Check how many entries will go with them, and save again.",
      )
      hand_over(edit db, access.staff_viewer(db, staff), ids, checked.household_id)
      db.homes.put(person_id, checked)
      db.moved_out.remove(person_id)
    }
    none => if db.homes.has(person_id) {
      db.homes.remove(person_id)
      db.moved_out.put(person_id, ())
    }
  }

  new_home
}

spec fn is_acceptable(db: State, person_id: Str, new_home: Home?, told: Size, now: Moment) -> Bool {
  db.names.row(person_id) is not none
    and if new_home is some(Home { household_id, first_night }) {
      db.households.row(household_id) is not none
        and told == db.entries_to_move(person_id, state.Home { household_id, first_night }).size
        and if first_night is :dated(date) { date.year >= 2000 and date <= clock.today(db, now) }
    }
}

// Whether that person's entries from their first night on are now in their new household, and
// nothing else about any entry has changed.
spec fn has_moved_entries(db: State, before: State, person_id: Str, new_home: Home?) -> Bool {
  every id: Text {
    if before.entries.row(id) is some(was)
        and was.author_id == person_id
        and new_home is some(home)
        and home.first_night.has_come_by(was.night) {
      db.entries.row(id) == state.Entry { ..was, household_id: home.household_id }
    } else {
      db.entries.row(id) == before.entries.row(id)
    }
  }
}

// Gives these entries to a household, with their notes.
fn hand_over(edit db: State, coordinator: Viewer, ids: [Text], household_id: Str) {
  proved require coordinator.is_coordinator
  claim has_handed_over(db, old db, coordinator, ids, household_id)

  for done, id in ids {
    invariant has_handed_over(db, old db, coordinator, ids[..done], household_id)

    _ = db.entries.update(id, entry => { entry.household_id = household_id })
    if access.note(db, coordinator, id) is some(text) {
      db.notes.put(id, Private(household_id, state.Note { text }))
    }
  }
}

spec fn has_handed_over(
  db: State,
  before: State,
  coordinator: Viewer,
  ids: [Text],
  household_id: Str,
) -> Bool {
  every id: Text {
    if ids.has(id) and before.entries.row(id) is some(was) {
      db.entries.row(id) == state.Entry { ..was, household_id }
        and db.notes.row(id)
          == access.note(before, coordinator, id)
            .map(text => Private(household_id, state.Note { text }))
    } else {
      db.entries.row(id) == before.entries.row(id)
        and identical(db.notes.row(id), before.notes.row(id))
    }
  }
}

fn checked_home(db: State, home: Home, now: Moment) -> state.Home {
  if home.first_night is :dated(date) {
    clock.check_year(date, "first_night.dated")
    if date > clock.today(db, now) {
      fail calls.invalid("Their first night can't be after today.", field: "first_night.dated")
    }
  }

  _ = find(db, home.household_id)  // This refuses one that has been removed.
  to_saved(home)
}
