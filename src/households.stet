// The street's households and who lives in them, which a coordinator keeps.
import calls { Edit, Seen }
import unicode
import server/backend { Staff, Tx }
import ./account
import ./state { State }

pub type PlaceName = state.PlaceName
pub data Household { key id: Text, name: PlaceName, residents: List<Text> }

fn find(db: State, id: Str) -> Household {
  saved = db.households.get(id) else fail calls.not_found("That household has been removed.")
  resident_ids = db.homes.all_with_key(it => it.household, id).keys()
  Household { id, name: saved.name, residents: resident_ids.map(it => account.name_of(db, it)) }
}

export query list(_: Staff, db: State) -> List<Household> {
  db.households.all().keys().map(id => find(db, id))
}

export mutation add(_: Staff, edit db: State, edit tx: Tx, name: PlaceName) -> Text {
  id = tx.new_id()
  check_name_is_free(db, id, name)
  db.households.insert(id, state.Household { name })
  id
}

export mutation rename(_: Staff, edit db: State, id: Text, name: Edit<PlaceName>) -> PlaceName {
  new_name = name.over(find(db, id).name)
  check_name_is_free(db, id, new_name)
  db.households.put(id, state.Household { name: new_name })
  new_name
}

fn check_name_is_free(db: State, id: Str, name: Str) {
  (holder, _) = db.households.find(it => it.name, unicode.name_key(name)) else return
  if holder != id {
    fail calls.invalid("There's already a household with that name.", field: "name")
  }
}

export mutation remove(_: Staff, edit db: State, seen: Seen<Household>) {
  id = seen.value.id
  seen.check_unchanged(find(db, id))
  if db.has_residents(id) {
    fail calls.invalid("People still live there. Move them out first.")
  }

  if db.has_entries(id) {
    fail calls.invalid(
      "That household has diary entries, which still count, so it can't be removed."
    )
  }

  db.households.remove(id)
}

// Moves a person into a household, or with none, out of the one that they're in.
export mutation assign(
  _: Staff,
  edit db: State,
  person_id: Text,
  household_id: Edit<Text?>,
) -> Text? {
  if not db.names.has(person_id) { fail calls.not_found("That person has been removed.") }

  new_home = household_id.over(db.homes.get(person_id))
  match new_home {
    some(id) => db.homes.put(person_id, find(db, id).id)
    none => db.homes.remove(person_id)
  }

  new_home
}
