// The street's households, which a coordinator keeps.
import calls
import unicode
import server/backend { Staff, Tx }
import ./state { State }

pub type HouseholdName = state.HouseholdName

export mutation add(_: Staff, edit db: State, edit tx: Tx, name: HouseholdName) -> Text {
  id = tx.new_id()
  check_name_is_free(db, id, name)
  db.households.insert(id, state.Household { name })
  id
}

fn check_name_is_free(db: State, id: Str, name: Str) {
  (holder, _) = db.households.find(it => it.name, unicode.name_key(name)) else return
  if holder != id {
    fail calls.invalid("There's already a household with that name.", field: "name")
  }
}
