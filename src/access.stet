// Who may see and do what. Queries and mutations get their rows from these functions, and don't
// test the caller themselves.
import calls
import server/backend { User }
import ./roles
import ./state { State }

// Someone who may see the street. Only this module can make one, so a query can't skip the check or
// ask as someone else. A coordinator needn't have a household.
pub check Viewer {
  pub readonly id: Text,
  pub readonly household_id: Text?,
  pub readonly is_coordinator: Bool,
}

pub fn viewer(db: State, user: User) -> Viewer {
  claim succeeds == (db.homes.row(user.id) is not none or roles.is_coordinator(user.role))
  claim if succeeds {
    result.id == user.id
      and result.household_id == db.homes.row(user.id)
      and result.is_coordinator == roles.is_coordinator(user.role)
  }

  (household_id, is_coordinator) = (db.homes.get(user.id), roles.is_coordinator(user.role))
  if household_id is none and not is_coordinator {
    fail calls.forbidden("The coordinator hasn't put you in a household yet.")
  }

  Viewer { id: user.id, household_id, is_coordinator }
}
