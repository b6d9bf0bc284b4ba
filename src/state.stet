// What the server saves, and the rules that it follows. Rows are held in memory, and each change is
// synced to a log on disk before the reply is sent.
import unicode
import server/members
import server/saved_state
import server/store
import ./roles { Role }

// A form shows the message that follows each `where`.
pub type UserName = Text
  where not it.is_blank() and it.char_count() <= 100, "Enter a name of up to 100 characters."

pub type PlaceName = Text
  where not it.is_blank() and it.char_count() <= 60, "Enter a name of up to 60 characters."

// `zone` is the name of a time zone, such as Europe/London.
pub data Street { name: PlaceName, venue: PlaceName, zone: Text }

pub data Household { name: PlaceName }
pub data HouseholdIndexes { name: store.Index<Text> }

pub HouseholdIndexes is store.Indexes<Text, Household> {
  fn add_keys(edit self, _id: Text, household: Household) {
    @name.add_unique(unicode.name_key(household.name))
  }
}

pub data HomeIndexes { household: store.Index<Text> }

pub HomeIndexes is store.Indexes<Text, Text> {
  fn add_keys(edit self, _user_id: Text, household_id: Text) { @household.add(household_id) }
}

pub type State {
  pub street: Street? = none,

  // By user id. Show these to others, and not email addresses.
  pub names: store.Table<Text, UserName> = store.Table(),
  pub households: store.Table<Text, Household, store.InMemory, HouseholdIndexes> = store.Table(),

  // The id of the household that each person lives in, by user id.
  pub homes: store.Table<Text, Text, store.InMemory, HomeIndexes> = store.Table(),
}

pub State is store.Tables

pub const database = saved_state.Database<State>.new()

// Users sign in with an email address that they've shown is theirs. Their session is in a cookie.
pub const store_options: saved_state.Options = saved_state.Options {
  members: members.Options {
    token_transport: :cookie,
    names: :confirmed_emails,
    // So that a coordinator who moves away can be replaced by another.
    top_role: Role.coordinator.rank(),
  },
}

pub State is saved_state.Stored {
  keeps_members = true
  keeps_jobs = true
  staff_role = Role.coordinator.rank()  // The lowest rank for an export that takes `Staff`.

  // This runs after every change, whichever mutation, job or sign-up made it. If a rule is broken,
  // nothing is saved. Each `proved require` shows that no mutation can break its rule.
  fn rules(before: State, after: State, edit tx: saved_state.Tx) {
    State { street, names, households, homes } = after
    is_coordinator = roles.is_coordinator(tx.role)

    only_own_name = names.all_changes(before.names, (id, _, _) => id == tx.user_id)
    tx.guard_rule("only a coordinator can set someone else's name", only_own_name or is_coordinator)

    is_street_unchanged = street == before.street
      and households.all_changes(before.households, (_, _, _) => false)
      and homes.all_changes(before.homes, (_, _, _) => false)
    kept_street = tx.keeps_rule(
      "only a coordinator can change the street",
      is_coordinator or is_street_unchanged,
    )
    proved require kept_street
  }

  // These are also tested on all the saved rows when a new release starts.
  fn invariants(before: State, after: State, edit checks: saved_state.Checks) {
    State { households, homes, .. } = after

    homes_exist = homes.all_new_values(before.homes, id => id, id => households.has(id))
    kept_homes_exist = checks.keeps_rule("people live in households that exist", homes_exist)
    proved require kept_homes_exist

    only_unused_go = households.all_changes(before.households, (id, _, _) => {
      households.has(id) or not after.has_residents(id)
    })

    kept_only_unused_go =
      checks.keeps_rule("a household that's in use isn't removed", only_unused_go)
    proved require kept_only_unused_go
  }
}

pub fn State.has_residents(self, household_id: Str) -> Bool {
  @homes.count_by(it => it.household, household_id) > 0
}
