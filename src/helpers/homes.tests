// Putting people in households.
import calls { Edit, Seen }
import server/scenarios { TestClient }
import ../../share/first_night { FirstNight }
import ../../share/night
import ../households { Home, Household, PlaceName }
import ../people
import ./accounts { id_of, joined }

pub fn household_named(cora: TestClient, name: Str) -> Household? {
  copy cora.send(Server.households.list()).first_where(it => it.name == name)
}

// Moves someone to the household that has this name, and adds that if it's new. It returns how many
// entries the coordinator was told would go with them.
pub fn move(
  cora: TestClient,
  name: Str,
  household: PlaceName,
  from: Str? = none,
) -> ignorable Size {
  id = household_named(cora, household)?.id else cora.send(Server.households.add(household))
  set_home(cora, name, home_at(id, from: from))
}

// With no date, it's from the start.
pub fn home_at(household_id: Str, from: Str? = none) -> Home? {
  first_night: FirstNight = if from is some(text) {
    :dated(night.date(text))
  } else {
    :from_the_start
  }

  Home { household_id, first_night }
}

pub fn saved_home(cora: TestClient, name: Str) -> Home? {
  copy cora.send(Server.people.list()).first_where(it => it.email == "{name}@example.com")?.home
}

pub fn set_home(cora: TestClient, name: Str, home: Home?) -> ignorable Size {
  id = id_of(cora, name)
  told = cora.send(Server.households.entries_to_move(id, home))
  _ = cora.send(Server.households.assign(id, Seen.of(told), Edit.of(saved_home(cora, name), home)))
  told
}

// Has someone join, and puts them in a household.
pub fn resident(cora: TestClient, name: Str, household: PlaceName) -> TestClient {
  person = joined(name)
  move(cora, name, household)
  person
}
