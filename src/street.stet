// The street's name, its venue and its time zone.
import calls { Edit }
import text_search
import tzdata
import server/backend { Staff, User }
import ./access
import ./state { State, Street }

pub type PlaceName = state.PlaceName
pub data Details { name: PlaceName, venue: PlaceName, zone: Text? }

fn details_of(db: State) -> Details? {
  db.street.map(street => Details { name: street.name, venue: street.venue, zone: street.zone })
}

// This is none until a coordinator has set the street up.
export query details(user: User, db: State) -> Details? {
  _ = access.viewer(db, user)
  details_of(db)
}

export mutation save(_: Staff, edit db: State, change: Edit<Details?>) -> Details? {
  Details { name, venue, zone } =
    change.over(details_of(db)) else fail calls.invalid("Fill in the street's details.")
  zone_name = zone else ""
  if tzdata.load(zone_name) is none {
    fail calls.invalid("Choose a time zone from the list.", field: "zone")
  }

  db.street = Street { name, venue, zone: zone_name }
  details_of(db)
}

export query zones(_: Staff, search: Text) -> List<Text> {
  var found = tzdata.names()
    .filter(name => text_search.contains(name.replace("_", " "), search.replace("_", " ")))
  found.truncate(20)
  found
}
