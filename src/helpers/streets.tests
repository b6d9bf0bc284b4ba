// The streets that scenes start from, each with its quiet hours.
import calls { Edit }
import server/scenarios { TestClient }
import ../../share/night { clock, date }
import ../households
import ../quiet_hours { Agreement, Hours }
import ../street { Details, PlaceName }
import ./accounts { signed_in }
import ./entries { heard, log }
import ./homes { resident }
import ./times { saturday, set_clock }

// Signs Cora in, and has her set the street up.
pub fn coordinator(zone: Str = "UTC") -> TestClient {
  cora = signed_in("cora")
  _ = cora.send(Server.street.save(setting_up(zone)))
  cora
}

pub fn setting_up(zone: Str) -> Edit<Details?> {
  Edit.of(none, some(Details { name: "Alder Row", venue: "The Foundry", zone: Text(zone) }))
}

pub fn set_venue(cora: TestClient, venue: PlaceName) {
  change_details(cora, it => Details { ..it, venue })
}

pub fn set_zone(cora: TestClient, zone: Text) { change_details(cora, it => Details { ..it, zone }) }

fn change_details(cora: TestClient, changed: fn(Details) -> Details) {
  details = cora.send(Server.street.details())
  _ = cora.send(Server.street.save(Edit.of(details, details.map(it => changed(it)))))
}

// Quiet hours that are the same all week, and end at 07:00.
pub fn every_night(first_night: Str, from: Str) -> Agreement {
  hours = Hours { from: clock(from), until: clock("07:00") }
  Agreement { first_night: date(first_night), nights: List.filled(7, some(hours)) }
}

// It's quiet from 23:00 to 07:00, but on Friday and Saturday nights from 00:30 to 08:00.
pub fn usual_hours(first_night: Str = "2027-01-01") -> Agreement {
  early = some(Hours { from: clock("23:00"), until: clock("07:00") })
  late = some(Hours { from: clock("00:30"), until: clock("08:00") })
  Agreement {
    first_night: date(first_night),
    nights: [early, early, early, early, late, late, early],
  }
}

pub data NoisyStreet { cora: TestClient, ann: TestClient, bo: TestClient }

// Ann and Al live at No. 1, Bo at No. 2 and Cy at No. 3. These are the totals, worked out by hand:
// - Saturday the 27th is quiet from 00:30, and has 00:30 to 01:45 and 03:00 to 03:10, or 85
//   minutes.
// - Friday the 26th has none, since only No. 1 reported.
// - Thursday the 25th is quiet from 23:00, and has 23:00 to 23:40, or 40 minutes.
// - Thursday the 18th has 23:50 to 00:20, or 30 minutes.
// They're all logged on Monday morning, so only Saturday's are prompt.
pub fn noisy_street() -> NoisyStreet {
  cora = coordinator()
  cora.send(Server.quiet_hours.add(usual_hours()))
  (ann, al) = (resident(cora, "ann", "No. 1"), resident(cora, "al", "No. 1"))
  (bo, cy) = (resident(cora, "bo", "No. 2"), resident(cora, "cy", "No. 3"))

  log(ann, heard(saturday, "23:00", "01:00", :noticeable, note: "The baby woke."))
  log(al, heard(saturday, "23:30", "02:00", :noticeable))
  log(bo, heard(saturday, "00:00", "01:45", :disruptive, note: "I slept in the bath."))
  log(cy, heard(saturday, "01:00", "01:15", :unbearable))
  for person in [copy bo, cy] { log(person, heard(saturday, "03:00", "03:10")) }
  for person in [copy ann, al] { log(person, heard("2027-02-26", "00:00", "02:00")) }
  for person in [copy ann, copy bo] {
    log(person, heard("2027-02-25", "22:00", "23:40"))
    log(person, heard("2027-02-18", "23:50", "00:20", :noticeable))
  }

  NoisyStreet { cora, ann, bo }
}

// Returns the coordinator of a street in London, which has been quiet from 23:00 to 07:00 since
// 2025.
pub fn london() -> TestClient {
  cora = coordinator("Europe/London")
  cora.send(Server.quiet_hours.add(every_night("2025-01-01", "23:00")))
  cora
}

// Ann and Ben live at No. 1 and Dev at No. 3, and No. 2 is empty.
pub data Neighbors { cora: TestClient, ann: TestClient, ben: TestClient, dev: TestClient }

// Sets the street up, by default on the morning after Friday, June 5.
pub fn neighbors(at: Str = "06-06 09:00") -> Neighbors {
  set_clock(at)
  cora = london()
  _ = cora.send(Server.households.add("No. 2"))
  Neighbors {
    ann: resident(cora, "ann", "No. 1"),
    ben: resident(cora, "ben", "No. 1"),
    dev: resident(cora, "dev", "No. 3"),
    cora,
  }
}
