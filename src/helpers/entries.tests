// Logging and timing disturbances.
import server/scenarios { TestClient }
import ../../share/night
import ../../share/severity { Severity }
import ../diary { Details, Entry, NoteText }
import ../timer
import ./times { june }

pub fn heard(
  date: Str,
  began: Str,
  ended: Str,
  severity: Severity = :disruptive,
  note: NoteText = "",
) -> Details {
  Details {
    night: night.date(date),
    began: night.clock(began),
    ended: night.clock(ended),
    severity,
    note,
  }
}

pub fn two_hours(day: Int, note: NoteText = "") -> Details {
  heard(june(day), "23:00", "01:00", note: note)
}

pub fn log(person: TestClient, details: Details) -> ignorable Entry {
  person.send(Server.diary.to_edit(person.send(Server.diary.add(details))))
}

pub fn diary_of(person: TestClient) -> List<Entry> {
  copy person.send(Server.diary.list(none)).entries
}

// Returns what later calls know the timer by.
pub fn start_timer(person: TestClient) -> Moment {
  person.send(Server.timer.start())
  person.send(Server.timer.current())?.started else panic("it was just started")
}
