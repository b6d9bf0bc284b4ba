// What a move does to a person's entries, and to what they may log and read.
import test_tabs
import server/scenarios { TestClient }
import ../share/night { clock, date }
import ./diary { heard, log }
import ./households { resident }
import ./main { play }
import ./nights
import ./quiet_hours { Agreement, Hours }
import ./street { coordinator }

with scenarios

// Returns the coordinator of a street in London, which has been quiet from 23:00 to 07:00 since
// 2025.
pub fn london() -> TestClient {
  cora = coordinator("Europe/London")
  nights = List.filled(7, some(Hours { from: clock("23:00"), until: clock("07:00") }))
  cora.send(Server.quiet_hours.add(Agreement { first_night: date("2025-01-01"), nights }))
  cora
}

fn june(day: Int) -> Text { "2026-06-{day.zero_pad(2)}" }

fn two_hours(day: Int, note: diary.NoteText = "") -> diary.Details {
  heard(june(day), "23:00", "01:00", note: note)
}

fn night_of(person: TestClient, day: Int) -> nights.NightDetail {
  person.send(Server.nights.one(date(june(day))))
}

test "someone who moves can't confirm a night that they spent with their old housemate"
    with test_tabs {
  play(() => {
    cora = london()
    (ann, ben) = (resident(cora, "ann", "No. 1"), resident(cora, "ben", "No. 1"))
    _ = cora.send(Server.households.add("No. 2"))
    log(ann, two_hours(5))

    tab = cora.open_tab("/people")
    tab.click("Move ben@example.com")
    tab.type("Lives at", "No. 2")
    tab.click("Save")
    reply = ben.post_call(Server.diary.add(two_hours(5)))
    expect night_of(ann, 5).night.total == 0
    expect reply.contains("Your first night")
  })
}
