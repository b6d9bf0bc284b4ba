// Scenes run the real main on a simulated network, disk and clock.
import test_tabs { css }
import time
import server/scenarios
import ./account { joined, signed_in }  // `joined` is so that stet eval has it
import ./diary { texts }

// Sets the server's clock to a time in London's summer of 2026, such as "06-05 23:00".
pub fn set_clock(day_and_time: Str) {
  wanted = time.parse("2026-{day_and_time.replace(" ", "T")}:00+01:00") else panic("not a time")
  scenarios.move_clock(wanted - Clock.now())
}

// Starts the server and runs a scene. Cora is the coordinator.
pub fn play(scene: fn()) {
  settings: [Str] = [
    "ADMIN_EMAIL=cora@example.com",
    "ADMIN_PASSWORD=a-password",
    "SMTP={scenarios.mail_relay_address("smtp")}",
    "MAIL_FROM=app@example.com",
    "SITE_URL=https://app.example",
  ]

  scenarios.run(main, settings: settings, scene)
}

// The release before there were marks wrote test/before_marks. Its street is the one in
// marks.tests, where Ann and Dev have each logged 23:00 to 01:00 on June 5, 2026.
const first_log: [u8] = embed "../test/before_marks/state.0"
const second_log: [u8] = embed "../test/before_marks/state.1"
const log_end: [u8] = embed "../test/before_marks/state.end"

test "entries from before there were marks are neither prompt nor late, and a summary says so"
    with scenarios, test_tabs {
  files: [(Str, [u8])] = [
    ("data/state.0", first_log),
    ("data/state.1", second_log),
    ("data/state.end", log_end),
  ]

  // A scene can't check a real password's hash, so this adds a coordinator.
  settings: [Str] = ["ADMIN_EMAIL=cleo@example.com", "ADMIN_PASSWORD=a-password"]
  scenarios.run(main, settings: settings, files: files, () => {
    tab = signed_in("cleo").open_tab("/nights/2026-06-05")
    expect texts(tab, ".stats dd")[..2] == ["2 h", "0 min"]
    expect tab.count(css(".entries li")) == 2 and tab.count(css(".late, .first-saved")) == 0

    tab.visit("/summary?first=2026-06-01&last=2026-06-30")
    expect texts(tab, ".headline :is(strong, b)") == ["2 h", "0 min"]
    expect tab.has_text(css(".unmarked"), "from before the time of saving was recorded")
    tab.visit("/summary?first=2026-07-01&last=2026-07-31")
    expect tab.count(css(".unmarked")) == 0
  })
}
