// Scenes run the real main on a simulated network, disk and clock.
import test_tabs { css }
import server/scenarios { TestClient }
import ./helpers/accounts { joined, signed_in }  // `joined` is so that stet eval has it
import ./helpers/screens { texts }

// Starts the server and runs a scene. Cora is the coordinator.
pub fn play(scene: fn()) {
  settings: [Str] = [
    "ADMIN_EMAIL=cora@example.com",
    "ADMIN_PASSWORD=a-password",
    "SMTP={scenarios.mail_relay_address("smtp")}",
    "MAIL_FROM=app@example.com",
    "SITE_URL=https://app.example",
  ]

  scenarios.run(main, settings: settings, scene)
}

// ## Data that earlier releases saved

// Starts the server on these files, and gives the scene Cleo. She's a new coordinator, since a
// scene can't check a real password's hash.
fn play_on_old_data(saved: [(Str, [u8])], scene: fn(TestClient)) {
  paths = saved.map(((name, _)) => Text("data/{name}"))
  files = List.filled_by(saved.size, i => (paths[i][..], saved[i].1))
  settings: [Str] = ["ADMIN_EMAIL=cleo@example.com", "ADMIN_PASSWORD=a-password"]
  scenarios.run(main, settings: settings, files: files, () => scene(signed_in("cleo")))
}

// The release before there were marks wrote test/before_marks. Its street is the one
// in `neighbors`, where Ann and Dev have each logged 23:00 to 01:00 on June 5, 2026.
const before_marks = embed "../test/before_marks/"

test "entries from before there were marks are neither prompt nor late, and a summary says so"
    with scenarios, test_tabs {
  play_on_old_data(before_marks, cleo => {
    tab = cleo.open_tab("/nights/2026-06-05")
    expect texts(tab, ".stats dd")[..2] == ["2 h", "0 min"]
    expect tab.count(css(".entries li")) == 2 and tab.count(css(".late, .first-saved")) == 0

    tab.visit("/summary?first=2026-06-01&last=2026-06-30")
    expect texts(tab, ".headline :is(strong, b)") == ["2 h", "0 min"]
    expect tab.has_text(css(".unmarked"), "from before the time of saving was recorded")
    tab.visit("/summary?first=2026-07-01&last=2026-07-31")
    expect tab.count(css(".unmarked")) == 0
  })
}

// The release before there were comparisons wrote test/before_comparisons. Ann and Dev have each
// logged 23:00 to 01:00 on May 1, May 8 and June 5, 2026, and June has been kept as report 1.
const before_comparisons = embed "../test/before_comparisons/"

test "a report from before there were comparisons reads as it did" with scenarios, test_tabs {
  play_on_old_data(before_comparisons, cleo => {
    tab = cleo.open_tab("/reports/1")
    expect texts(tab, ".label :is(h2, p)") == ["Report 1: July meeting", "Kept on Jan 8, 2027"]
    expect texts(tab, ".headline :is(strong, b)") == ["2 h", "0 min"]
    expect texts(tab, ".headline + .stats dd")
      == ["1", "of 30 with quiet hours", "2", "2 h", "Night of Fri, Jun 5, 11:00 PM – 1:00 AM"]
    expect tab.count(css(".method p")) == 2 and not tab.screen().contains("arlier")
    expect tab.is_visible("None of its nights has a different total or prompt minutes today.")

    tab.visit("/summary?first=2026-06-01&last=2026-06-30")
    expect texts(tab, ".comparison strong") == ["2 h less"] and tab.count(css(".method p")) == 3
  })
}

// The release before a comparison said when the diary began wrote test/before_unrecorded_nights.
// Ann and Dev have each logged 23:00 to 01:00 from May 29 to June 28, 2026, and June 1 to 28 has
// been kept as report 1.
const before_unrecorded_nights = embed "../test/before_unrecorded_nights/"

test "a report that didn't say when the diary began still doesn't" with scenarios, test_tabs {
  play_on_old_data(before_unrecorded_nights, cleo => {
    tab = cleo.open_tab("/reports/1")
    expect texts(tab, ".headline strong, .comparison") == [
      "56 h",
      "The earlier nights, May 4, 2026 to May 31, 2026, totalled 6 h, with 3 nights disturbed. This summary's total is 50 h more.",
    ]

    tab.visit("/summary?first=2026-06-01&last=2026-06-28")
    expect tab.has_text(css(".comparison"), "Nothing was logged before May 29, 2026")
  })
}
