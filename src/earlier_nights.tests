import calls { Seen }
import test_tabs { BrowserTab, css }
import server/scenarios { TestClient, becomes_true }
import ../share/night { date }
import ./diary
import ./helpers/accounts { joined }
import ./helpers/entries { heard, log }
import ./helpers/homes { move }
import ./helpers/screens { texts }
import ./helpers/streets { every_night, Neighbors, neighbors }
import ./helpers/totals { keep_report, summary_of }
import ./main { play }
import ./quiet_hours
import ./summary

with scenarios

test "a period of any length moves back by the fewest weeks that leave no night in both" {
  first = date("2024-02-20")
  for length in 1..=366 {
    own = first.through(night.shift(first, i32(length - 1)))
    var moved = copy own
    while moved.any(it => own.has(it)) { moved = moved.map(it => night.shift(it, -7)) }

    expect dates(first, own[length - 1]) == (moved[0], moved[length - 1])
    expect moved.map(it => it.weekday()) == own.map(it => it.weekday())
  }
}

// It's 3 PM on July 2, 2026, and the street has been quiet from 23:00 to 07:00 since 2024.
fn street_in_july() -> Neighbors {
  street = neighbors(at: "07-02 15:00")
  street.cora.send(Server.quiet_hours.add(every_night("2024-01-01", "23:00")))
  street
}

// Each night is a month and a day in 2026, such as "06-05".
fn log_nights(person: TestClient, nights: [Str], from: Str = "23:00", until: Str = "01:00") {
  for day in nights { log(person, heard("2026-{day}", from, until)) }
}

test "the earlier figures are those that asking for the earlier dates gives" {
  play(() => {
    Neighbors { cora, ann, ben, dev } = street_in_july()
    cora.send(Server.quiet_hours.add(every_night("2026-05-20", "00:00")))
    log_nights(ann, ["05-03", "05-04", "05-15", "05-31", "06-01"])
    log_nights(ben, ["05-03", "05-04", "05-22", "05-31", "06-01"])
    log_nights(dev, ["05-03", "05-04", "05-31", "06-01"], until: "00:30")

    (shown, asked) =
      (summary_of(ann, "2026-06-01", "2026-06-28"), summary_of(ann, "2026-05-04", "2026-05-31"))
    expect (shown.total, shown.nights.size) == (30, 1)
    expect (asked.total, asked.nights.size) == (120, 2)
    expect shown.earlier == EarlierNights {
      first: asked.first,
      last: asked.last,
      figures: Figures { total: 120, nights_disturbed: 2, has_other_quiet_hours: true },
    }
  })
}

test "the quiet hours are compared night by night, and only for the nights that are paired" {
  play(() => {
    Neighbors { cora, ann, .. } = street_in_july()
    log_nights(ann, ["05-29"])

    // From Monday, June 1, Saturday has no quiet hours, and the other nights have the same.
    var relaxed = every_night("2026-06-01", "23:00")
    relaxed.nights[5] = none
    cora.send(Server.quiet_hours.add(relaxed))

    for (first, last, differ) in [
      ("06-01", "06-05", false),
      ("06-01", "06-06", true),
      ("06-01", "06-07", true),
      ("05-30", "06-05", false),
    ] {
      expect summary_of(ann, "2026-{first}", "2026-{last}").earlier?.figures?.has_other_quiet_hours
        == differ
    }
  })
}

test "a summary in the calendar's first week has no earlier nights" {
  play(() => {
    ann = street_in_july().ann
    asking = Server.summary.between(date("0000-01-07"), date("0000-01-08"))
    expect ann.send(asking).earlier is none
    expect summary_of(ann, "0000-01-08", "0000-01-08").earlier
      == EarlierNights { first: date("0000-01-01"), last: date("0000-01-01"), figures: none }
  })
}

// ## Through the page

// Returns the summary's headline total, and then its comparison.
fn read_summary(tab: BrowserTab, first: Str, last: Str) -> List<Text> {
  tab.visit("/summary?first=2026-{first}&last=2026-{last}")
  texts(tab, ".headline strong, .comparison")
}

// Ann and Dev have each logged two hours on five nights.
fn noisy_spring() -> Neighbors {
  street = street_in_july()
  for person in [copy street.ann, copy street.dev] {
    log_nights(person, ["04-27", "05-01", "05-08", "05-29", "06-05"])
  }

  street
}

test "the comparison is printed, isn't in the spreadsheet, and is the same for a new neighbor"
    with test_tabs {
  play(() => {
    Neighbors { cora, ann, .. } = noisy_spring()
    expected: List<Text> = [
      "2 h",
      "The earlier nights, May 4, 2026 to May 31, 2026, totalled 4 h, with 2 nights disturbed. This summary's total is 2 h less.",
    ]

    tab = ann.open_tab("/")
    expect read_summary(tab, "06-01", "06-28") == expected
    tab.click("Spreadsheet")
    expect tab.downloads()[0].text().lines() == [
      "Evening of,From,Until,Minutes,Households,Prompt minutes",
      "2026-06-05,23:00,01:00,120,2,0",
    ]

    tab.set_printing(true)
    expect tab.is_visible(expected[1]) and not tab.is_visible("Spreadsheet")
    expect tab.has_text(css(".method"), "moved back by the fewest whole weeks")

    eve = joined("eve")
    move(cora, "eve", "No. 2", from: "2026-07-01")
    expect read_summary(eve.open_tab("/", browser: "phone"), "06-01", "06-28") == expected
  })
}

test "thirty nights go back five weeks, and one night goes back one" with test_tabs {
  play(() => {
    tab = noisy_spring().ann.open_tab("/")
    expect read_summary(tab, "06-01", "06-30") == [
      "2 h",
      "The earlier nights, Apr 27, 2026 to May 26, 2026, totalled 6 h, with 3 nights disturbed. This summary's total is 4 h less.",
    ]
    expect read_summary(tab, "06-05", "06-05") == [
      "2 h",
      "The earlier nights, May 29, 2026 to May 29, 2026, totalled 2 h, with 1 night disturbed. This summary's total is the same.",
    ]
  })
}

test "if the earlier nights have no entries, it says only that, even if the quiet hours differ"
    with test_tabs {
  play(() => {
    Neighbors { cora, ann, .. } = noisy_spring()
    if each(false, true) {
      cora.send(Server.quiet_hours.add(every_night("2026-06-01", "22:00")))
    }

    tab = ann.open_tab("/")
    expect read_summary(tab, "06-01", "06-08")
      == ["2 h", "Nothing was logged for the earlier nights, May 18, 2026 to May 25, 2026."]

    tab.visit("/summary?first=2025-07-01&last=2026-07-01")
    expect texts(tab, ".comparison")
      == ["Nothing was logged for the earlier nights, Jun 25, 2024 to Jun 25, 2025."]
  })
}

test "one household's entries are enough for a comparison, which follows later ones"
    with test_tabs {
  play(() => {
    Neighbors { ann, ben, dev, .. } = street_in_july()
    log_nights(ann, ["05-29", "06-05"])
    log_nights(ben, ["05-29"])
    log_nights(dev, ["06-05"])
    tab = ann.open_tab("/")
    expect read_summary(tab, "06-05", "06-05") == [
      "2 h",
      "The earlier nights, May 29, 2026 to May 29, 2026, totalled 0 min, with 0 nights disturbed. This summary's total is 2 h more.",
    ]

    log_nights(dev, ["05-29"], until: "23:45")
    expect becomes_true(10s, () => tab.is_visible("1 h 15 min more"))
    expect texts(tab, ".headline strong, .comparison") == [
      "2 h",
      "The earlier nights, May 29, 2026 to May 29, 2026, totalled 45 min, with 1 night disturbed. This summary's total is 1 h 15 min more.",
    ]
  })
}

test "each earlier night is counted by its own quiet hours, and it says if they were different"
    with test_tabs {
  play(() => {
    Neighbors { cora, ann, dev, .. } = street_in_july()
    cora.send(Server.quiet_hours.add(every_night("2026-06-01", "00:00")))
    for person in [copy ann, dev] { log_nights(person, ["05-29", "06-05"]) }
    tab = ann.open_tab("/")
    expect read_summary(tab, "06-05", "06-05") == [
      "1 h",
      "The earlier nights, May 29, 2026 to May 29, 2026, totalled 2 h, with 1 night disturbed. This summary's total is 1 h less. The quiet hours weren't the same.",
    ]
    expect read_summary(tab, "06-12", "06-12") == [
      "0 min",
      "The earlier nights, Jun 5, 2026 to Jun 5, 2026, totalled 1 h, with 1 night disturbed. This summary's total is 1 h less.",
    ]
  })
}

test "the clocks going forward shortens an earlier night, but doesn't change its quiet hours"
    with test_tabs {
  play(() => {
    Neighbors { ann, dev, .. } = street_in_july()
    for person in [copy ann, dev] {
      log_nights(person, ["03-28", "04-04"], from: "00:00", until: "03:00")
    }

    expect read_summary(ann.open_tab("/"), "04-04", "04-04") == [
      "3 h",
      "The earlier nights, Mar 28, 2026 to Mar 28, 2026, totalled 2 h, with 1 night disturbed. This summary's total is 1 h more.",
    ]
  })
}

// Ann and Dev have each logged two hours on every night from May 29 to June 28.
fn new_diary() -> Neighbors {
  street = street_in_july()
  for person in [copy street.ann, copy street.dev] {
    for day in date("2026-05-29").through(date("2026-06-28")) {
      log(person, heard("{day}", "23:00", "01:00"))
    }
  }

  street
}

const june_rise = "The earlier nights, May 4, 2026 to May 31, 2026, totalled 6 h, with 3 nights disturbed. This summary's total is 50 h more."
const since_may_29 = "{june_rise} Nothing was logged before May 29, 2026, which leaves 25 of the 28 earlier nights without a record."

test "a comparison says how many of its earlier nights are from before the diary began"
    with test_tabs {
  play(() => {
    tab = new_diary().ann.open_tab("/")
    expect read_summary(tab, "06-05", "06-05") == [
      "2 h",
      "The earlier nights, May 29, 2026 to May 29, 2026, totalled 2 h, with 1 night disturbed. This summary's total is the same.",
    ]
    expect read_summary(tab, "06-01", "06-01")
      == ["2 h", "Nothing was logged for the earlier nights, May 25, 2026 to May 25, 2026."]
    expect read_summary(tab, "06-01", "06-28") == ["56 h", since_may_29]
    tab.set_printing(true)
    expect tab.is_visible(since_may_29)
  })
}

test "anybody's entry makes the diary begin earlier, but not in a report that's been kept"
    with test_tabs {
  play(() => {
    Neighbors { cora, ben, dev, .. } = new_diary()
    shown = summary_of(cora, "2026-06-01", "2026-06-28")
    keep_report(cora, shown)
    tab = dev.open_tab("/")

    log_nights(ben, ["05-10"])
    expect read_summary(tab, "06-01", "06-28") == [
      "56 h",
      "{june_rise} Nothing was logged before May 10, 2026, which leaves 6 of the 28 earlier nights without a record.",
    ]
    expect keep_report(cora, shown) fails e and e.code == "changed_elsewhere"

    log_nights(ben, ["05-04"])
    expect read_summary(tab, "06-01", "06-28") == ["56 h", june_rise]
    tab.visit("/reports/1")
    expect texts(tab, ".comparison") == [since_may_29]
  })
}

test "an open comparison follows the deletion of the diary's first entries" with test_tabs {
  play(() => {
    Neighbors { ann, dev, .. } = neighbors(at: "07-02 15:00")
    firsts = [copy ann, copy dev].map(it => log(it, heard("2026-05-26", "23:00", "01:00")))
    for person in [copy ann, copy dev] { log_nights(person, ["06-02"]) }
    tab = ann.open_tab("/")
    expect read_summary(tab, "06-01", "06-07") == [
      "2 h",
      "The earlier nights, May 25, 2026 to May 31, 2026, totalled 2 h, with 1 night disturbed. This summary's total is the same. Nothing was logged before May 26, 2026, which leaves 1 of the 7 earlier nights without a record.",
    ]

    for i, person in [ann, dev] { person.send(Server.diary.delete(Seen.of(firsts[i]))) }
    nothing = "Nothing was logged for the earlier nights, May 25, 2026 to May 31, 2026."
    expect becomes_true(10s, () => texts(tab, ".comparison") == [nothing])
  })
}
