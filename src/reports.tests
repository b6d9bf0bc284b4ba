import calls { Edit, Seen }
import json
import tasks
import test_tabs { BrowserTab, css }
import server/scenarios { TestClient, becomes_true, kill, start, wait }
import ../share/night { date }
import ./diary
import ./helpers/accounts { joined }
import ./helpers/entries { heard, log, two_hours }
import ./helpers/homes { move }
import ./helpers/screens { texts }
import ./helpers/streets { every_night, Neighbors, neighbors, set_venue }
import ./helpers/times { june, set_clock }
import ./helpers/totals { keep_report, night_in_june, summary_of }
import ./main { play }
import ./quiet_hours

with scenarios

fn begin_quiet_hours_at(cora: TestClient, from: Str) {
  agreed = copy cora.send(Server.quiet_hours.list())[0]
  edited = every_night("{agreed.first_night}", from)
  _ = cora.send(Server.quiet_hours.change(agreed.first_night, Edit.of(agreed, edited)))
}

test "only a coordinator keeps or withdraws a report, once its last night has ended" {
  play(() => {
    Neighbors { cora, ann, dev, .. } = neighbors()
    for person in [copy ann, dev] { log(person, two_hours(5)) }
    eve = joined("eve")

    set_clock("07-01 11:59")
    shown = summary_of(cora, june(1), june(30))
    expect keep_report(cora, shown) fails e and e.message.starts_with("Its last night doesn't end")
    set_clock("07-01 12:00")
    expect keep_report(ann, shown) fails e and e.kind is :forbidden
    expect keep_report(cora, shown) == 1

    expect eve.send(Server.reports.list()) fails e and e.kind is :forbidden
    expect eve.send(Server.reports.one(1)) fails e and e.kind is :forbidden
    move(cora, "eve", "No. 2", from: "2026-07-01")
    kept = Report {
      number: 1,
      title: "July meeting",
      kept_on: date("2026-07-01"),
      is_withdrawn: false,
      summary: shown,
    }

    expect eve.send(Server.reports.one(1)) == kept and shown.total == 120

    expect ann.send(Server.reports.withdraw(1)) fails e and e.kind is :forbidden
    expect cora.send(Server.reports.withdraw(2)) fails e and e.kind is :not_found
    for _press in 1..=2 { cora.send(Server.reports.withdraw(1)) }
    expect eve.send(Server.reports.one(1)) == Report { ..kept, is_withdrawn: true }
    expect keep_report(cora, shown) == 2
    expect eve.send(Server.reports.list()).map(it => (it.number, it.is_withdrawn))
      == [(2, false), (1, true)]
  })
}

test "a title has up to 80 characters, and isn't blank" {
  play(() => {
    cora = neighbors(at: "07-02 00:30").cora
    revision = summary_of(cora, june(1), june(30)).revision
    for (title, status) in [
      (Text(""), 400),
      (" \u{a0}", 400),
      ("x".repeat(81), 400),
      ("é".repeat(80), 200),
    ] {
      body = json.fill(
        `{"first": "2026-06-01", "last": "2026-06-30", "revision": ?, "title": ?}`,
        revision,
        title,
      )
      expect cora.post("/_calls/reports/keep", body).status() == status
    }

    // It's still July 1 in UTC, and that night too.
    expect cora.send(Server.reports.list()).map(it => (it.number, it.kept_on))
      == [(1, date("2026-07-02"))]
  })
}

test "a report is refused if anything that the summary showed has changed, and only then" {
  play(() => {
    Neighbors { cora, ann, ben, dev } = neighbors()
    log(ann, two_hours(5))
    devs = log(dev, two_hours(5))
    set_clock("07-02 15:00")
    shown = summary_of(cora, june(1), june(30))
    correcting =
      Server.diary.change(devs.id, Edit.of(devs.details, heard(june(5), "23:00", "00:30")))
    change = each("times", "rating", "venue", "hours", "earlier", "note", "between", "July")
    match change {
      "times" => _ = dev.send(correcting)
      "rating" => log(ben, heard(june(5), "23:00", "01:00", :unbearable))
      "venue" => set_venue(cora, "The Forge")
      "hours" => begin_quiet_hours_at(cora, "22:00")
      "earlier" => log(dev, heard("2026-05-26", "23:00", "01:00"))
      "between" => log(dev, heard("2026-05-27", "23:00", "01:00"))  // It's in neither period.
      "note" => _ =
        dev.send(Server.diary.change(devs.id, Edit.of(devs.details, two_hours(5, note: "Drums"))))
      else => log(dev, heard("2026-07-01", "23:00", "01:00"))
    }

    is_unchanged = change is "note" | "between" | "July"
    if not is_unchanged {
      expect keep_report(cora, shown) fails e and e.code == "changed_elsewhere"
    }

    expect keep_report(cora, if is_unchanged { shown } else { summary_of(cora, june(1), june(30)) })
      == 1
  })
}

test "reports that are kept while someone logs are numbered with no gaps, and are what was shown" {
  play(() => {
    Neighbors { cora, ann, dev, .. } = neighbors(at: "07-02 15:00")
    log(ann, two_hours(5))
    (shown, logger) = (summary_of(cora, june(1), june(30)), each(0..4))
    replies = tasks.map_index(4, i => {
      if i == logger { return dev.post_call(Server.diary.add(two_hours(5))) }
      cora.post_call(Server.reports.keep(shown.first, shown.last, Seen.of(shown.revision), "July"))
    })

    expect replies.all(it => it.status() == 200 or it.contains("the summary has changed"))
    kept = replies.count(it => it.status() == 200) - 1
    expect cora.send(Server.reports.list()).map(it => (it.number, it.total))
      == List.filled_by(kept, i => (kept - i, 0))
  })
}

// ## Through the page

const june_screen = "/summary?first=2026-06-01&last=2026-06-30"

test "a coordinator keeps the summary on their screen, and a neighbor lists and reads it"
    with test_tabs {
  play(() => {
    Neighbors { cora, ann, dev, .. } = neighbors()
    for person in [copy ann, dev] {
      for day in [3, 5] { log(person, two_hours(day)) }
    }

    set_clock("07-02 15:00")
    anns = ann.open_tab("/reports")
    expect anns.is_visible("No reports have been kept yet.")
    anns.visit(june_screen)
    expect not anns.is_visible("Keep as a report")
    as_shown = texts(anns, "main > :not(.screen-only)")

    tab = cora.open_tab("/summary")
    tab.type("Report title", "July meeting")
    tab.click("Keep as a report")
    expect tab.screen().contains("Its last night doesn't end until noon.")
    tab.type("First night", june(1))
    tab.type("Last night", june(30))
    tab.click("Show")
    expect not tab.screen().contains("Its last night doesn't end until noon.")
    tab.type("Report title", " ")
    tab.click("Keep as a report")
    expect tab.is_visible("Enter a title of up to 80 characters.")
    tab.type("Report title", "July meeting")
    tab.click("Keep as a report")
    expect tab.address() == "/reports/1"

    keep_report(cora, summary_of(cora, june(3), june(3)), title: "One night")
    anns.click("Reports")
    expect texts(anns, "tbody td").chunks(6).map(cells => cells.join(" | ")) == [
      "2 | One night | Jun 3, 2026 to Jun 3, 2026 | Jul 2, 2026 | 2 h | 0 min",
      "1 | July meeting | Jun 1, 2026 to Jun 30, 2026 | Jul 2, 2026 | 4 h | 2 h",
    ]

    anns.click("July meeting")
    expect texts(anns, ".label :is(h2, p)") == ["Report 1: July meeting", "Kept on Jul 2, 2026"]
    expect texts(anns, "main > :not(.screen-only, .label)") == as_shown
    expect not anns.is_visible("Withdraw")
    for secret in ["No. 1", "No. 3", "dev"] { expect not anns.screen().contains(secret) }
  })
}

const april_screen = "/summary?first=2026-04-01&last=2026-04-30"

const show_first =
  "Nothing was kept, since these dates aren't those of the summary that's shown. Press Show first."

fn typed_in(tab: BrowserTab) -> List<Text> {
  ["First night", "Last night", "Report title"].map(label => tab.value(label))
}

fn kept_dates(cora: TestClient) -> List<Text> {
  cora.send(Server.reports.list()).map(it => "{it.first} {it.last}")
}

test "nothing is kept while a date field differs from the summary that's shown" with test_tabs {
  set_time_limit(2m)
  play(() => {
    cora = neighbors(at: "07-02 15:00").cora
    tab = cora.open_tab(each(april_screen, "/summary"))
    (first, last) = each(
      (Text("2026-05-01"), Text("2026-05-31")),
      ("2026-04-02", tab.value("Last night")),
      (tab.value("First night"), "2026-05-31"),
      ("", tab.value("Last night")),
      (tab.value("First night"), ""),
      (tab.value("First night"), "20260-04-30"),
    )
    if first != tab.value("First night") { tab.type("First night", first) }
    if last != tab.value("Last night") { tab.type("Last night", last) }
    tab.type("Report title", "May")
    tab.click("Keep as a report")
    expect kept_dates(cora).is_empty() and tab.is_visible(show_first)
    expect typed_in(tab) == [first, last, "May"]

    tab.type("First night", "2026-05-01")
    tab.type("Last night", "2026-05-31")
    tab.click("Show")
    expect not tab.is_visible(show_first) and tab.texts(css("#notices > *")) == []
    expect typed_in(tab) == ["2026-05-01", "2026-05-31", "May"]
    tab.click("Keep as a report")
    expect tab.address() == "/reports/1" and kept_dates(cora) == ["2026-05-01 2026-05-31"]
  })
}

test "Show puts backward dates in order, and keeps the title" with test_tabs {
  play(() => {
    cora = neighbors(at: "07-02 15:00").cora
    tab = cora.open_tab(april_screen)
    tab.type("Report title", "May")

    // The second time, the address already has those dates.
    for _ in 0..each(1, 2) {
      tab.type("First night", "2026-05-31")
      tab.type("Last night", "2026-05-01")
      tab.click("Show")
      expect typed_in(tab) == ["2026-05-01", "2026-05-31", "May"]
    }

    tab.click("Keep as a report")
    expect tab.address() == "/reports/1" and kept_dates(cora) == ["2026-05-01 2026-05-31"]
  })
}

table Typed | text: Str {
  april     | "2026-04-01"
  april_end | "2026-04-30"
  may       | "2026-05-01"
  cleared   | ""
  future    | "2026-12-01"
}

type Press = first(Typed) | last(Typed) | show | back | reload
type Presses = List<Press> where it.size <= 5

test "a report is kept just when the fields have the dates that are shown, and has those dates" (
  presses: Presses,
) with test_tabs {
  set_time_limit(5m)
  play(() => {
    cora = neighbors(at: "07-02 15:00").cora
    tab = cora.open_tab(april_screen)
    for press in presses {
      match press {
        :first(typed) => tab.type("First night", typed.text)
        :last(typed) => tab.type("Last night", typed.text)
        :show => tab.click("Show")
        :back => if tab.address() != april_screen { tab.back() }
        :reload => tab.reload()
      }
    }

    // The spreadsheet is named for the dates of the summary that's shown.
    tab.click("Spreadsheet")
    (first, last) = (tab.value("First night"), tab.value("Last night"))
    is_shown = tab.downloads()[0].name == "noise-{first}-to-{last}.csv"
    has_ended = last < "2026-07-02"
    tab.type("Report title", "Meeting")
    tab.click("Keep as a report")
    expect kept_dates(cora).join(", ") == if is_shown and has_ended { "{first} {last}" } else { "" }
    expect tab.is_visible(show_first) == not is_shown
  })
}

test "nothing is kept while the summary that Show asked for is on its way" with test_tabs {
  play(() => {
    cora = neighbors(at: "07-02 15:00").cora
    tab = cora.open_tab(april_screen)
    tab.type("Last night", "2026-05-31")
    tab.type("Report title", "Spring")
    tab.set_network(:late_request(5s), only: "between")
    tab.click("Show")
    tab.click("Keep as a report")
    wait(20s)
    expect kept_dates(cora) == []
  })
}

test "a press on Keep is stopped by a change that the screen doesn't show yet, or has just shown"
    with test_tabs {
  play(() => {
    Neighbors { cora, ann, dev, .. } = neighbors()
    log(ann, two_hours(5))
    devs = log(dev, two_hours(5))
    set_clock("07-02 15:00")
    tab = cora.open_tab(june_screen)
    tab.type("Report title", "July meeting")

    is_pressed_first = each(true, false)
    if is_pressed_first {
      tab.set_network(:late_request(5s))
      tab.click("Keep as a report")
    }

    _ = dev.send(
      Server.diary.change(devs.id, Edit.of(devs.details, heard(june(5), "23:00", "00:30")))
    )
    wait(20s)
    if not is_pressed_first { tab.click("Keep as a report") }
    expect cora.send(Server.reports.list()).is_empty()
    expect texts(tab, ".headline strong") == ["1 h 30 min"]
      and tab.has_text(css(".form-error"), "changed")

    tab.set_network(each(:ok, :lost_reply(1)))
    tab.click("Keep as a report")
    expect becomes_true(45s, () => tab.address() == "/reports/1")
    expect cora.send(Server.reports.list()).map(it => it.total) == [90]
  })
}

test "a withdrawn report stays readable, and is marked in the list, on screen and on paper"
    with test_tabs {
  play(() => {
    Neighbors { cora, ann, dev, .. } = neighbors(at: "07-02 15:00")
    for person in [ann, dev] { log(person, two_hours(5)) }
    keep_report(cora, summary_of(cora, june(1), june(30)))
    tab = cora.open_tab("/reports/1")
    expect tab.count(css(".withdrawn")) == 0
    tab.click("Withdraw")
    tab.click("Withdraw report")
    expect tab.is_visible("Withdrawn.") and tab.is_visible("Since it was kept")
    expect texts(tab, ".headline strong") == ["2 h"] and not tab.is_visible("Withdraw")

    tab.set_printing(true)
    for printed in ["Report 1: July meeting", "Kept on Jul 2, 2026", "Withdrawn."] {
      expect tab.is_visible(printed)
    }

    expect not tab.is_visible("Since it was kept") and not tab.is_visible("Spreadsheet")
    tab.set_printing(false)

    tab.click("Reports")
    expect texts(tab, "tbody .badge") == ["Withdrawn"]
    tab.visit("/reports/2")
    expect tab.is_visible("There's no report with that number.")
  })
}

test "a withdrawn report's spreadsheet says so in its name, and keeps its contents" with test_tabs {
  play(() => {
    Neighbors { cora, ann, dev, .. } = neighbors(at: "07-02 15:00")
    for person in [ann, dev] { log(person, two_hours(5)) }
    keep_report(cora, summary_of(cora, june(1), june(30)))
    tab = cora.open_tab("/reports/1")
    tab.click("Spreadsheet")
    tab.click("Withdraw")
    tab.click("Withdraw report")
    tab.click("Spreadsheet")
    tab.visit(june_screen)
    tab.click("Spreadsheet")

    sheets = tab.downloads()
    expect sheets.map(it => it.name) == [
      "noise-2026-06-01-to-2026-06-30.csv",
      "noise-2026-06-01-to-2026-06-30-withdrawn.csv",
      "noise-2026-06-01-to-2026-06-30.csv",
    ]
    expect sheets[0].text().lines()[1..] == ["2026-06-05,23:00,01:00,120,2,0"]
    expect sheets[1].body == sheets[0].body
  })
}

test "a report and its spreadsheet outlast every change, and the nights that differ are under it"
    with test_tabs {
  play(() => {
    Neighbors { cora, ann, dev, .. } = neighbors()
    for day in [5, 12] {
      set_clock("06-{(day + 1).zero_pad(2)} 09:00")
      for person in [copy ann, copy dev] { log(person, two_hours(day)) }
    }

    set_clock("07-02 15:00")
    expect keep_report(cora, summary_of(cora, june(1), june(30))) == 1
    tab = ann.open_tab("/reports/1")
    expect texts(tab, ".headline :is(strong, b)") == ["4 h", "4 h"]
    expect tab.is_visible("None of its nights has a different total or prompt minutes today.")
    printed = texts(tab, "main > :not(.screen-only)")
    tab.click("Spreadsheet")

    set_clock("07-03 15:00")
    dev.send(Server.diary.delete(Seen.of(night_in_june(dev, 5).entries[0])))
    for person in [copy ann, dev] { log(person, two_hours(19)) }
    begin_quiet_hours_at(cora, "00:00")
    set_venue(cora, "The Forge")
    kill()
    start([])

    later = ann.open_tab("/reports/1", browser: "phone")
    expect texts(later, "main > :not(.screen-only)") == printed
      and later.is_visible("Noise from The Foundry")
    expect texts(later, ".terms p")
      == ["Jun 1, 2026 to Jun 30, 2026: 11:00 PM to 7:00 AM every night."]
    later.click("Spreadsheet")
    for sheet in [tab.downloads()[0].text(), later.downloads()[0].text()] {
      expect sheet.lines()[1..]
        == ["2026-06-05,23:00,01:00,120,2,120", "2026-06-12,23:00,01:00,120,2,120"]
    }

    expect texts(later, ".screen-only tbody td").chunks(5).map(cells => cells.join(" | ")) == [
      "Fri, Jun 5 | 2 h | 0 min | 2 h | 0 min",
      "Fri, Jun 12 | 2 h | 1 h | 2 h | 1 h",
      "Fri, Jun 19 | 0 min | 1 h | 0 min | 0 min",
    ]
    today = summary_of(ann, june(1), june(30))
    expect (today.total, today.prompt) == (120, 60)
  })
}

test "a report keeps its comparison, whatever becomes of the earlier nights" with test_tabs {
  play(() => {
    Neighbors { cora, ann, dev, .. } = neighbors(at: "07-02 15:00")
    for person in [copy ann, copy dev] {
      log(person, heard("2026-05-01", "23:00", "02:00"))
      log(person, two_hours(5))
    }

    keep_report(cora, summary_of(cora, june(1), june(30)))
    for person in [copy ann, dev] { log(person, heard("2026-05-08", "23:00", "01:00")) }
    kill()
    start([])

    tab = ann.open_tab("/reports/1")
    expect texts(tab, ".comparison") == [
      "The earlier nights, Apr 27, 2026 to May 26, 2026, totalled 3 h, with 1 night disturbed. This summary's total is 1 h less. Nothing was logged before May 1, 2026, which leaves 4 of the 30 earlier nights without a record.",
    ]
    expect tab.is_visible("None of its nights has a different total or prompt minutes today.")
    tab.visit(june_screen)
    expect texts(tab, ".comparison strong") == ["3 h less"]
  })
}

test "a night differs if only its prompt minutes do, and one outside the report never does" {
  play(() => {
    Neighbors { cora, ann, ben, dev } = neighbors()
    for person in [copy ann, ben] { log(person, two_hours(5)) }
    set_clock("07-02 15:00")
    log(dev, two_hours(5))
    keep_report(cora, summary_of(cora, june(5), june(5)))
    kept = ann.send(Server.reports.one(1))

    move(cora, "ben", "No. 2")
    for person in [copy ann, dev] {
      for day in [4, 6] { log(person, two_hours(day)) }
    }

    expect ann.send(Server.reports.one(1)) == kept
    expect ann.send(Server.reports.differences(1)) == [
      ThenAndNow {
        date: date(june(5)),
        kept: Minutes { total: 120, prompt: 0 },
        today: Minutes { total: 120, prompt: 120 },
      },
    ]
  })
}
