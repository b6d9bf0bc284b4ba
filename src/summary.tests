import calls { Edit, Seen }
import test_tabs { css }
import server/scenarios
import ../share/night { date }
import ./diary
import ./helpers/entries { heard, log }
import ./helpers/homes { move, resident }
import ./helpers/screens { style_of, texts }
import ./helpers/streets { coordinator, noisy_street, NoisyStreet, usual_hours }
import ./main { play }

with scenarios

test "the summary's figures match those worked out by hand, and name nobody" with test_tabs {
  play(() => {
    cora = noisy_street().cora

    // Di is alone in her minutes, so she isn't one of the households confirming.
    log(resident(cora, "di", "No. 4"), heard("2027-02-25", "23:40", "01:00", :unbearable))

    tab = cora.open_tab("/summary")
    expect texts(tab, ".headline strong") == ["2 h 35 min"]
    expect texts(tab, ".stats dd") == [
      "3",
      "of 28 with quiet hours",
      "3",
      "1 h 15 min",
      "Night of Sat, Feb 27, 12:30 AM – 1:45 AM",
    ]
    expect texts(tab, ".night :is(.date, .total)")
      == ["Thu Feb 18", "30 min", "Thu Feb 25", "40 min", "Sat Feb 27", "1 h 25 min"]
    expect texts(tab, ".headline b") == ["1 h 25 min"] and tab.count(css(".unmarked")) == 0
    expect texts(tab, ".night .prompt") == ["0 min", "0 min", "1 h 25 min"]

    bars = texts(tab, ".bars :is(dt, .length)").chunks(2).map(pair => pair.join(" "))
    expect bars[2..7]
      == ["Wednesday –", "Thursday 1 h 10 min", "Friday –", "Saturday 1 h 25 min", "Sunday –"]
    expect bars[7..12] == ["11 PM 50 min", "12 AM 50 min", "1 AM 45 min", "2 AM –", "3 AM 10 min"]
    expect bars[12..] == ["Noticeable 30 min", "Disruptive 1 h 50 min", "Unbearable 15 min"]
    noticeable_bar = style_of(tab, ".columns > :last-child .track:first-of-type span")
    expect noticeable_bar.contains("width: 27%")
    for secret in ["No. 1", "baby"] { expect not tab.screen().contains(secret) }
  })
}

test "a period includes both of its ends, in either order, and may have nothing in it"
    with test_tabs {
  play(() => {
    tab = noisy_street().ann.open_tab("/summary")
    for (first, last, total) in [
      ("18", "25", "1 h 10 min"), ("27", "19", "2 h 5 min"), ("26", "26", "0 min"),
    ] {
      tab.type("First night", "2027-02-{first}")
      tab.type("Last night", "2027-02-{last}")
      tab.click("Show")
      expect texts(tab, ".headline strong") == [total]
    }

    expect tab.is_visible("No quiet-hour minutes were confirmed on these nights.")
  })
}

test "a period stops at tonight and goes back at most a year, and the screen says so"
    with test_tabs {
  play(() => {
    tab = noisy_street().ann.open_tab("/summary?first=0001-01-01&last=9999-12-31")
    expect texts(tab, "hgroup p") == ["As logged on Alder Row, Feb 28, 2026 to Feb 28, 2027"]
    expect tab.is_visible("of 59 with quiet hours") and tab.count(css(".alert")) == 1
  })
}

test "the total follows a correction, a deletion and new quiet hours, but not a move from tonight" {
  play(() => {
    NoisyStreet { cora, ann, bo } = noisy_street()
    asking = Server.summary.between(none, none)
    saved = log(bo, heard("2027-02-26", "01:00", "01:30"))
    expect ann.send(asking).total == 185
    _ = bo.send(
      Server.diary.change(saved.id, Edit.of(saved.details, heard("2027-02-26", "01:00", "01:10")))
    )
    expect ann.send(asking).total == 165
    bo.send(Server.diary.delete(Seen.of(bo.send(Server.diary.to_edit(saved.id)))))
    move(cora, "bo", "No. 1", from: "2027-02-28")
    expect ann.send(asking).total == 155

    var stricter = usual_hours("2027-02-20")
    stricter.nights[3] = quiet_hours.Hours {
      from: night.clock("22:00"),
      until: night.clock("23:55"),
    }

    cora.send(Server.quiet_hours.add(stricter))
    expect ann.send(asking).total == 215
  })
}

test "two hours on the clock count as one on the night that it goes forward" {
  play(() => {
    cora = coordinator("America/New_York")
    cora.send(Server.quiet_hours.add(usual_hours("2026-01-01")))
    for name in ["ann", "bo"] {
      log(resident(cora, name, "{name}'s"), heard("2026-03-07", "01:30", "03:30"))
    }

    expect cora.send(Server.summary.between(date("2026-03-01"), none)).total == 60
  })
}

test "noise that goes on while the clocks go forward has no break" with test_tabs {
  play(() => {
    cora = coordinator("Europe/London")
    cora.send(Server.quiet_hours.add(usual_hours("2026-01-01")))
    for name in ["ann", "bo"] {
      person = resident(cora, name, "{name}'s")
      log(person, heard("2026-03-27", "00:30", "01:45"))
      log(person, heard("2026-03-28", "00:30", "03:00"))
    }

    expect texts(cora.open_tab("/summary?first=2026-03-01"), ".stats dd")[3..]
      == ["1 h 30 min", "Night of Sat, Mar 28, 12:30 AM – 3:00 AM"]
  })
}

test "of two runs that are as long, the earlier is the longest, and noon ends a run" {
  (first, last) = (date("2027-02-26"), date("2027-02-27"))
  (until_noon, from_noon) = (night.span("11:00", "12:00"), night.span("12:00", "13:00"))
  period = [(first, until_noon), (last, from_noon)].map(((evening, span)) => Evidence {
    date: evening,
    entries: ["1", "2"].map(id => state.Entry {
      household_id: id,
      author_id: id,
      night: evening,
      span,
      severity: :noticeable,
    }),
    quiet: span,
  })

  summary = summarize(first, last, period)
  expect summary.total == 120 and summary.households == 2
  expect summary.longest == Run { date: first, span: until_noon, minutes: 60 }
  expect summary.by_hour[0] == 60 and summary.by_hour[23] == 60
}

test "the spreadsheet has just the stretches that make up the total" with test_tabs {
  play(() => {
    tab = noisy_street().ann.open_tab("/summary")
    tab.click("Spreadsheet")
    expect tab.downloads()[0].text().lines() == [
      "Evening of,From,Until,Minutes,Households,Prompt minutes",
      "2027-02-18,23:50,00:20,30,2,0",
      "2027-02-25,23:00,23:40,40,2,0",
      "2027-02-27,00:30,01:00,30,2,30",
      "2027-02-27,01:00,01:15,15,3,15",
      "2027-02-27,01:15,01:45,30,2,30",
      "2027-02-27,03:00,03:10,10,2,10",
    ]
  })
}

test "the summary states the quiet hours of its own nights, and of no others" with test_tabs {
  play(() => {
    cora = coordinator()
    cora.send(Server.quiet_hours.add(usual_hours("2027-02-01")))
    var relaxed = usual_hours("2027-02-24")
    relaxed.nights[5] = none
    cora.send(Server.quiet_hours.add(relaxed))

    tab = cora.open_tab("/summary?first=2027-01-30")
    expect texts(tab, ".terms p") == [
      "Jan 30, 2027 to Jan 31, 2027: No quiet hours.",
      "Feb 1, 2027 to Feb 23, 2027: 11:00 PM to 7:00 AM on Monday, Tuesday, Wednesday, Thursday, and Sunday nights. 12:30 AM to 8:00 AM on Friday and Saturday nights.",
      "Feb 24, 2027 to Feb 28, 2027: 11:00 PM to 7:00 AM on Wednesday, Thursday, and Sunday nights. 12:30 AM to 8:00 AM on Friday nights. No quiet hours on Saturday nights.",
    ]

    tab.visit("/summary?first=2027-02-14&last=2027-02-18")
    expect texts(tab, ".terms p")
      == ["Feb 14, 2027 to Feb 18, 2027: 11:00 PM to 7:00 AM every night."]
  })
}
