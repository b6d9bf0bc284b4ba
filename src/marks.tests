import test_tabs { css }
import server/scenarios { TestClient, wait }
import ../share/night { date, span }
import ./helpers/entries { diary_of, heard, log, start_timer, two_hours }
import ./helpers/homes { move }
import ./helpers/screens { texts }
import ./helpers/streets { Neighbors, neighbors, set_zone }
import ./helpers/times { june, moment, set_clock, zone_named }
import ./helpers/totals { night_in_june }
import ./main { play }
import ./timer

with scenarios

fn london_zone() -> Zone { zone_named("Europe/London") }

test "the next night ends at noon on the street's clock, even if the clocks change before then" {
  (evening, noon) = each(
    ("2026-06-05", "2026-06-07T11:00:00Z"),
    ("2026-03-27", "2026-03-29T11:00:00Z"),
    ("2026-10-23", "2026-10-25T12:00:00Z"),
  )
  expect is_in_time(london_zone(), date(evening), moment(noon) - 1ms)
  expect not is_in_time(london_zone(), date(evening), moment(noon))
}

fn entry_for(evening: Str, began: Str, ended: Str, mark: Mark = :unmarked) -> Entry {
  Entry {
    household_id: "",
    author_id: "",
    night: date(evening),
    span: span(began, ended),
    severity: :disruptive,
    mark,
  }
}

test "a timer vouches for just the minutes that it suggests, in its own night" {
  started = moment("2026-06-05T23:00:40+01:00")
  timer = Timer { started, stopped: moment("2026-06-06T01:00:20+01:00") }
  expect was_timed(london_zone(), timer, entry_for(june(5), "23:00", "01:00"))
  for entry in [
    entry_for(june(5), "22:59", "01:00"),
    entry_for(june(5), "23:00", "01:01"),
    entry_for(june(4), "23:00", "01:00"),
    entry_for(june(6), "23:00", "01:00"),
  ] {
    expect not was_timed(london_zone(), timer, entry)
  }

  for stopped in [none, some(moment("2026-06-06T12:00:00+01:00")), some(started + 27h)] {
    expect not was_timed(
      london_zone(),
      Timer { started, stopped },
      entry_for(june(5), "23:00", "01:00"),
    )
  }
}

test "a correction keeps any mark unless it changes the night or adds a minute" {
  (mark, now) = (each(Mark.all), moment("2026-06-20T15:00:00Z"))
  was = entry_for(june(5), "23:00", "01:00", mark: mark)
  for (day, began, ended, expected) in [
    (5, "23:00", "01:00", mark),
    (5, "23:01", "00:59", mark),
    (5, "22:59", "23:30", Mark.late),
    (5, "00:30", "01:01", Mark.late),
    (4, "23:00", "01:00", Mark.late),
    (19, "23:00", "01:00", Mark.prompt),
  ] {
    expect after_correction(london_zone(), was, date(june(day)), span(began, ended), now)
      == expected
  }
}

// ## On the server

// A night's total, and its prompt minutes.
fn minutes_of(person: TestClient, day: Int) -> (Int, Int) {
  drawn = night_in_june(person, day).night
  (drawn.total, drawn.prompt)
}

test "an entry is late from noon on Sunday, and only its readers see that, or when it was saved"
    with test_tabs {
  play(() => {
    Neighbors { cora, ann, dev, .. } = neighbors()
    log(ann, two_hours(5))
    set_clock("06-07 11:59")
    log(dev, heard(june(5), "23:00", "00:00"))
    set_clock("06-07 12:00")
    log(dev, heard(june(5), "00:00", "01:00"))

    anns: List<Text> = ["First saved Jun 6, 2026, 9:00 AM"]
    devs: List<Text> = [
      "First saved Jun 7, 2026, 11:59 AM",
      "Late",
      "First saved Jun 7, 2026, 12:00 PM",
    ]
    for (reader, shown) in [(cora, anns + devs), (copy ann, anns), (dev, devs)] {
      night_tab = reader.open_tab("/nights/{june(5)}")
      expect texts(night_tab, ".late, .first-saved") == shown
      expect texts(night_tab, ".stats dd")[..2] == ["2 h", "1 h"]
    }

    tab = ann.open_tab("/summary")
    tab.click("Spreadsheet")
    expect tab.downloads()[0].text().lines()[1..] == ["2026-06-05,23:00,01:00,120,2,60"]
  })
}

test "two housemates' prompt entries make no minute prompt, until one of them is moved" {
  play(() => {
    Neighbors { cora, ann, ben, dev } = neighbors()
    for person in [copy ann, ben] { log(person, two_hours(5)) }
    set_clock("06-20 15:00")
    log(dev, two_hours(5))
    expect minutes_of(ann, 5) == (120, 0)
    set_clock("07-01 15:00")
    move(cora, "ben", "No. 2")
    expect minutes_of(ann, 5) == (120, 120)
  })
}

test "neither a move nor a new time zone changes a mark, or when an entry was first saved" {
  play(() => {
    Neighbors { cora, ben, .. } = neighbors()
    for day in [5, 3] { log(ben, two_hours(day)) }
    before = diary_of(ben).map(it => (it.is_late, it.first_saved))
    expect before.map(it => it.0) == [false, true]

    set_clock("07-01 15:00")
    move(cora, "ben", "No. 2")
    set_zone(cora, "Pacific/Honolulu")
    expect diary_of(ben).map(it => (it.is_late, it.first_saved)) == before
  })
}

test "a timed entry is prompt however long after, if it's within a timer that was stopped that night" {
  play(() => {
    Neighbors { ann, dev, .. } = neighbors(at: "06-05 22:00")
    (is_stopped_that_night, began, is_late, minutes) = each(
      (true, "23:10", false, (110, 110)),
      (true, "22:50", true, (120, 0)),
      (false, "23:00", true, (120, 0)),
    )
    set_clock("06-05 23:00")
    started = start_timer(dev)
    set_clock("06-06 01:00")
    if is_stopped_that_night { dev.send(Server.timer.stop(started)) }
    set_clock("06-06 09:00")
    log(ann, two_hours(5))
    set_clock("06-20 15:00")
    if not is_stopped_that_night { dev.send(Server.timer.stop(started)) }
    dev.send(Server.timer.finish(started, heard(june(5), began, "01:00")))
    expect diary_of(dev).map(it => it.is_late) == [is_late] and minutes_of(ann, 5) == minutes
  })
}

test "a timed entry that's given an earlier start is late, even once that's put back"
    with test_tabs {
  play(() => {
    Neighbors { ann, dev, .. } = neighbors(at: "06-12 23:05")
    started = start_timer(ann)
    set_clock("06-13 01:00")
    ann.send(Server.timer.stop(started))
    log(dev, two_hours(12))

    set_clock("06-15 15:00")
    tab = ann.open_tab("/log/timed")
    tab.type("Began", "23:00")
    tab.click("Disruptive")
    tab.click("Save entry")
    expect tab.is_visible("Late") and minutes_of(ann, 12) == (120, 0)

    tab.click(css(".edit"))
    tab.type("Began", "23:05")
    tab.click("Save entry")
    expect tab.is_visible("Late") and minutes_of(ann, 12) == (115, 0)
  })
}

test "the form warns before a correction makes a prompt entry late, and only then" with test_tabs {
  play(() => {
    Neighbors { ann, dev, .. } = neighbors()
    log(dev, two_hours(5))
    editor = "/diary/{log(ann, two_hours(5)).id}"
    set_clock("06-20 15:00")
    tab = ann.open_tab(editor)
    tab.type("Note", "Drums")
    tab.click("Unbearable")
    for (ended, is_warned, is_late, minutes) in [
      ("00:30", false, false, (90, 90)), ("01:00", true, true, (120, 0)),
      ("00:30", false, true, (90, 0)), ("02:00", false, true, (120, 0)),
    ] {
      tab.type("Ended", ended)
      expect (tab.count(css(".alert")) == 1) == is_warned
      tab.click("Save entry")
      expect tab.is_visible("Late") == is_late
        and diary_of(ann)[0].details.ended == night.clock(ended)
      expect texts(tab, ".first-saved") == ["First saved Jun 6, 2026, 9:00 AM"]
      expect minutes_of(ann, 5) == minutes
      tab.click(css(".edit"))
    }
  })
}

test "a correction that's typed before noon and saved after it still gets its warning first"
    with test_tabs {
  play(() => {
    ann = neighbors().ann
    saved = log(ann, two_hours(5))
    set_clock("06-07 11:59")
    tab = ann.open_tab("/diary/{saved.id}")
    tab.type("Ended", "02:00")
    expect tab.count(css(".alert")) == 0

    wait(1m)
    tab.click("Save entry")
    expect diary_of(ann) == [saved] and tab.has_text(css("form"), "Nothing was saved")
    expect tab.has_text(css(".alert"), "will mark all of it late")
    tab.click("Save entry")
    expect diary_of(ann)[0].is_late
  })
}
