// What a move does to a person's entries, and to what they may log and read.
import calls { Edit, Seen }
import tasks
import test_tabs { BrowserTab, css }
import server/scenarios { TestClient, wait }
import ../share/night { date }
import ./diary
import ./helpers/accounts { id_of, joined }
import ./helpers/entries { diary_of, heard, log, start_timer, two_hours }
import ./helpers/homes { home_at, move, resident, saved_home, set_home }
import ./helpers/streets { coordinator, london, Neighbors, neighbors }
import ./helpers/times { june, set_clock }
import ./helpers/totals { night_in_june }
import ./households
import ./main { play }
import ./summary
import ./timer

with scenarios

fn notes_of(person: TestClient) -> List<Text> { diary_of(person).map(it => Text(it.details.note)) }

test "a first night is from the year 2000 up to today, and only a coordinator gives one" {
  play(() => {
    // It's the morning of March 1, whose night hasn't begun.
    cora = london()
    ben = resident(cora, "ben", "No. 1")
    log(ben, two_hours(5))
    (home, entries) = (saved_home(cora, "ben"), diary_of(cora))
    for (first_night, reason) in [
      ("2027-03-02", "Their first night can't be after today."),
      ("9999-12-31", "Their first night can't be after today."),
      ("1999-12-31", "Check the year."),
    ] {
      expect move(cora, "ben", "No. 2", from: first_night) fails e and e.message.starts_with(reason)
    }

    later = Edit.of(home, home_at(home?.household_id else never, from: june(10)))
    expect ben.send(Server.households.assign(id_of(cora, "ben"), Seen.of(0), later)) fails e
      and e.kind is :forbidden
    expect saved_home(cora, "ben") == home and diary_of(cora) == entries

    for first_night in ["2027-03-01", "2027-02-28", "2000-01-01"] {
      move(cora, "ben", "No. 2", from: first_night)
      expect saved_home(cora, "ben")?.first_night == :dated(date(first_night))
    }
  })
}

test "today is the street's date, which may not be the server's" {
  play(() => {
    // It's 09:00 on March 1 in UTC.
    (zone, hours, today) =
      each(("Pacific/Honolulu", 0h, "2027-02-28"), ("Asia/Tokyo", 7h, "2027-03-02"))
    cora = coordinator(zone)
    _ = (resident(cora, "ben", "No. 1"), cora.send(Server.households.add("No. 2")))
    wait(hours)
    offers = cora.send(Server.households.offers(id_of(cora, "ben")))
    expect offers.first_where(it => it.name == "No. 2")?.home.first_night == :dated(date(today))
    expect move(cora, "ben", "No. 2", from: "{night.shift(date(today), 1)}") fails e
      and e.kind is :invalid
    move(cora, "ben", "No. 2", from: today)
  })
}

test "someone who has moved logs only from their first night on" {
  play(() => {
    cora = london()
    (ann, ben) = (resident(cora, "ann", "No. 1"), resident(cora, "ben", "No. 1"))
    log(ann, two_hours(5))
    move(cora, "ben", "No. 2", from: june(10))

    too_early =
      "Your first night in this household is June 10, 2026, so you can't log an earlier one."
    for day in [5, 9] {
      expect log(ben, two_hours(day)) fails e and e.message == too_early
    }

    expect night_in_june(ann, 5).night.total == 0

    saved = log(ben, two_hours(10))
    expect ben.send(Server.diary.change(saved.id, Edit.of(saved.details, two_hours(9)))) fails e
      and e.message == too_early
    log(ann, two_hours(10))
    expect night_in_june(ann, 10).night.total == 120
  })
}

test "putting a slip right takes the entry and its note to the real household" {
  play(() => {
    cora = london()
    (ann, cat, dev) = (
      resident(cora, "ann", "No. 1"),
      resident(cora, "cat", "No. 3"),
      resident(cora, "dev", "No. 3"),
    )
    log(ann, two_hours(12))
    saved = log(cat, two_hours(12, note: "baby woke"))
    expect night_in_june(ann, 12).night.total == 120

    expect move(cora, "cat", "No. 1") == 1
    expect night_in_june(ann, 12).night.total == 0 and night_in_june(ann, 12).households == 1
    for reader in [copy ann, copy cat] { expect notes_of(reader).sorted() == ["", "baby woke"] }
    expect diary_of(dev).is_empty() and night_in_june(dev, 12).entries.is_empty()
    expect cat.send(Server.diary.to_edit(saved.id)) == diary.Entry { ..saved, household: "No. 1" }

    seen = copy diary_of(ann).first_where(it => it.id == saved.id) else never
    expect ann.send(Server.diary.delete(Seen.of(seen))) fails e and e.kind is :forbidden
    _ = cat.send(
      Server.diary.change(saved.id, Edit.of(saved.details, two_hours(12, note: "twice")))
    )
    expect notes_of(ann).has("twice")
  })
}

test "entries from the first night on go with their author, and earlier ones stay" {
  play(() => {
    cora = london()
    (ann, ben) = (resident(cora, "ann", "No. 1"), resident(cora, "ben", "No. 1"))
    for day in 9..=11 {
      for person in [copy ann, copy ben] { log(person, two_hours(day)) }
    }

    summing = Server.summary.between(date(june(9)), date(june(11)))
    expect ann.send(summing).total == 0
    expect move(cora, "ben", "No. 2", from: june(10)) == 2
    expect ann.send(summing).total == 240 and ann.send(summing).households == 2
    expect diary_of(ben).map(it => "{it.details.night} {it.household}")
      == ["2026-06-11 No. 2", "2026-06-10 No. 2"]

    bens = diary_of(ann).filter(it => it.author == "ben")
    expect bens.map(it => "{it.details.night} {it.household}") == ["2026-06-09 No. 1"]
    ann.send(Server.diary.delete(Seen.of(bens[0])))
    expect diary_of(cora).size == 5
  })
}

test "a new tenant sees the band of an earlier night, but not the last tenant's entry" {
  play(() => {
    cora = london()
    anns = log(resident(cora, "ann", "No. 1"), two_hours(5, note: "I cried."))
    log(resident(cora, "dev", "No. 3"), two_hours(5, note: "Drums"))
    set_home(cora, "ann", none)
    eve = joined("eve")
    move(cora, "eve", "No. 1", from: june(6))

    fifth = night_in_june(eve, 5)
    expect diary_of(eve).is_empty() and fifth.entries.is_empty()
    expect fifth.night.total == 120 and fifth.night == night_in_june(cora, 5).night
    for id in [copy anns.id, "unknown"] {
      expect eve.send(Server.diary.delete(Seen.of(diary.Entry { ..anns, id }))) fails e
        and e.kind is :not_found
        and e.message == "That entry isn't in your diary. It may have been deleted."
    }

    expect notes_of(cora).sorted() == ["Drums", "I cried."]
    move(cora, "eve", "No. 1", from: june(5))
    expect notes_of(eve) == ["I cried."]
  })
}

test "someone who comes back doesn't see what they left behind, which still counts" {
  play(() => {
    cora = london()
    (ann, ben) = (resident(cora, "ann", "No. 1"), resident(cora, "ben", "No. 1"))
    log(ben, two_hours(5, note: "I cried."))
    log(resident(cora, "dev", "No. 3"), two_hours(5))
    expect set_home(cora, "ben", none) == 0
    expect move(cora, "ben", "No. 1", from: "2026-07-01") == 0

    expect night_in_june(ben, 5).night.total == 120 and diary_of(ben).is_empty()
    left = copy diary_of(ann)[0]
    expect left.household == "No. 1" and left.details.note == "I cried." and not left.may_edit
    ann.send(Server.diary.delete(Seen.of(left)))
    expect night_in_june(ben, 5).night.total == 0
  })
}

test "an entry that's logged during a move is never taken along without warning, or left out" {
  play(() => {
    cora = london()
    ben = resident(cora, "ben", "No. 1")
    new_home = home_at(cora.send(Server.households.add("No. 2")))
    moving = Server.households.assign(
      id_of(cora, "ben"),
      Seen.of(0),
      Edit.of(saved_home(cora, "ben"), new_home),
    )
    mover = each(0, 1)
    replies = tasks.map_index(2, i => {
      if i == mover {
        cora.post_call(moving)
      } else {
        ben.post_call(Server.diary.add(two_hours(5)))
      }
    })

    was_moved = replies[mover].status() == 200
    expect was_moved or replies[mover].contains("Check how many entries will go with them")
    expect diary_of(ben).map(it => Text(it.household))
      == [if was_moved { "No. 2" } else { "No. 1" }]
  })
}

// ## Through the page

test "a coordinator sees someone's first night beside them, and changes it" with test_tabs {
  play(() => {
    cora = london()
    _ = resident(cora, "ben", "No. 1")
    tab = cora.open_tab("/people")
    expect tab.texts(css("td small")) == ["from the start"]

    tab.click("Move ben@example.com")
    tab.click("From a night")
    tab.click("Save")
    expect tab.count(css("dialog .field-error")) == 1
    expect saved_home(cora, "ben")?.first_night == :from_the_start

    tab.type("First night", "2027-03-02")
    tab.click("Save")
    expect tab.has_text(css("dialog .field-error"), "Their first night can't be after today.")
    tab.type("First night", june(10))
    tab.click("Save")
    expect tab.texts(css("td small")) == ["from Jun 10, 2026"]

    tab.click("Move ben@example.com")
    expect tab.value("First night") == june(10)
    tab.type("Lives at", "No household")
    expect not tab.is_visible("From a night")
    tab.click("Save")
    expect tab.texts(css("td small")).is_empty()
  })
}

fn offered(tab: BrowserTab, name: Str, household: Str) -> Text {
  tab.click("Move {name}@example.com")
  tab.type("Lives at", household)
  shown = if tab.is_checked("From the start") { "the start" } else { tab.value("First night") }
  tab.click("Cancel")
  shown
}

test "the form offers today, or the start for a first household that has no entries"
    with test_tabs {
  play(() => {
    (cora, today) = (london(), "2027-03-01")
    log(resident(cora, "ann", "No. 1"), two_hours(5))
    log(resident(cora, "dev", "No. 3"), two_hours(5))
    _ = (resident(cora, "ben", "No. 1"), joined("eve"), cora.send(Server.households.add("No. 2")))
    for name in ["ann", "ben", "eve"] { set_home(cora, name, none) }

    // Eve has never had a household, and Ben has, though he logged nothing.
    tab = cora.open_tab("/people")
    expect offered(tab, "eve", "No. 2") == "the start" and offered(tab, "eve", "No. 1") == today
    expect offered(tab, "eve", "No. 3") == today
    expect offered(tab, "ben", "No. 2") == today and offered(tab, "dev", "No. 1") == today

    // Looking at another household doesn't lose the first night that's saved.
    tab.click("Move dev@example.com")
    for household in ["No. 1", "No. 3"] { tab.type("Lives at", household) }
    expect tab.is_checked("From the start")
  })
}

test "a newcomer to a household that has entries starts tonight, and so does their log form"
    with test_tabs {
  play(() => {
    set_clock("06-06 09:00")
    cora = london()
    (ann, eve) = (resident(cora, "ann", "No. 1"), joined("eve"))
    _ = cora.send(Server.households.add("No. 2"))
    log(ann, two_hours(5))

    set_clock("06-10 15:00")
    tab = cora.open_tab("/people")
    expect offered(tab, "eve", "No. 1") == june(10) and offered(tab, "eve", "No. 2") == "the start"
    move(cora, "eve", "No. 1", from: june(10))
    (eves, anns) = (eve.open_tab("/log"), ann.open_tab("/log"))
    expect eves.value("Evening of") == june(10) and anns.value("Evening of") == june(9)
    expect eves.count(css(".alert")) == 0

    eves.visit("/nights/{june(5)}")
    eves.click("Log this night")
    expect eves.value("Evening of") == june(10)
    expect eves.texts(css(".alert")) == [
      "Your first night in this household is Jun 10, 2026, so the form starts there, and not at Jun 5, 2026.",
    ]
  })
}

const wait_for_noon = "Your first night in this household is June 6, 2026. You can log and start a timer from noon that day."

test "a tenant who's moved in before noon gets nothing of last night, and can log from noon"
    with test_tabs {
  play(() => {
    Neighbors { cora, ann, dev, .. } = neighbors()
    anns = log(ann, two_hours(5, note: "I cried"))
    log(dev, two_hours(5))
    for name in ["ann", "ben"] { set_home(cora, name, none) }
    eve = joined("eve")

    tab = cora.open_tab("/people")
    tab.click("Move eve@example.com")
    tab.type("Lives at", "No. 1")
    expect tab.value("First night") == june(6)
    tab.type("First night", june(7))
    tab.click("Save")
    expect tab.texts(css("dialog .field-error")) == ["Their first night can't be after today."]
    tab.type("First night", june(6))
    tab.click("Save")

    expect diary_of(eve).is_empty() and night_in_june(eve, 5).night.total == 120
    expect eve.send(Server.diary.delete(Seen.of(anns))) fails e and e.kind is :not_found
    for details in [two_hours(5), heard(june(6), "12:00", "12:30")] {
      expect log(eve, details) fails e and e.message == wait_for_noon
    }

    eves = eve.open_tab("/", browser: "phone")
    expect eves.texts(css(".alert")) == [
      "Your first night in this household is Jun 6, 2026. You can log and start a timer from noon that day.",
    ]
    set_clock("06-06 11:59")
    eves.click("It's loud now")
    expect eves.screen().contains(wait_for_noon) and eve.send(Server.timer.current()) is none

    set_clock(each("06-06 12:00", "06-06 13:00"))
    eves.reload()
    expect eves.count(css(".alert")) == 0
    eves.click("It's loud now")
    expect eve.send(Server.timer.current())?.night == date(june(6))

    set_clock("06-06 13:00")
    expect log(eve, heard(june(6), "12:00", "12:30")).household == "No. 1"
    expect log(eve, two_hours(5)) fails e and e.message.ends_with("can't log an earlier one.")
  })
}

test "a move before noon leaves last night's entry behind, unless that night is chosen"
    with test_tabs {
  play(() => {
    Neighbors { cora, ann, ben, .. } = neighbors()
    for person in [copy ann, copy ben] { log(person, two_hours(5)) }

    tab = cora.open_tab("/people")
    tab.click("Move ben@example.com")
    tab.type("Lives at", "No. 3")
    is_backdated = each(false, true)
    if is_backdated { tab.type("First night", june(5)) }
    tab.click("Save")
    expect tab.count(css("dialog")) == 0
    expect (diary_of(ben).size, night_in_june(ann, 5).night.total)
      == if is_backdated { (1, 120) } else { (0, 0) }
  })
}

test "a timer from before a move can be stopped and discarded, but not logged" with test_tabs {
  play(() => {
    Neighbors { cora, ben, .. } = neighbors(at: "06-12 23:05")
    _ = start_timer(ben)
    set_clock("06-13 09:00")
    tab = cora.open_tab("/people")
    tab.click("Move ben@example.com")
    tab.type("Lives at", "No. 3")
    tab.click("Save")

    bens = ben.open_tab("/", browser: "phone")
    for step in ["It's stopped", "Finish the entry", "Disruptive", "Save entry"] {
      bens.click(step)
    }

    expect bens.has_text(css("form"), "Your first night in this household is June 13, 2026.")
    for step in ["Cancel", "Nights", "Discard", "Discard them"] { bens.click(step) }
    expect ben.send(Server.timer.current()) is none and diary_of(ben).is_empty()
  })
}

test "someone who moves can't confirm a night that they spent with their old housemate"
    with test_tabs {
  play(() => {
    cora = london()
    (ann, ben) = (resident(cora, "ann", "No. 1"), resident(cora, "ben", "No. 1"))
    _ = cora.send(Server.households.add("No. 2"))
    log(ann, two_hours(5))

    tab = cora.open_tab("/people")
    tab.click("Move ben@example.com")
    tab.type("Lives at", "No. 2")
    tab.click("Save")
    reply = ben.post_call(Server.diary.add(two_hours(5)))
    expect night_in_june(ann, 5).night.total == 0
    expect reply.contains("Your first night")
  })
}

test "the form says how many entries will go, and saves nothing until it has" with test_tabs {
  play(() => {
    cora = london()
    ben = resident(cora, "ben", "No. 1")
    _ = cora.send(Server.households.add("No. 2"))
    for day in 9..=11 { log(ben, two_hours(day)) }

    tab = cora.open_tab("/people")
    tab.click("Move ben@example.com")
    tab.type("Lives at", "No. 2")
    expect tab.count(css("dialog .alert")) == 0
    tab.type("First night", june(11))
    expect tab.texts(css("dialog .alert")) == [
      "1 entry will go with ben to this household. Totals may change, and so may who reads the notes.",
    ]

    // Save is pressed while the count is still on its way.
    tab.set_network(:late_request(5s), only: "entries_to_move")
    tab.click("From the start")
    tab.click("Save")
    wait(20s)
    expect tab.has_text(css("dialog .alert"), "3 entries will go with ben")
    expect diary_of(ben).all(it => it.household == "No. 1")

    // Ben logs another while the move is on its way.
    tab.set_network(:late_request(5s))
    tab.click("Save")
    log(ben, two_hours(12))
    wait(20s)
    expect tab.has_text(css("dialog"), "Nothing was saved.")
    expect tab.has_text(css("dialog .alert"), "4 entries will go with ben")
    expect diary_of(ben).all(it => it.household == "No. 1")

    tab.click("Save")
    wait(20s)
    expect diary_of(ben).count(it => it.household == "No. 2") == 4
  })
}

test "one press saves a move, unless someone else has changed the count meanwhile" with test_tabs {
  play(() => {
    cora = london()
    ben = resident(cora, "ben", "No. 1")
    _ = cora.send(Server.households.add("No. 2"))
    log(ben, two_hours(9))

    tab = cora.open_tab("/people")
    tab.click("Move ben@example.com")
    tab.type("Lives at", "No. 2")
    tab.click("From the start")
    if each(false, true) {
      log(ben, two_hours(10))
      wait(20s)
      tab.click("Save")
      expect diary_of(ben).all(it => it.household == "No. 1")
    }

    tab.click("Save")
    expect diary_of(ben).all(it => it.household == "No. 2") and tab.count(css("dialog")) == 0
  })
}
