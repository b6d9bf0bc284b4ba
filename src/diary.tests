import test_tabs { BrowserTab, css }
import server/scenarios { kill, start, wait }
import ./helpers/accounts { joined, signed_in }
import ./helpers/entries { diary_of, heard, log, start_timer, two_hours }
import ./helpers/homes { household_named, move, resident }
import ./helpers/screens { texts }
import ./helpers/streets { coordinator, london, neighbors }
import ./helpers/times { saturday }
import ./households
import ./main { play }
import ./nights
import ./timer

with scenarios

test "a disturbance that crosses midnight is one entry, in the night that it began" {
  play(() => {
    ann = resident(coordinator(), "ann", "No. 1")
    log(ann, heard(saturday, "23:30", "01:15"))
    expect diary_of(ann).map(it => ("{it.details.night}", it.span.length())) == [(saturday, 105)]
  })
}

test "times that are backward, still to come or mistyped are refused, with the reason" {
  play(() => {
    // It's 04:00 in New York.
    ann = resident(coordinator("America/New_York"), "ann", "No. 1")
    saved = log(ann, heard("2027-02-28", "23:00", "04:00"))
    for (details, reason) in [
      (heard(saturday, "23:00", "22:00"), "It has to end after it began."),
      (heard(saturday, "23:00", "23:00"), "It has to end after it began."),
      (heard("2027-02-28", "23:00", "04:05"), "That hasn't happened yet."),
      (heard("2027-03-01", "01:00", "02:00"), "That hasn't happened yet."),
      (heard("9999-12-31", "23:00", "02:00"), "That hasn't happened yet."),
      (heard("0027-02-27", "23:00", "02:00"), "Check the year."),
    ] {
      expect log(ann, details) fails e and e.message.starts_with(reason)
      expect ann.send(Server.diary.change(saved.id, Edit.of(saved.details, details))) fails e
        and e.message.starts_with(reason)
    }
  })
}

test "a time that the clocks skipped is refused, but one that's partly real is counted" {
  play(() => {
    (cora, forward) = (london(), "2026-03-28")
    (ann, bo) = (resident(cora, "ann", "No. 1"), resident(cora, "bo", "No. 2"))
    saved = log(ann, heard(forward, "00:30", "01:30"))
    log(bo, saved.details)
    expect ann.send(Server.nights.one(night.date(forward))).night.total == 30

    never_was =
      "The clocks went forward from 01:00 to 02:00 that night, so that time never happened."
    started = start_timer(ann)
    for details in [heard(forward, "01:10", "01:40"), heard(forward, "01:00", "02:00")] {
      expect log(ann, details) fails e and e.message == never_was
      expect ann.send(Server.timer.finish(started, details)) fails e and e.message == never_was
      expect ann.send(Server.diary.change(saved.id, Edit.of(saved.details, details))) fails e
        and e.message == never_was
    }

    log(ann, heard(forward, "00:59", "02:00"))
    log(ann, heard(forward, "01:00", "02:01"))
  })
}

test "logging takes a household, and a street that has been set up" {
  play(() => {
    (cora, details) = (signed_in("cora"), heard(saturday, "23:00", "23:30"))
    expect log(joined("mal"), details) fails e
      and e.message.contains("hasn't put you in a household")
    expect log(cora, details) fails e and e.message.starts_with("Put yourself in a household")
    expect log(resident(cora, "ann", "No. 1"), details) fails e and e.message.contains("time zone")
  })
}

test "housemates and the coordinator read an entry, but only its author changes or deletes it" {
  play(() => {
    cora = coordinator()
    (ann, al, bo) =
      (resident(cora, "ann", "No. 1"), resident(cora, "al", "No. 1"), resident(cora, "bo", "No. 2"))
    saved = log(ann, heard(saturday, "23:00", "23:30"))
    lengthen =
      Server.diary.change(saved.id, Edit.of(saved.details, heard(saturday, "23:00", "02:00")))
    for reader in [al, cora] {
      seen = copy diary_of(reader)[0]
      expect seen.author == "ann" and not seen.may_edit and not seen.may_delete
      expect reader.send(lengthen) fails e and e.kind is :forbidden
      expect reader.send(Server.diary.delete(Seen.of(seen))) fails e and e.kind is :forbidden
    }

    expect diary_of(bo).is_empty()
    expect bo.send(lengthen) fails e and e.kind is :not_found
    expect bo.send(Server.diary.delete(Seen.of(saved))) fails e and e.kind is :not_found

    _ = ann.send(lengthen)
    expect ann.send(Server.diary.delete(Seen.of(saved))) fails e and e.code == "changed_elsewhere"
    ann.send(Server.diary.delete(Seen.of(diary_of(ann)[0])))
    expect diary_of(ann).is_empty()
  })
}

const too_early =
  "Your first night in this household is February 28, 2027, so you can't log an earlier one."

test "someone who moves leaves their entries behind, and can't confirm them from their new home" {
  play(() => {
    cora = coordinator()
    ann = resident(cora, "ann", "No. 1")
    saved = log(ann, heard(saturday, "23:00", "23:30"))
    move(cora, "ann", "No. 2", from: "2027-02-28")
    expect diary_of(ann).is_empty() and diary_of(cora)[0].household == "No. 1"
    expect log(ann, saved.details) fails e and e.message == too_early
    expect cora.send(
      Server.households.remove(Seen.of(household_named(cora, "No. 1") else never))
    ) fails e and e.message.starts_with("That household has diary entries")

    cora.send(Server.diary.delete(Seen.of(diary_of(cora)[0])))
    move(cora, "ann", "No. 2", from: saturday)
    expect log(ann, saved.details).household == "No. 2"
  })
}

test "someone who has moved can't get into a night that they logged by a correction or a timer" {
  play(() => {
    cora = coordinator()
    ann = resident(cora, "ann", "No. 1")
    before_moving = log(ann, heard(saturday, "23:00", "23:30")).details
    move(cora, "ann", "No. 2", from: "2027-02-28")
    saved = log(ann, heard("2027-02-28", "23:00", "23:30"))
    started = start_timer(ann)

    expect ann.send(Server.diary.change(saved.id, Edit.of(saved.details, before_moving))) fails e
      and e.message == too_early
    expect ann.send(Server.timer.finish(started, before_moving)) fails e and e.message == too_early
    expect ann.send(Server.timer.current()) is not none
  })
}

test "an entry is saved once, even if it's sent again after a restart" {
  play(() => {
    ann = resident(coordinator(), "ann", "No. 1")
    (same_call, adding) = (
      ann.with_header("idempotency-key", "k1"),
      Server.diary.add(heard(saturday, "23:00", "23:30")),
    )
    id = same_call.send(adding)
    kill()
    start([])
    expect same_call.send(adding) == id and diary_of(ann).size == 1
  })
}

test "the diary's second page starts where the first one ends" {
  play(() => {
    ann = resident(coordinator(), "ann", "No. 1")
    for day in reverse 1..=31 {
      log(ann, heard("2027-01-{day.zero_pad(2)}", "23:00", "23:30"))
    }

    first = ann.send(Server.diary.list(none))
    expect first.entries.size == 30 and first.entries[0].details.night.day == 31
    expect ann.send(Server.diary.list(first.next)).entries.map(it => Int(it.details.night.day))
      == [1]
  })
}

test "a note is read by its household and the coordinator, until its author clears it" {
  play(() => {
    cora = coordinator()
    (ann, al) = (resident(cora, "ann", "No. 1"), resident(cora, "al", "No. 1"))
    saved = log(ann, heard(saturday, "23:00", "23:30", note: "The baby woke."))
    for reader in [copy al, cora] { expect diary_of(reader)[0].details.note == "The baby woke." }

    _ = ann.send(
      Server.diary.change(saved.id, Edit.of(saved.details, heard(saturday, "23:00", "23:30")))
    )
    expect diary_of(al)[0].details.note == ""
  })
}

// ## Through the page

fn fill_in(tab: BrowserTab, began: Str, ended: Str) {
  tab.type("Began", began)
  tab.type("Ended", ended)
  tab.click("Unbearable")
}

test "a neighbor logs last night, corrects it, and deletes it" with test_tabs {
  play(() => {
    tab = resident(coordinator(), "ann", "No. 1").open_tab("/diary")
    tab.click("Log a disturbance")
    fill_in(tab, "23:30", "01:15")
    expect texts(tab, "output") == ["Sunday 11:30 PM to Monday 1:15 AM · 1 h 45 min"]
    tab.type("Note", "The windows rattled.")
    tab.click("Save entry")
    expect texts(tab, "main h2") == ["Sunday night, Feb 28, 2027"]
    expect texts(tab, ".entries :is(strong, .badge, small, blockquote)") == [
      "11:30 PM – 1:15 AM",
      "Unbearable",
      "1 h 45 min · ann, No. 1",
      "First saved Mar 1, 2027, 9:00 AM",
      "The windows rattled.",
    ]

    tab.click(css(".edit"))
    tab.type("Ended", "00:10")
    tab.click("Save entry")
    expect texts(tab, ".entries small")
        == ["40 min · ann, No. 1", "First saved Mar 1, 2027, 9:00 AM"]
      and tab.is_visible("The windows rattled.")

    tab.click(css(".delete"))
    tab.click("Delete entry")
    expect tab.is_visible("Nothing has been logged yet.")
  })
}

test "deleting the only older entry doesn't say that the diary is empty" with test_tabs {
  play(() => {
    cora = london()
    (ann, dev) = (resident(cora, "ann", "No. 1"), resident(cora, "dev", "No. 3"))
    for day in 1..=31 {
      log(ann, heard("2026-05-{day.zero_pad(2)}", "23:00", "01:00"))
    }

    tab = ann.open_tab("/diary")
    tab.click("Older entries")
    expect texts(tab, "main h2") == ["Friday night, May 1, 2026"]
    tab.click(css(".delete"))
    tab.click("Delete entry")
    expect texts(tab, ".empty") == ["There are no older entries."]
    tab.click("Latest entries")
    expect tab.count(css(".entries li")) == 30 and tab.count(css(".empty")) == 0
    expect texts(dev.open_tab("/diary", browser: "phone"), ".empty")
      == ["Nothing has been logged yet."]
  })
}

test "on any page, the diary says that nothing has been logged only if that's so" with test_tabs {
  set_time_limit(2m)
  play(() => {
    cora = london()
    (ann, dev) = (resident(cora, "ann", "No. 1"), resident(cora, "dev", "No. 3"))
    start = night.date("2026-01-01")
    log(dev, heard("{start}", "23:00", "01:00"))
    logged =
      List.filled_by(61, i => log(ann, heard("{night.shift(start, i32(-i))}", "23:00", "01:00")))

    // Her diary shrinks from its oldest end, under a tab that's on one of its three pages.
    (tab, page) = (ann.open_tab("/diary"), each(0..3))
    for _ in 0..page { tab.click("Older entries") }
    for left in reverse 0..logged.size {
      ann.send(Server.diary.delete(Seen.of(logged[left])))
      if left % 30 > 1 { continue }
      tab.reload()
      is_page_empty = left <= page * 30
      expect tab.count(css(".empty")) == if is_page_empty { 1 } else { 0 }
      expect tab.is_visible("Nothing has been logged yet.") == (left == 0 and page == 0)
      expect tab.is_visible("Latest entries") == (page > 0)
    }
  })
}

test "the form offers last night until the evening, and explains a time that's still to come"
    with test_tabs {
  play(() => {
    // It's 17:00 in Singapore.
    tab = resident(coordinator("Asia/Singapore"), "ann", "No. 1").open_tab("/log")
    expect tab.value("Evening of") == "2027-02-28"
    wait(1h)
    tab.reload()
    expect tab.value("Evening of") == "2027-03-01"
    fill_in(tab, "01:00", "02:00")
    tab.click("Save entry")
    expect tab.has_text(css("form"), "That hasn't happened yet.") and tab.value("Began") == "01:00"
  })
}

test "an entry is logged once, whatever the network does" with test_tabs {
  play(() => {
    ann = resident(coordinator(), "ann", "No. 1")
    tab = ann.open_tab("/log")
    fill_in(tab, "23:30", "01:15")
    tab.set_network(each(:lost_request(1), :lost_reply(1), :repeat(5s)))
    tab.click("Save entry")
    wait(45s)
    expect diary_of(ann).size == 1 and tab.address() == "/diary"
  })
}

test "a correction that's canceled is gone when the entry is opened again" with test_tabs {
  play(() => {
    ann = neighbors().ann
    log(ann, two_hours(5, note: "Bass"))
    tab = ann.open_tab("/diary")
    tab.click(css(".edit"))
    tab.type("Ended", "00:30")
    tab.type("Note", "Drums")
    tab.click("Cancel")
    tab.click(css(".edit"))
    expect (tab.value("Ended"), tab.value("Note")) == ("01:00", "Bass")
  })
}

test "a correction doesn't undo one that was made on another device" with test_tabs {
  play(() => {
    ann = resident(coordinator(), "ann", "No. 1")
    editor = "/diary/{log(ann, heard(saturday, "23:00", "23:30")).id}"
    (laptop, phone) = (ann.open_tab(editor), ann.open_tab(editor, browser: "phone"))
    laptop.type("Note", "Drums")
    phone.type("Note", "Shouting")
    laptop.click("Save entry")
    phone.click("Save entry")
    expect phone.has_text(css("form"), "This changed to “Drums” while you were editing")
    expect diary_of(ann)[0].details.note == "Drums"
  })
}
