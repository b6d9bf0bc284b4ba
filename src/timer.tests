import test_tabs { css }
import server/scenarios { kill, wait }
import ./helpers/entries { diary_of, heard, start_timer }
import ./helpers/homes { resident }
import ./helpers/screens { texts }
import ./helpers/streets { coordinator }
import ./helpers/times { saturday }
import ./main { play }

with scenarios

// A scene starts at 23:00 on Sunday there.
const honolulu = "Pacific/Honolulu"

test "a neighbor times some noise across midnight and a restart, and finishes the entry later"
    with test_tabs {
  play(() => {
    ann = resident(coordinator(honolulu), "ann", "No. 1")
    tab = ann.open_tab("/")
    tab.click("It's loud now")
    expect texts(tab, ".timer p") == ["Timing the noise since Sunday 11:00 PM."]
    kill()
    scenarios.start([])
    wait(70m)
    tab.click("It's stopped")
    expect diary_of(ann).is_empty()

    wait(1h)
    tab.click("Finish the entry")
    tab.click("Disruptive")
    tab.click("Save entry")
    expect diary_of(ann).map(entry => entry.details) == [heard("2027-02-28", "23:00", "00:10")]
    expect ann.send(Server.timer.current()) is none
    tab.back()
    expect tab.is_visible("That disturbance has already been logged or discarded.")
  })
}

test "a timer that's started after midnight belongs to the evening before" {
  play(() => {
    ann = resident(coordinator(honolulu), "ann", "No. 1")
    wait(90m)
    started = start_timer(ann)
    wait(20m)
    ann.send(Server.timer.stop(started))
    expect ann.send(Server.timer.current()) == Timing {
      started,
      night: night.date("2027-02-28"),
      began: night.clock("00:30"),
      ended: night.clock("00:50"),
      is_running: false,
    }
  })
}

test "a second device can't restart a timer, move its end or log it again" {
  play(() => {
    ann = resident(coordinator(honolulu), "ann", "No. 1")
    started = start_timer(ann)
    running = ann.send(Server.timer.current()) else never
    wait(10m)
    expect ann.send(Server.timer.start()) fails e
      and e.message.starts_with("You've already started")
    ann.send(Server.timer.stop(started))
    wait(10m)
    ann.send(Server.timer.stop(started))
    expect ann.send(Server.timer.current())?.ended?.minute == 10
    expect ann.send(Server.timer.discard(Seen.of(running))) fails e
      and e.code == "changed_elsewhere"

    finishing = Server.timer.finish(started, heard(saturday, "23:00", "23:10"))
    ann.send(finishing)
    expect ann.send(finishing) fails e and e.message.contains("already been logged")
    expect diary_of(ann).size == 1
  })
}

test "a timer that was forgotten past noon suggests no end, and can be discarded" with test_tabs {
  play(() => {
    ann = resident(coordinator(honolulu), "ann", "No. 1")
    started = start_timer(ann)
    wait(25h)
    ann.send(Server.timer.stop(started))
    tab = ann.open_tab("/log/timed")
    expect tab.value("Evening of") == "2027-02-28" and tab.value("Ended") == ""

    tab.visit("/")
    tab.click("Discard")
    tab.click("Discard them")
    expect tab.is_visible("It's loud now") and diary_of(ann).is_empty()
  })
}

test "a form that was left open doesn't log its entry twice, or clear the next timer"
    with test_tabs {
  play(() => {
    ann = resident(coordinator(honolulu), "ann", "No. 1")
    phone = ann.open_tab("/", browser: "phone")
    phone.click("It's loud now")
    wait(10m)
    phone.click("It's stopped")
    laptop = ann.open_tab("/log/timed")
    laptop.click("Disruptive")
    laptop.type("Note", "Drums")

    for step in ["Finish the entry", "Disruptive", "Save entry", "Nights", "It's loud now"] {
      phone.click(step)
    }

    wait(20m)
    for _press in 1..=2 {
      laptop.click("Save entry")
      expect diary_of(ann).size == 1 and ann.send(Server.timer.current())?.is_running == true
    }

    expect laptop.has_text(css("form"), "already been logged") and laptop.value("Note") == "Drums"
  })
}

test "no press that was meant for one timer touches the next" with test_tabs {
  play(() => {
    ann = resident(coordinator(honolulu), "ann", "No. 1")
    phone = ann.open_tab("/", browser: "phone")
    phone.click("It's loud now")
    wait(each(0m, 10m))

    (screen, steps) = each(
      ("/", "It's stopped"),
      ("/", "Discard, Discard them"),
      ("/log/timed", "Disruptive, Save entry"),
    )
    laptop = ann.open_tab(screen)
    if screen == "/log/timed" {
      laptop.type("Began", "22:00")
      laptop.type("Ended", "22:30")
    }

    laptop.set_network(:late_request(8s))
    for step in steps.split_text(", ") { laptop.click(step) }
    for step in ["Discard", "Discard them", "It's loud now"] { phone.click(step) }
    next = ann.send(Server.timer.current())
    wait(20s)
    expect next?.is_running == true and ann.send(Server.timer.current()) == next
    expect diary_of(ann).is_empty() and laptop.screen().contains("already been logged or discarded")
  })
}
