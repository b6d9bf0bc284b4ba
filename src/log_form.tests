// What becomes of an entry that's left half written.
import test_tabs { BrowserTab, css, TabStorageArea }
import server/scenarios { TestClient, move_clock, wait }
import ./helpers/accounts { sign_in_by_form }
import ./helpers/entries { diary_of, log, start_timer, two_hours }
import ./helpers/streets { Neighbors, neighbors, set_zone }
import ./helpers/times { june }
import ./helpers/totals { night_in_june }
import ./main { play }
import ./timer

with scenarios

const labels: List<Text> = ["Evening of", "Began", "Ended", "Note"]

fn fields_of(tab: BrowserTab) -> List<Text> { labels.map(label => tab.value(label)) }

type Absence = reload | diary_and_back | closed_tab

// Returns the tab that has the form once this much time has passed.
fn come_back(person: TestClient, tab: BrowserTab, absence: Absence, after: Duration) -> BrowserTab {
  match absence {
    :reload => {
      wait(after)
      tab.reload()
    }
    :diary_and_back => {
      tab.click("Diary")
      wait(after)
      tab.back()
    }
    :closed_tab => {
      address = tab.address()
      tab.close()
      wait(after)
      return person.open_tab(address)
    }
  }

  tab
}

test "Friday's entry, begun on Saturday, comes back on Sunday with its night" with test_tabs {
  play(() => {
    Neighbors { ann, dev, .. } = neighbors()
    log(dev, two_hours(5))
    begun = ann.open_tab("/log")
    begun.type("Began", "23:00")
    begun.type("Ended", "01:00")
    begun.click("Unbearable")
    begun.type("Note", "Friday drums")

    tab = come_back(ann, begun, each(:reload, :diary_and_back, :closed_tab), 23h)
    expect fields_of(tab) == [june(5), "23:00", "01:00", "Friday drums"]
    expect tab.is_checked("Unbearable")
    tab.click("Save entry")
    expect (night_in_june(ann, 5).night.total, night_in_june(ann, 5).night.prompt) == (120, 120)
    expect night_in_june(ann, 6).households == 0

    tab.click("Log a disturbance")
    expect fields_of(tab) == [june(6), "", "", ""]
  })
}

test "a second tab starts afresh, and can continue the first's entry, with its night"
    with test_tabs {
  play(() => {
    ann = neighbors().ann
    ann.open_tab("/log").type("Note", "Friday drums")
    wait(23h)
    second = ann.open_tab("/log")
    expect fields_of(second) == [june(6), "", "", ""]
    second.click("Continue here")
    expect fields_of(second) == [june(5), "", "", "Friday drums"]
  })
}

test "a form that wasn't touched suggests a night afresh" with test_tabs {
  play(() => {
    ann = neighbors().ann
    opened = ann.open_tab("/log")
    expect opened.value("Evening of") == june(5)
    tab = come_back(ann, opened, each(:reload, :diary_and_back, :closed_tab), 23h)
    expect tab.value("Evening of") == june(6)
  })
}

test "Cancel, Discard and signing out each erase a half-written entry, and its night"
    with test_tabs {
  play(() => {
    tab = neighbors().ann.open_tab("/log")
    tab.type("Note", "Friday drums")
    move_clock(23h)
    tab.reload()
    expect is_stored(tab, "Friday drums")

    steps = each("Cancel", "Discard", "Account, Sign out")
    for step in steps.split_text(", ") { tab.click(step) }
    wait(5s)
    expect not is_stored(tab, "Friday drums")
    if steps.ends_with("Sign out") { return }
    tab.visit("/log")
    expect fields_of(tab) == [june(6), "", "", ""]
  })
}

fn is_stored(tab: BrowserTab, text: Str) -> Bool {
  TabStorageArea.all.any(area => {
    tab.stored_keys(area).any(key => tab.stored(area, key)?.contains(text) == true)
  })
}

test "the next person to sign in on a browser isn't shown a half-written note" with test_tabs {
  play(() => {
    tab = neighbors().ann.open_tab("/log")
    tab.type("Note", "Friday drums")
    for step in ["Account", "Sign out"] { tab.click(step) }
    sign_in_by_form(tab, "dev", "a-password")
    tab.click("Log a disturbance")
    expect fields_of(tab) == [june(5), "", "", ""] and not tab.screen().contains("Friday drums")
  })
}

test "a half-written entry doesn't take over the form for another night" with test_tabs {
  play(() => {
    tab = neighbors().ann.open_tab("/log")
    tab.type("Note", "Friday drums")
    tab.visit("/nights/{june(2)}")
    tab.click("Log this night")
    expect fields_of(tab) == [june(2), "", "", ""]
    tab.click("Diary")
    tab.click("Log a disturbance")
    expect fields_of(tab) == [june(5), "", "", "Friday drums"]
  })
}

test "saving an untouched form asks for the times and the rating, and not the night"
    with test_tabs {
  play(() => {
    tab = neighbors().ann.open_tab("/log")
    tab.click("Save entry")
    expect tab.count(css(".field-error")) == 3 and tab.is_focused("Began")
  })
}

// ## Any way of filling it in, and of leaving it

table Part | label: Str   | text: Str {
  night    | "Evening of" | "2026-06-04"
  no_night | "Evening of" | ""
  began    | "Began"      | "23:00"
  ended    | "Ended"      | "01:00"
  note     | "Note"       | "Drums"
}

// A neighbor's entry makes an open page ask the server for its suggestion again.
type Step = enter(Part) | rate | next_day | neighbor_logs | leave(Absence)
type Steps = List<Step> where it.size <= 6

test "once it's begun, a form changes only as it's filled in, and is saved for the night it showed" (
  is_from_a_night: Bool,
  steps: Steps,
) with test_tabs {
  set_time_limit(5m)
  play(() => {
    Neighbors { ann, dev, .. } = neighbors()
    var tab = ann.open_tab(if is_from_a_night { "/log?date={june(3)}" } else { "/log" })
    var last_night = 5, is_begun = false

    // Every run ends with an absence that's long enough to change the suggestion.
    ending: List<Step> = [:next_day, :leave(:reload)]
    for step in steps + ending {
      var expected = fields_of(tab)
      match step {
        :enter(part) => {
          tab.type(part.label, part.text)
          expected[labels.find(part.label) else never] = part.text
        }
        :rate => tab.click("Unbearable")
        :next_day => {
          move_clock(24h)
          last_night += 1
        }
        :neighbor_logs => {
          log(dev, two_hours(1))
          wait(5s)
        }
        :leave(absence) => tab = come_back(ann, tab, absence, 1s)
      }

      if step is :enter(_) | :rate { is_begun = true }
      if is_begun {
        expect fields_of(tab) == expected
      } else if step is :leave(_) {
        expect fields_of(tab) == [june(if is_from_a_night { 3 } else { last_night }), "", "", ""]
      }
    }

    shown = tab.value("Evening of")
    for part in [Part.began, :ended] { tab.type(part.label, part.text) }
    tab.click("Unbearable")
    tab.click("Save entry")
    expect diary_of(ann).map(it => "{it.details.night}").join(" ") == shown
  })
}

test "a timed entry that's half written isn't put back under another night" with test_tabs {
  play(() => {
    Neighbors { cora, ann, .. } = neighbors()
    started = start_timer(ann)
    wait(10m)
    ann.send(Server.timer.stop(started))
    tab = ann.open_tab("/log/timed")
    tab.type("Note", "Drums")
    tab.reload()
    expect fields_of(tab) == [june(5), "09:00", "09:10", "Drums"]

    // It was already the afternoon there.
    set_zone(cora, "Asia/Singapore")
    tab.reload()
    expect fields_of(tab) == [june(6), "16:00", "16:10", ""]
    expect tab.has_text(css("#notices"), "Drums")
  })
}
