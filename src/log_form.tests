// What becomes of an entry that's left half written.
import test_tabs { BrowserTab, css }
import server/scenarios { TestClient, wait }
import ./diary { diary_of, log }
import ./main { play }
import ./marks { neighbors, Neighbors }
import ./moves { june, night_of, two_hours }

with scenarios

// Returns the night, the times and the note.
fn fields_of(tab: BrowserTab) -> List<Text> {
  ["Evening of", "Began", "Ended", "Note"].map(label => tab.value(label))
}

type Absence = reload | diary_and_back | closed_tab

// Returns the tab that has the form once this much time has passed.
fn come_back(person: TestClient, tab: BrowserTab, absence: Absence, after: Duration) -> BrowserTab {
  match absence {
    :reload => {
      wait(after)
      tab.reload()
    }
    :diary_and_back => {
      tab.click("Diary")
      wait(after)
      tab.back()
    }
    :closed_tab => {
      address = tab.address()
      tab.close()
      wait(after)
      return person.open_tab(address)
    }
  }

  tab
}

test "Friday's entry, begun on Saturday, comes back on Sunday with its night" with test_tabs {
  play(() => {
    Neighbors { ann, dev, .. } = neighbors()
    log(dev, two_hours(5))
    begun = ann.open_tab("/log")
    begun.type("Began", "23:00")
    begun.type("Ended", "01:00")
    begun.click("Unbearable")
    begun.type("Note", "Friday drums")

    tab = come_back(ann, begun, each(:reload, :diary_and_back, :closed_tab), 23h)
    expect fields_of(tab) == [june(5), "23:00", "01:00", "Friday drums"]
    expect tab.is_checked("Unbearable")
    tab.click("Save entry")
    expect (night_of(ann, 5).night.total, night_of(ann, 5).night.prompt) == (120, 120)
    expect night_of(ann, 6).households == 0

    tab.click("Log a disturbance")
    expect fields_of(tab) == [june(6), "", "", ""]
  })
}

test "a form that wasn't touched suggests a night afresh" with test_tabs {
  play(() => {
    ann = neighbors().ann
    opened = ann.open_tab("/log")
    expect opened.value("Evening of") == june(5)
    tab = come_back(ann, opened, each(:reload, :diary_and_back, :closed_tab), 23h)
    expect tab.value("Evening of") == june(6)
  })
}
