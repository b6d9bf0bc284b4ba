// Getting from one screen to another.
import test_tabs { BrowserTab, css }
import server/scenarios
import ../share/night
import ./helpers/entries { heard, log }
import ./helpers/streets { coordinator, noisy_street, NoisyStreet }
import ./helpers/totals { keep_report }
import ./main { play }
import ./summary

with scenarios

test "Nights leads back to the first screen, and the menu marks where you are" with test_tabs {
  play(() => {
    tab = coordinator().open_tab("/diary")
    expect tab.texts(css("[aria-current]")) == ["Diary"]
    tab.click("Nights")
    expect tab.address() == "/" and tab.is_visible("Nights on Alder Row")
    expect tab.texts(css("[aria-current]")) == ["Nights"]
    tab.visit("/nights/2027-02-27")
    expect tab.texts(css("[aria-current]")) == ["Nights"]
  })
}

test "every link has an address, and pressing it opens a screen" with test_tabs {
  set_time_limit(5m)
  play(() => {
    NoisyStreet { cora, ann, .. } = noisy_street()

    // These bring out the links to older entries, and to a timed one.
    for day in 1..=30 {
      log(ann, heard("2027-01-{day.zero_pad(2)}", "23:00", "23:30"))
    }

    keep_report(cora, cora.send(Server.summary.between(none, night.date("2027-02-27"))))
    tab = ann.open_tab("/")
    tab.click("It's loud now")
    tab.click("It's stopped")

    follow_links(cora.open_tab("/account"), ".shell > header a:not([role=menuitem])")
    for screen in [
      "/", "/?last=2027-01-31", "/nights/2027-02-25", "/diary", "/reports", "/nowhere",
    ] {
      tab.visit(screen)
      follow_links(tab, ":is(main, .lone-card) a:not(.night ~ .night, section ~ section a)")
    }
  })
}

// An arrow has no text to press it by, so it only has to have an address.
fn follow_links(tab: BrowserTab, selector: Str) {
  (screen, labels) = (tab.address(), tab.texts(css(selector)))
  expect not labels.is_empty() and (screen, tab.texts(css("a:not([href])"))) == (screen, [])
  for label in labels.filter(it => not it.is_empty()) {
    link = css(selector, text: label)
    address = tab.attribute(link, "href")
    tab.click(link)
    expect tab.address() == address and (address, tab.count(css(".lone-card"))) == (address, 0)
    tab.visit(screen)
  }
}
