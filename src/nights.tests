import tasks
import test_tabs { BrowserTab, css }
import server/scenarios { becomes_true, kill, start }
import ./helpers/entries { heard, log }
import ./helpers/homes { resident }
import ./helpers/screens { style_of, texts }
import ./helpers/streets { coordinator, noisy_street, NoisyStreet }
import ./helpers/times { saturday }
import ./main { play }

with scenarios

fn saturday_band(tab: BrowserTab) -> Text {
  (tab.attribute(css(`[href="/nights/2027-02-27"] .band`), "aria-label") else "").replace(
    "\u{202f}",
    " ",
  )
}

test "each night has its band and its total, even after a restart" with test_tabs {
  play(() => {
    ann = noisy_street().ann
    kill()
    start([])
    tab = ann.open_tab("/")
    expect texts(tab, ".night .date")[..4]
      == ["Sun Feb 28", "Sat Feb 27", "Fri Feb 26", "Thu Feb 25"]
    expect texts(tab, ".night .total")[..4] == ["–", "1 h 25 min", "–", "40 min"]
    expect tab.count(css(".night")) == 28 and texts(tab, "hgroup strong") == ["2 h 35 min"]
    expect saturday_band(tab).split_text(". ").list() == [
      "11:00 PM – 12:00 AM: 1 household",
      "12:00 AM – 12:30 AM: 2 households",
      "12:30 AM – 1:00 AM: 2 households",
      "1:00 AM – 1:15 AM: 3 households",
      "1:15 AM – 1:45 AM: 2 households",
      "1:45 AM – 2:00 AM: 1 household",
      "3:00 AM – 3:10 AM: 2 households",
    ]
  })
}

// Adds up the parts of the rgb(…) in a style.
fn brightness(style: Str) -> Int {
  parts = (style.cut('(').1 else panic("no color")).cut(')').0
  parts.split(',').list().sum(part => part.trim().to_int() else panic("not a number"))
}

test "a stretch is drawn at its time, and darker for each household" with test_tabs {
  play(() => {
    tab = noisy_street().ann.open_tab("/")
    expect texts(tab, ".axis span") == ["8 PM", "10 PM", "12 AM", "2 AM", "4 AM", "6 AM"]
    quiet = style_of(tab, `[href$="27"] .quiet`)
    one = style_of(tab, `[href$="27"] [data-tip^="11:00"]`)
    two = style_of(tab, `[href$="27"] [data-tip^="12:30"]`)
    three = style_of(tab, `[href$="27"] [data-tip^="1:00"]`)
    expect quiet.contains("left: 37.5%; width: 62.5%") and one.contains("left: 25%; width: 8.33%")
    expect two.contains("left: 37.5%; width: 4.17%")
      and three.contains("left: 41.67%; width: 2.08%")
    expect brightness(one) > brightness(two) > brightness(three)
  })
}

test "on a street of thirty households, each one that reports darkens the band" with test_tabs {
  set_time_limit(2m)
  play(() => {
    cora = coordinator()
    for n in 0..30 {
      log(resident(cora, "person{n}", "No. {n}"), heard(saturday, "23:{n.zero_pad(2)}", "00:00"))
    }

    tab = cora.open_tab("/")
    shades = List.filled_by(30, n => brightness(style_of(tab, ".stretch:nth-child({n + 1})")))
    expect shades == Set.of(shades).keys().sorted().reversed()
  })
}

test "an open screen follows households that log at the same moment" with test_tabs {
  play(() => {
    NoisyStreet { cora, ann, bo } = noisy_street()
    (tab, people) = (cora.open_tab("/"), [copy ann, bo, ann])
    _ = tasks.map_index(3, i => log(people[i], heard("2027-02-28", "23:45", "00:05")))
    expect becomes_true(15s, () => texts(tab, ".night .total")[0] == "20 min")
  })
}

test "the pages of nights meet, and stop at tonight" with test_tabs {
  play(() => {
    tab = coordinator().open_tab("/?last=9999-12-31")
    expect texts(tab, ".night .date")[27] == "Mon Feb 1" and not tab.is_visible("Later nights")
    tab.click("Earlier nights")
    expect texts(tab, ".night .date")[0] == "Sun Jan 31"
    tab.click("Later nights")
    expect texts(tab, ".night .date")[0] == "Sun Feb 28"
  })
}

test "a night's screen accounts for its total, stretch by stretch" with test_tabs {
  play(() => {
    tab = noisy_street().ann.open_tab("/")
    tab.click(css(`[href="/nights/2027-02-27"]`))
    expect texts(tab, ".stats dd") == ["1 h 25 min", "1 h 25 min", "3", "3 h 10 min"]
    expect texts(tab, "hgroup p") == ["Quiet hours: 12:30 AM – 8:00 AM"]
    expect texts(tab, "tbody td").chunks(5).map(cells => cells.join(" | ")) == [
      "11:00 PM – 12:00 AM | 1 h | 1 | Noticeable | No, outside quiet hours",
      "12:00 AM – 12:30 AM | 30 min | 2 | Disruptive | No, outside quiet hours",
      "12:30 AM – 1:00 AM | 30 min | 2 | Disruptive | Yes",
      "1:00 AM – 1:15 AM | 15 min | 3 | Unbearable | Yes",
      "1:15 AM – 1:45 AM | 30 min | 2 | Disruptive | Yes",
      "1:45 AM – 2:00 AM | 15 min | 1 | Noticeable | No, only one household",
      "3:00 AM – 3:10 AM | 10 min | 2 | Disruptive | Yes",
    ]

    tab.click("Next night")
    expect tab.is_visible("Nobody has reported anything for this night.")
      and not tab.is_visible("Next night")
    tab.visit("/nights/2027-02-26")
    expect texts(tab, ".stats dd") == ["0 min", "0 min", "1", "2 h"]
    tab.click("Log this night")
    expect tab.value("Evening of") == "2027-02-26"
  })
}

test "a night's screen has only a neighbor's own household and notes, but a coordinator's has all"
    with test_tabs {
  play(() => {
    NoisyStreet { cora, ann, .. } = noisy_street()
    (anns, coras) = (ann.open_tab("/nights/2027-02-27"), cora.open_tab("/nights/2027-02-27"))
    expect texts(anns, ".lanes > span") == ["The street", "No. 1"]
    expect texts(anns, "blockquote") == ["The baby woke."]
    expect texts(coras, ".lanes > span") == ["The street", "No. 1", "No. 2", "No. 3"]
    expect texts(coras, "blockquote") == ["The baby woke.", "I slept in the bath."]
    expect style_of(coras, ".lanes > .band:last-child .quiet + .stretch")
      .contains("left: 41.67%; width: 2.08%")
    expect anns.count(css(".edit")) == 1 and coras.count(css(".edit, .delete")) == 0
  })
}

test "the ends of the calendar are just empty nights" with test_tabs {
  play(() => {
    (cora, date) = (coordinator("Pacific/Auckland"), each("0000-01-01", "9999-12-31"))
    expect cora.open_tab("/nights/{date}")
      .is_visible("Nobody has reported anything for this night.")
    expect cora.send(Server.nights.page(night.date(date))).nights.all(one => one.total == 0)
  })
}
