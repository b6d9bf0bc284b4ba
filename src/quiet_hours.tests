import test_tabs { css }
import server/scenarios { TestClient }
import ../share/night { date, span }
import ./helpers/entries { log, two_hours }
import ./helpers/homes { resident }
import ./helpers/screens { texts }
import ./helpers/streets { coordinator, every_night, Neighbors, neighbors, usual_hours }
import ./helpers/times { june }
import ./helpers/totals { night_in_june }
import ./main { play }
import ./nights

with scenarios

test "a night has its weekday's hours, from the agreement that was in force" {
  var db = State {}, stricter = usual_hours("2027-02-20")
  stricter.nights[5] = hours_of(span("22:00", "09:00"))
  stricter.nights[6] = none
  insert(edit db, stricter)
  insert(edit db, usual_hours("2027-02-01"))

  expect on_night(db, date("2027-01-31")) is none
  expect on_night(db, date("2027-02-01")) == span("23:00", "07:00")
  expect on_night(db, date("2027-02-13")) == span("00:30", "08:00")
  expect on_night(db, date("2027-02-14")) == span("23:00", "07:00")
  expect on_night(db, date("2027-02-20")) == span("22:00", "09:00")
  expect on_night(db, date("2027-02-21")) is none
}

test "a neighbor can read the quiet hours, but not change them" with test_tabs {
  play(() => {
    (cora, hours) = (coordinator(), usual_hours())
    cora.send(Server.quiet_hours.add(hours))
    expect cora.send(Server.quiet_hours.add(hours)) fails e
      and e.message.starts_with("Other quiet hours start")

    (ann, later) = (resident(cora, "ann", "No. 1"), usual_hours("2027-02-01"))
    tab = ann.open_tab("/street")
    expect texts(tab, ".week dd")[4] == "12:30 AM – 8:00 AM" and tab.count(css("main button")) == 0
    expect ann.send(Server.quiet_hours.add(later)) fails e and e.kind is :forbidden
    expect ann.send(Server.quiet_hours.change(hours.first_night, Edit.of(hours, later))) fails e
      and e.kind is :forbidden
    expect ann.send(Server.quiet_hours.remove(Seen.of(hours))) fails e and e.kind is :forbidden
  })
}

test "a coordinator sets quiet hours, corrects them and removes them" with test_tabs {
  play(() => {
    tab = coordinator().open_tab("/street")
    tab.click("Add quiet hours")
    tab.type("Monday from", "22:00")
    tab.click("Use Monday's hours every night")
    tab.type("Friday until", "21:00")
    tab.click("Saturday night")
    tab.click("Save quiet hours")
    expect tab.is_visible("Quiet hours have to end after they start, and by noon.")

    tab.type("Friday until", "09:00")
    tab.click("Save quiet hours")
    expect texts(tab, ".week dt")[3..6] == ["Thursday", "Friday", "Saturday"]
    expect texts(tab, ".week dd")[3..6] == ["10:00 PM – 7:00 AM", "10:00 PM – 9:00 AM", "None"]

    tab.click("Edit the hours from Mar 1, 2027")
    tab.type("First night", "2027-01-15")
    tab.click("Save quiet hours")
    expect texts(tab, "main h2") == ["From Jan 15, 2027"]

    tab.click("Remove the hours from Jan 15, 2027")
    tab.click("Remove them")
    expect tab.count(css(".week")) == 0
  })
}

test "an agreement is shown as ending the night before the next one starts" with test_tabs {
  play(() => {
    cora = coordinator()
    for start in ["2027-02-01", "2027-01-01"] {
      cora.send(Server.quiet_hours.add(usual_hours(start)))
    }

    expect texts(cora.open_tab("/street"), "main h2")
      == ["From Feb 1, 2027", "Jan 1, 2027 to Jan 31, 2027"]
  })
}

test "an agreement that's made to start before an older one hands its nights to that one"
    with test_tabs {
  play(() => {
    Neighbors { cora, ann, dev, .. } = neighbors()
    cora.send(Server.quiet_hours.add(every_night(june(1), "00:00")))
    for person in [copy ann, dev] { log(person, two_hours(5)) }
    expect night_in_june(ann, 5).night.total == 60

    tab = cora.open_tab("/street")
    tab.click("Edit the hours from Jun 1, 2026")
    tab.type("First night", "2024-06-01")
    tab.click("Save quiet hours")
    expect texts(tab, "main h2") == ["From Jan 1, 2025", "Jun 1, 2024 to Dec 31, 2024"]
    expect night_in_june(ann, 5).night.total == 120
  })
}

const promise = "This can be in the past. Totals for the nights before it won't change."

test "giving saved hours a later first night says which nights will lose them" with test_tabs {
  play(() => {
    cora = coordinator()
    cora.send(Server.quiet_hours.add(usual_hours()))
    tab = cora.open_tab("/street")
    tab.click("Edit the hours from Jan 1, 2027")
    tab.type("First night", "2027-03-01")
    expect not tab.is_visible(promise)
    expect tab.has_text(css("form"), "The nights from Jan 1, 2027 to Feb 28, 2027 will lose")
  })
}

fn hours_in_february(cora: TestClient) -> List<(Date, Span?)> {
  cora.send(Server.nights.page(none)).nights.map(it => (it.date, it.quiet))
}

test "the form warns of earlier nights just when saving it changes some" with test_tabs {
  play(() => {
    cora = coordinator()
    cora.send(Server.quiet_hours.add(usual_hours("2027-02-10")))
    tab = cora.open_tab("/street")
    tab.click(each("Add quiet hours", "Edit the hours from Feb 10, 2027"))
    first_night = date(each("2027-02-09", "2027-02-10", "2027-02-11", "2027-02-20"))
    tab.type("First night", "{first_night}")
    tab.type("Monday from", "21:00")
    tab.click("Use Monday's hours every night")

    (is_promised, is_warned) = (tab.is_visible(promise), tab.count(css("form .alert")) == 1)
    before = hours_in_february(cora).filter(it => it.0 < first_night)
    tab.click("Save quiet hours")
    are_kept = hours_in_february(cora).filter(it => it.0 < first_night) == before
    expect (is_promised, is_warned) == (are_kept, not are_kept)
  })
}

type Day = Int where 0 <= it < 40

test "a period's terms have each of its nights once, with the hours that it's counted by" (
  agreed: List<(Day, [Span?; 7])>,
  ends: (Day, Day),
) {
  var db = State {}
  for (day, week) in agreed {
    db.quiet_hours.put(Date.from_day_number(day), state.QuietWeek { nights: week[..] })
  }

  (first, last) =
    (Date.from_day_number(min(ends.0, ends.1)), Date.from_day_number(max(ends.0, ends.1)))
  nightly = first.through(last).map(evening => (evening, on_night(db, evening)))
  var stated = List<(Date, Span?)>()
  for term in in_terms(nightly, db.quiet_hours.all().keys()) {
    evenings = term.first.through(term.last)
    expect term.hours.size == min(evenings.size, 7)
    for i, evening in evenings { stated.push((evening, term.hours[i % 7])) }
  }

  expect stated == nightly
}
