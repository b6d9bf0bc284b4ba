import calls { Edit, Seen }
import json
import tasks
import server/scenarios { TestClient }
import ../share/night { date }
import ./account { joined }
import ./diary { heard, log }
import ./households { move }
import ./main { play, set_clock }
import ./marks { neighbors, Neighbors }
import ./moves { june, two_hours }
import ./quiet_hours
import ./street

with scenarios

fn june_summary(person: TestClient) -> Summary {
  person.send(Server.summary.between(date(june(1)), date(june(30))))
}

pub fn keep_report(
  person: TestClient,
  shown: Summary,
  title: Title = "July meeting",
) -> ignorable Int {
  person.send(Server.reports.keep(shown.first, shown.last, Seen.of(shown.revision), title))
}

fn rename_venue(cora: TestClient) {
  details = cora.send(Server.street.details())
  renamed = details.map(it => street.Details { ..it, venue: "The Forge" })
  _ = cora.send(Server.street.save(Edit.of(details, renamed)))
}

fn begin_quiet_hours_at(cora: TestClient, from: Str) {
  agreed = copy cora.send(Server.quiet_hours.list())[0]
  hours = quiet_hours.Hours { from: night.clock(from), until: night.clock("07:00") }
  edited = quiet_hours.Agreement { ..agreed, nights: List.filled(7, some(hours)) }
  _ = cora.send(Server.quiet_hours.change(agreed.first_night, Edit.of(agreed, edited)))
}

test "only a coordinator keeps or withdraws a report, once its last night has ended" {
  play(() => {
    Neighbors { cora, ann, dev, .. } = neighbors()
    for person in [copy ann, dev] { log(person, two_hours(5)) }
    eve = joined("eve")

    set_clock("07-01 11:59")
    shown = june_summary(cora)
    expect keep_report(cora, shown) fails e and e.message.starts_with("Its last night doesn't end")
    set_clock("07-01 12:00")
    expect keep_report(ann, shown) fails e and e.kind is :forbidden
    expect keep_report(cora, shown) == 1

    expect eve.send(Server.reports.list()) fails e and e.kind is :forbidden
    expect eve.send(Server.reports.one(1)) fails e and e.kind is :forbidden
    move(cora, "eve", "No. 2", from: "2026-07-01")
    kept = Report {
      number: 1,
      title: "July meeting",
      kept_on: date("2026-07-01"),
      is_withdrawn: false,
      summary: shown,
    }

    expect eve.send(Server.reports.one(1)) == kept and shown.total == 120

    expect ann.send(Server.reports.withdraw(1)) fails e and e.kind is :forbidden
    expect cora.send(Server.reports.withdraw(2)) fails e and e.kind is :not_found
    for _press in 1..=2 { cora.send(Server.reports.withdraw(1)) }
    expect eve.send(Server.reports.one(1)) == Report { ..kept, is_withdrawn: true }
    expect keep_report(cora, shown) == 2
    expect eve.send(Server.reports.list()).map(it => (it.number, it.is_withdrawn))
      == [(2, false), (1, true)]
  })
}

test "a title has up to 80 characters, and isn't blank" {
  play(() => {
    cora = neighbors(at: "07-02 00:30").cora
    revision = june_summary(cora).revision
    for (title, status) in [
      (Text(""), 400),
      (" \u{a0}", 400),
      ("x".repeat(81), 400),
      ("é".repeat(80), 200),
    ] {
      body = json.fill(
        `{"first": "2026-06-01", "last": "2026-06-30", "revision": ?, "title": ?}`,
        revision,
        title,
      )
      expect cora.post("/_calls/reports/keep", body).status() == status
    }

    // It's still July 1 in UTC, and that night too.
    expect cora.send(Server.reports.list()).map(it => (it.number, it.kept_on))
      == [(1, date("2026-07-02"))]
  })
}

test "a report is refused if anything that the summary showed has changed, and only then" {
  play(() => {
    Neighbors { cora, ann, ben, dev } = neighbors()
    log(ann, two_hours(5))
    devs = log(dev, two_hours(5))
    set_clock("07-02 15:00")
    shown = june_summary(cora)
    correcting =
      Server.diary.change(devs.id, Edit.of(devs.details, heard(june(5), "23:00", "00:30")))
    change = each("times", "rating", "venue", "hours", "note", "July")
    match change {
      "times" => _ = dev.send(correcting)
      "rating" => log(ben, heard(june(5), "23:00", "01:00", :unbearable))
      "venue" => rename_venue(cora)
      "hours" => begin_quiet_hours_at(cora, "22:00")
      "note" => _ =
        dev.send(Server.diary.change(devs.id, Edit.of(devs.details, two_hours(5, note: "Drums"))))
      else => log(dev, heard("2026-07-01", "23:00", "01:00"))
    }

    if change is not "note" | "July" {
      expect keep_report(cora, shown) fails e and e.code == "changed_elsewhere"
    }

    expect keep_report(cora, if change is "note" | "July" { shown } else { june_summary(cora) })
      == 1
  })
}

test "reports that are kept while someone logs are numbered with no gaps, and are what was shown" {
  play(() => {
    Neighbors { cora, ann, dev, .. } = neighbors(at: "07-02 15:00")
    log(ann, two_hours(5))
    (shown, logger) = (june_summary(cora), each(0..4))
    replies = tasks.map_index(4, i => {
      if i == logger { return dev.post_call(Server.diary.add(two_hours(5))) }
      cora.post_call(Server.reports.keep(shown.first, shown.last, Seen.of(shown.revision), "July"))
    })

    expect replies.all(it => it.status() == 200 or it.contains("the summary has changed"))
    kept = replies.count(it => it.status() == 200) - 1
    expect cora.send(Server.reports.list()).map(it => (it.number, it.total))
      == List.filled_by(kept, i => (kept - i, 0))
  })
}
