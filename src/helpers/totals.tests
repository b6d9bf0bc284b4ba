// Asking for a night's figures or a summary, and keeping a report.
import calls { Seen }
import server/scenarios { TestClient }
import ../../share/night { date }
import ../nights
import ../reports { Title }
import ../summary { Summary }
import ./times { june }

pub fn night_in_june(person: TestClient, day: Int) -> nights.NightDetail {
  person.send(Server.nights.one(date(june(day))))
}

pub fn summary_of(person: TestClient, first: Str, last: Str) -> Summary {
  person.send(Server.summary.between(date(first), date(last)))
}

pub fn keep_report(
  person: TestClient,
  shown: Summary,
  title: Title = "July meeting",
) -> ignorable Int {
  person.send(Server.reports.keep(shown.first, shown.last, Seen.of(shown.revision), title))
}
