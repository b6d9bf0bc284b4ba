// Summaries that were kept, as for a meeting. A report never changes, except to be marked
// withdrawn.
import calls { Seen }
import time { Date }
import server/backend { Now, Staff, User }
import ./access { Viewer }
import ./clock
import ./nights
import ./state { State }
import ./summary { Summary }

pub type Title = state.ReportTitle

pub data Report { number: Int, title: Title, kept_on: Date, is_withdrawn: Bool, summary: Summary }

// What the list shows of a report.
pub data Listed {
  number: Int,
  title: Title,
  kept_on: Date,
  is_withdrawn: Bool,
  first: Date,
  last: Date,
  total: Int,
  prompt: Int,
}

// Gives the newest first.
export query list(user: User, db: State) -> List<Listed> {
  claim succeeds == access.may_see_street(db, user)

  _ = access.viewer(db, user)
  db.reports.all().reversed().keys().map(number => {
    Report { title, kept_on, is_withdrawn, summary: kept, .. } = find(db, number)
    Listed {
      number,
      title,
      kept_on,
      is_withdrawn,
      first: kept.first,
      last: kept.last,
      total: kept.total,
      prompt: kept.prompt,
    }
  })
}

export query one(user: User, db: State, number: Int) -> Report {
  claim succeeds == (access.may_see_street(db, user) and db.reports.row(number) is not none)

  // Nothing else that's saved makes a difference to it.
  claim if succeeds {
    result.number == number
      and db.reports.row(number)
        == state.Report { title: result.title, kept_on: result.kept_on, summary: result.summary }
      and result.is_withdrawn == (db.withdrawn_reports.row(number) is not none)
  }

  _ = access.viewer(db, user)
  find(db, number)
}

fn find(db: State, number: Int) -> Report {
  saved = db.reports.get(number) else fail calls.not_found("There's no report with that number.")
  Report {
    number,
    title: saved.title,
    kept_on: saved.kept_on,
    is_withdrawn: db.withdrawn_reports.has(number),
    summary: saved.summary,
  }
}

pub data Minutes { total: Size, prompt: Size }

// One of a report's nights, as it was kept and as it stands today.
pub data ThenAndNow { date: Date, kept: Minutes, today: Minutes }

// Gives the nights between a report's dates whose figures differ today, earliest first.
export query differences(user: User, db: State, number: Int) -> List<ThenAndNow> {
  claim succeeds == (access.may_see_street(db, user) and db.reports.row(number) is not none)
  claim if succeeds and db.reports.row(number) is some(saved) {
    reader = access.viewer(db, user)
    (every listed in result {
      saved.summary.first <= listed.date <= saved.summary.last
        and listed == then_and_now(db, reader, saved.summary, listed.date)
        and listed.kept != listed.today
    })
      and every date in saved.summary.first.through(saved.summary.last) {
        figures = then_and_now(db, reader, saved.summary, date)
        figures.kept == figures.today or result.has(figures)
      }
  }

  viewer = access.viewer(db, user)
  kept = find(db, number).summary
  kept.first.through(kept.last)
    .map(date => then_and_now(db, viewer, kept, date))
    .filter(it => it.kept != it.today)
}

fn then_and_now(db: State, viewer: Viewer, kept: Summary, date: Date) -> ThenAndNow {
  spec as_saved = nights.evidence(db, viewer, date)
  claim result.date == date
    and result.today.total == as_saved.minutes_to_count().size
    and result.today.prompt == as_saved.prompt_minutes().size

  // A summary lists only the nights that have a total.
  listed = kept.nights.first_where(drawn => drawn.date == date)
  heard = nights.evidence(db, viewer, date)
  ThenAndNow {
    date,
    kept: Minutes { total: listed?.total else 0, prompt: listed?.prompt else 0 },
    today: Minutes { total: heard.total(), prompt: heard.prompt_total() },
  }
}

// Keeps the summary that has these dates and this revision, and returns the report's number.
export mutation keep(
  staff: Staff,
  now: Now,
  edit db: State,
  first: Date,
  last: Date,
  revision: Seen<Text>,
  title: Title,
) -> Int {
  spec current = summary.for_dates(old db, access.staff_viewer(old db, staff), now, first, last)
  claim succeeds == (last < clock.tonight(old db, now) and revision.value == current.revision)
  claim if succeeds {
    db.reports.row(result)
        == state.Report { title, kept_on: clock.today(old db, now), summary: current }
      and (old db).reports.row(result) is none
  }

  if last >= clock.tonight(db, now) {
    fail calls.invalid(
      "Its last night doesn't end until noon. Choose an earlier last night, or wait until then."
    )
  }

  kept = summary.for_dates(db, access.staff_viewer(db, staff), now, first, last)
  revision.check_unchanged(
    kept.revision,
    message: "Nothing was kept, since the summary has changed. Check it, and try again.",
  )
  number = (db.reports.all().keys().max() else 0) + 1
  db.reports.insert(number, state.Report { title, kept_on: clock.today(db, now), summary: kept })
  number
}

export mutation withdraw(_: Staff, edit db: State, number: Int) {
  claim succeeds == ((old db).reports.row(number) is not none)
  claim if succeeds { db.withdrawn_reports.row(number) is not none }
  claim db.withdrawn_reports.differs_only_at((old db).withdrawn_reports, number)

  if not find(db, number).is_withdrawn { db.withdrawn_reports.insert(number, ()) }
}
