// Every night's band. A band says how many households reported each minute, and never which.
import time { Date }
import server/backend { Now, User }
import ../share/night { Span }
import ../share/severity { Severity }
import ../share/stretch { Stretch }
import ./access { Viewer }
import ./clock
import ./diary
import ./quiet_hours
import ./state { State }
import ./tally { Evidence }

// `total` is how many quiet-hour minutes were confirmed.
pub data Night { key date: Date, quiet: Span?, band: List<Stretch>, total: Size }

// The latest night is first. `earlier` and `later` are what to pass as `last` to turn the page.
pub data NightsPage { nights: List<Night>, earlier: Date, later: Date? }

pub const nights_in_page = 28

pub fn evidence(db: State, viewer: Viewer, date: Date) -> Evidence {
  Evidence {
    entries: access.entries_to_tally(db, viewer, date),
    quiet: quiet_hours.on_night(db, date),
    skipped: clock.skipped_in(clock.zone_of(db), date),
  }
}

pub fn Night.new(date: Date, heard: Evidence) -> Night {
  Night { date, quiet: heard.quiet, band: heard.band(), total: heard.total() }
}

// Gives four weeks of nights, up to `last` or else to tonight.
export query page(user: User, now: Now, db: State, last: Date?) -> NightsPage {
  viewer = access.viewer(db, user)
  tonight = clock.night_at(clock.zone_of(db), now)
  end = min(last else tonight, tonight)
  dates = night.shift(end, 1 - nights_in_page).through(end).reversed()
  NightsPage {
    nights: dates.map(date => Night(date, evidence(db, viewer, date))),
    earlier: night.shift(end, -nights_in_page),
    later: if end < tonight { night.shift(end, nights_in_page) } else { none },
  }
}

pub data RatedStretch { stretch: Stretch, worst: Severity? }

// `entries` has only those that the user may read, and `next` is none for tonight.
pub data NightDetail {
  night: Night,
  stretches: List<RatedStretch>,
  households: Size,
  entries: List<diary.Entry>,
  next: Date?,
}

export query one(user: User, now: Now, db: State, date: Date) -> NightDetail {
  viewer = access.viewer(db, user)
  heard = evidence(db, viewer, date)
  drawn = Night(date, heard)
  NightDetail {
    stretches: drawn.band.map(stretch => RatedStretch {
      stretch,
      worst: heard.worst_during(stretch.span),
    }),
    night: drawn,
    households: Set.of(heard.entries.map(entry => entry.household_id)).size,
    entries: diary.of_night(db, viewer, date),
    next: if date < clock.night_at(clock.zone_of(db), now) { night.shift(date, 1) } else { none },
  }
}
