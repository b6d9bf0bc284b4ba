// Every night's band. A band says how many households reported each minute, and never which.
import time { Date }
import server/backend { Now, User }
import ../share/night { Span }
import ../share/severity { Severity }
import ../share/stretch { counted_minutes, Stretch }
import ./access { Viewer }
import ./clock
import ./diary
import ./quiet_hours
import ./state { State }
import ./tally { Evidence }

// `total` is how many quiet-hour minutes were confirmed, and `prompt` is how many of those were
// logged at the time.
pub data Night {
  key date: Date,
  quiet: Span?,
  band: List<Stretch>,
  total: Size,
  prompt: Size,
  prompt_by_stretch: List<Size>,
}

// The latest night is first. `earlier` and `later` are what to pass as `last` to turn the page.
pub data NightsPage { nights: List<Night>, earlier: Date, later: Date? }

const nights_in_page = 28

// Whether this is what's saved about its night, which doesn't depend on who asks.
pub spec fn is_as_saved(db: State, heard: Evidence) -> Bool {
  db.has_on_night(heard.date, heard.entries) and quiet_hours.are_agreed(db, heard.date, heard.quiet)
}

pub fn evidence(db: State, viewer: Viewer, date: Date) -> Evidence {
  claim result.date == date and is_as_saved(db, result)
  claim result.skipped == clock.skipped_in(clock.zone_of(db), date)

  Evidence {
    date,
    entries: access.entries_to_tally(db, viewer, date),
    quiet: quiet_hours.on_night(db, date),
    skipped: clock.skipped_in(clock.zone_of(db), date),
  }
}

pub fn evidence_between(db: State, viewer: Viewer, first: Date, last: Date) -> List<Evidence> {
  // Each night is there once, with what's saved about it.
  claim result.size == max(0, time.epoch_day(last) - time.epoch_day(first) + 1)
  claim every i, heard in result {
    time.epoch_day(heard.date) == time.epoch_day(first) + i
      and heard == evidence(db, viewer, heard.date)
  }

  first.through(last).map(date => evidence(db, viewer, date))
}

pub fn Night.new(heard: Evidence) -> Night {
  claim result.date == heard.date and result.quiet == heard.quiet and result.band == heard.band()
  claim result.total == heard.minutes_to_count().size
  claim counted_minutes(result.band) == heard.minutes_to_count()
  claim result.prompt == heard.prompt_minutes().size and result.prompt <= result.total
  claim result.prompt_by_stretch == result.band.map(stretch => heard.prompt_during(stretch.span))

  band = heard.band()
  Night {
    date: heard.date,
    quiet: heard.quiet,
    total: heard.total(),
    prompt: heard.prompt_total(),
    prompt_by_stretch: band.map(stretch => heard.prompt_during(stretch.span)),
    band,
  }
}

// Gives four weeks of nights, up to `last` or else to tonight.
export query page(user: User, now: Now, db: State, last: Date?) -> NightsPage {
  claim succeeds == access.may_see_street(db, user)
  claim if succeeds {
    every i, drawn in result.nights {
      time.epoch_day(drawn.date) == time.epoch_day(result.nights[0].date) - i
        and drawn == Night(evidence(db, access.viewer(db, user), drawn.date))
    }
  }

  // A page is short only at the start of the calendar, long before 1970.
  spec latest = clock.tonight(db, now)
  spec wanted = if last is some(asked) and asked < latest { asked } else { latest }
  claim if succeeds and time.epoch_day(wanted) >= 0 {
    result.nights.size == 28 and result.nights[0].date == wanted
  }

  viewer = access.viewer(db, user)
  tonight = clock.tonight(db, now)
  end = min(last else tonight, tonight)
  dates = night.shift(end, 1 - nights_in_page).through(end).reversed()
  NightsPage {
    nights: dates.map(date => Night(evidence(db, viewer, date))),
    earlier: night.shift(end, -nights_in_page),
    later: if end < tonight { night.shift(end, nights_in_page) } else { none },
  }
}

pub data RatedStretch { stretch: Stretch, worst: Severity? }

// `entries` has only those that the user may read, and `next` is none for tonight.
pub data NightDetail {
  night: Night,
  stretches: List<RatedStretch>,
  households: Size,
  entries: List<diary.Entry>,
  next: Date?,
}

export query one(user: User, now: Now, db: State, date: Date) -> NightDetail {
  claim succeeds == access.may_see_street(db, user)
  claim if succeeds {
    saved = evidence(db, access.viewer(db, user), date)
    result.night == Night(saved)
      and result.stretches.size == result.night.band.size
      and every i, rated in result.stretches {
        rated.stretch == result.night.band[i]
          and rated.worst == saved.worst_during(rated.stretch.span)
      }
  }

  viewer = access.viewer(db, user)
  heard = evidence(db, viewer, date)
  drawn = Night(heard)
  NightDetail {
    stretches: drawn.band.map(stretch => RatedStretch {
      stretch,
      worst: heard.worst_during(stretch.span),
    }),
    night: drawn,
    households: Set.of(heard.entries.map(entry => entry.household_id)).size,
    entries: diary.of_night(db, viewer, date),
    next: if date < clock.tonight(db, now) { night.shift(date, 1) } else { none },
  }
}
