// Timing a disturbance while it happens. It takes one press at each end, and the rest of the entry
// can wait until morning. Nothing is counted until then.
import calls { Seen }
import time { Date, TimeOfDay }
import server/backend { Now, Tx, User }
import ../share/night { minute_at, noon_of }
import ./access
import ./clock
import ./diary
import ./state { State, Timer }

// `started` tells this timer from the same person's next. `ended` is none if it was left running
// past noon, since that's unlikely to be the real end.
pub data Timing {
  started: Moment,
  night: Date,
  began: TimeOfDay,
  ended: TimeOfDay?,
  is_running: Bool,
}

export query current(user: User, db: State) -> Timing? {
  db.timers.get(access.viewer(db, user).id).map(timer => shown(db, timer))
}

fn shown(db: State, timer: Timer) -> Timing {
  // The night and the times that it suggests are the very minutes when the buttons were pressed,
  // on whichever side of midnight those were.
  spec street_zone = clock.zone_of(db)
  claim if clock.is_in_calendar(street_zone, timer.started) {
    noon_of(result.night) + minute_at(result.began)
      == clock.minute_shown(street_zone, timer.started)
  }

  claim if timer.stopped is some(stopped) and clock.is_in_calendar(street_zone, stopped) {
    since_noon = clock.minute_shown(street_zone, stopped) - noon_of(result.night)
    if result.ended is some(ended) {
      minute_at(ended) == since_noon
    } else {
      not (0 <= since_noon < 24 * 60)
    }
  }

  zone = clock.zone_of(db)
  var timing = Timing {
    started: timer.started,
    night: clock.night_at(zone, timer.started),
    began: clock.time_at(zone, timer.started),
    ended: none,
    is_running: timer.stopped is none,
  }

  if timer.stopped is some(stopped) and clock.night_at(zone, stopped) == timing.night {
    timing.ended = clock.time_at(zone, stopped)
  }

  timing
}

// A second start, as from a screen that's out of date, doesn't lose the first.
export mutation start(user: User, now: Now, edit db: State) {
  // Nobody times a night from before their first, and anyone else who has a home may.
  claim succeeds
    == ((old db).homes.row(user.id) is some(home)
      and (old db).households.row(home.household_id) is not none
      and home.first_night.has_come_by(clock.tonight(old db, now))
      and (old db).timers.row(user.id) is none)

  _ = access.home_to_log_for(db, access.viewer(db, user), now)
  if db.timers.has(user.id) {
    fail calls.invalid("You've already started timing a disturbance.")
  }

  db.timers.insert(user.id, Timer { started: now })
}

export mutation stop(user: User, now: Now, edit db: State, started: Moment) {
  timer = own_timer(db, user, started)
  db.timers.put(user.id, Timer { ..timer, stopped: timer.stopped else now })
}

export mutation discard(user: User, edit db: State, seen: Seen<Timing>) {
  seen.check_unchanged(shown(db, own_timer(db, user, seen.value.started)))
  db.timers.remove(user.id)
}

// Logs the entry and clears the timer together, so two devices can't both log it.
export mutation finish(
  user: User,
  now: Now,
  edit db: State,
  edit tx: Tx,
  started: Moment,
  details: diary.Details,
) {
  claim if succeeds {
    any id: Text {
      diary.is_logged(db, id, access.viewer(old db, user), details)
        and diary.is_marked(db, id, now, (old db).timers.row(user.id))
        and diary.leaves_others(db, old db, id)
    }
  }

  timer = own_timer(db, user, started)
  diary.insert(edit db, access.viewer(db, user), tx.new_id(), details, now, timer)
  db.timers.remove(user.id)
}

// A call has to say which timer it means, since another device may have started a new one.
fn own_timer(db: State, user: User, started: Moment) -> Timer {
  if db.timers.get(access.viewer(db, user).id) is some(timer) and timer.started == started {
    return timer
  }

  fail calls.not_found("That disturbance has already been logged or discarded.")
}
