// Plays random moves, timers, entries and reports on the server, and on a plain model of the
// diary's rules. They have to agree on what's refused, on who reads what, and on every mark, total
// and comparison.
import calls { Edit, Seen }
import server/scenarios { TestClient }
import ../share/night { date }
import ./diary
import ./earlier_nights { EarlierNights, Figures, Unrecorded }
import ./helpers/entries { diary_of, two_hours }
import ./helpers/homes { move, resident, set_home }
import ./helpers/streets { london }
import ./helpers/times { june, set_clock }
import ./helpers/totals { keep_report, summary_of }
import ./households
import ./main { play }
import ./nights
import ./reports
import ./timer

type Who = ann | ben | cat
type House = one | two

// A night in June 2026. As a first night, none is from the start.
type Day = Int where 1 <= it <= 3

type Step =
  | move_in(Who, House, Day?)
  | move_in_today(Who, House)
  | move_out(Who)
  | start_timer(Who)
  | log(Who, Day)
  | redate(Who, u8, Day)
  | delete(Who, u8)
  | next_morning
  | keep

type Steps = List<Step> where it.size <= 12

// No two entries have the same note.
data Logged { note: Text, author: Who, house: House, day: Day, saved_on: Int, is_late: Bool }

// It's 9 AM on the day of June that's `today`. `reports` has each night's minutes, as they were
// kept.
data Model {
  homes: Map<Who, (House, Int?)> = Map(),
  entries: List<Logged> = [],
  today: Int = 4,
  reports: List<List<(Int, Int)>> = [],
}

// Friday night can still be logged on Sunday morning.
fn Model.is_too_late_for(self, day: Day) -> Bool { @today > day + 2 }

// A night's total, and its prompt minutes.
fn Model.minutes(self, day: Day) -> (Int, Int) {
  logged = @entries.filter(it => it.day == day)
  (confirmed(logged), confirmed(logged.filter(it => not it.is_late)))
}

fn confirmed(entries: [Logged]) -> Int {
  if Set.of(entries.map(it => it.house)).size == 2 { 120 } else { 0 }
}

const days: List<Day> = [1, 2, 3]

fn Model.is_home(self, who: Who, house: House, day: Day) -> Bool {
  @homes.get(who) is some((own, first)) and own == house and day >= (first else 0)
}

fn Model.is_left_behind(self, entry: Logged) -> Bool {
  not @is_home(entry.author, entry.house, entry.day)
}

fn details(day: Day, note: Str) -> diary.Details {
  two_hours(day, note: diary.NoteText.of(note) else never)
}

// The real side. Cora is the coordinator, and `people` is in the order of Who.
data Clients { cora: TestClient, people: List<TestClient> }

fn Clients.as_saved(self, entry: Logged) -> diary.Entry {
  copy diary_of(@cora).first_where(it => it.details.note == entry.note) else panic("it was lost")
}

fn Clients.move_in(self, edit model: Model, who: Who, house: House, first: Int?) {
  var moved = 0
  for edit entry in model.entries {
    if entry.author == who and entry.day >= (first else 0) and entry.house != house {
      entry.house = house
      moved += 1
    }
  }

  model.homes[who] = (house, first)
  name = households.PlaceName.of(house.name) else never
  from = first.map(june)
  expect move(@cora, who.name, name, from: from) == moved
}

fn Clients.take_step(self, edit model: Model, step: Step, note: Str) {
  match step {
    :move_in(who, house, first) => @move_in(edit model, who, house, first.map(day => Int(day)))
    :move_in_today(who, house) => @move_in(edit model, who, house, copy model.today)
    :start_timer(who) => {
      // Today's night doesn't begin until noon.
      is_allowed = model.homes.get(who) is some((_, first)) and (first else 0) < model.today
      person = copy @people[Int(who)]
      reply = person.post_call(Server.timer.start())
      expect reply.status() < 500 and (reply.status() == 200) == is_allowed
      if is_allowed {
        person.send(Server.timer.discard(Seen.of(person.send(Server.timer.current()) else never)))
      }
    }
    :move_out(who) => {
      _ = model.homes.swap_remove(who)
      expect set_home(@cora, who.name, none) == 0
    }
    :log(who, day) => {
      house = House.all.first_where(it => model.is_home(who, it, day))
      reply = @people[Int(who)].post_call(Server.diary.add(details(day, note)))
      expect reply.status() < 500 and (reply.status() == 200) == (house is not none)
      if house is some(own) {
        model.entries.push(Logged {
          note,
          author: who,
          house: own,
          day,
          saved_on: model.today,
          is_late: model.is_too_late_for(day),
        })
      }
    }
    :redate(who, pick, day) => {
      if model.entries.is_empty() { return }
      at = Int(pick) % model.entries.size
      entry = copy model.entries[at]
      saved = @as_saved(entry)
      change = Server.diary.change(
        saved.id,
        Edit.of(saved.details, details(day, entry.note)),
        was_warned: true,
      )
      is_allowed = entry.author == who
        and not model.is_left_behind(entry)
        and model.is_home(who, entry.house, day)
      reply = @people[Int(who)].post_call(change)
      expect reply.status() < 500 and (reply.status() == 200) == is_allowed
      if is_allowed and day != entry.day {
        model.entries[at] = Logged { ..entry, day, is_late: model.is_too_late_for(day) }
      }
    }
    :delete(who, pick) => {
      if model.entries.is_empty() { return }
      at = Int(pick) % model.entries.size
      entry = copy model.entries[at]
      is_left_behind = model.is_left_behind(entry)
      may_edit = entry.author == who and not is_left_behind
      is_allowed = model.is_home(who, entry.house, entry.day) and (may_edit or is_left_behind)
      seen = Seen.of(diary.Entry { ..@as_saved(entry), may_edit, may_delete: is_allowed })
      reply = @people[Int(who)].post_call(Server.diary.delete(seen))
      expect reply.status() < 500 and (reply.status() == 200) == is_allowed
      if is_allowed { model.entries.remove(at) }
    }
    :next_morning => {
      model.today += 1
      set_clock("06-{model.today.zero_pad(2)} 09:00")
    }
    :keep => {
      shown = summary_of(@cora, june(1), june(3))
      if model.today == 4 {
        expect keep_report(@cora, shown) fails e and e.kind is :invalid
      } else {
        model.reports.push(days.map(day => model.minutes(day)))
        expect keep_report(@cora, shown) == model.reports.size
      }
    }
  }
}

fn expect_diary(reader: TestClient, entries: [Logged]) {
  expect diary_of(reader)
      .map(
        it => "{it.details.note} {it.author} {it.household} {it.details.night} {it.first_saved?.date.day else 0} {it.is_late}"
      )
      .sorted()
    == entries
      .map(
        it => "{it.note} {it.author.name} {it.house.name} {june(it.day)} {it.saved_on} {it.is_late}"
      )
      .sorted()
}

fn Clients.expect_agrees(self, model: Model) {
  expect_diary(@cora, model.entries)
  for who, _ in model.homes {
    expect_diary(
      @people[Int(who)],
      model.entries.filter(it => model.is_home(who, it.house, it.day)),
    )
  }

  for day in 1..=3 {
    houses = Set.of(model.entries.filter(it => it.day == day).map(it => it.house))
    detail = @cora.send(Server.nights.one(date(june(day))))
    expect detail.households == houses.size
    expect (Int(detail.night.total), Int(detail.night.prompt)) == model.minutes(day)
  }

  for i, kept in model.reports {
    saved = @cora.send(Server.reports.one(i + 1)).summary
    expect (saved.total, saved.prompt) == (kept.sum(it => it.0), kept.sum(it => it.1))
    expect @cora.send(Server.reports.differences(i + 1)).map(it => "{it.date}")
      == days.filter(day => kept[day - 1] != model.minutes(day)).map(june)
  }
}

// A week later, the model's nights are the earlier ones.
fn Clients.expect_comparison(self, model: Model) {
  set_clock("06-20 09:00")
  totals = days.map(day => model.minutes(day).0)
  figures = Figures {
    total: totals.sum(),
    nights_disturbed: totals.count(total => total > 0),
    has_other_quiet_hours: false,
  }

  began = model.entries.map(it => it.day).min() else 1
  unrecorded = Unrecorded { diary_began: date(june(began)), nights: days.count(day => day < began) }
  expect summary_of(@cora, "2026-06-08", "2026-06-10").earlier == EarlierNights {
    first: date(june(1)),
    last: date(june(3)),
    figures: if model.entries.is_empty() { none } else { figures },
    unrecorded: if unrecorded.nights == 0 { none } else { unrecorded },
  }

  // These earlier nights start two before any that the model can log.
  wider = summary_of(@cora, "2026-06-06", "2026-06-10").earlier
  expect wider?.unrecorded
    == if model.entries.is_empty() {
      none
    } else {
      Unrecorded { ..unrecorded, nights: unrecorded.nights + 2 }
    }
}

test "moves, entries, their marks, who reads them and reports agree with the model" (steps: Steps)
    with scenarios {
  set_time_limit(5m)
  play(() => {
    set_clock("06-04 09:00")
    cora = london()
    clients = Clients { people: Who.all.map(who => resident(cora, who.name, "one")), cora }
    var model = Model { homes: Map.of(Who.all, who => (who, (House.one, none))) }

    // These give the random steps some entries to work on.
    opening: List<Step> = [
      :log(:ann, 1), :log(:ben, 1), :log(:ben, 2), :log(:cat, 2), :log(:ann, 3),
    ]
    for i, step in opening + steps {
      clients.take_step(edit model, step, "note {i}")
      clients.expect_agrees(model)
    }

    clients.expect_comparison(model)
  })
}
