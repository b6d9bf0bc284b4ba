import server/access_test { Customer }
import server/request_search
import server/scenarios { TestClient, anonymous, checkpoint }
import server/two_worlds
import ../share/night
import ./diary
import ./helpers/accounts { invited, joined, mailed_code, signed_in }
import ./helpers/entries { diary_of, heard, log, start_timer }
import ./helpers/homes { home_at, household_named, move, resident }
import ./helpers/streets { coordinator, set_venue, setting_up, usual_hours }
import ./helpers/times { saturday }
import ./helpers/totals { keep_report, summary_of }
import ./households
import ./main { play }
import ./people
import ./quiet_hours
import ./reports
import ./reset
import ./street
import ./summary
import ./timer

// This fails if a user can see or change what's another's, or use what's only for coordinators. It
// finds each export by itself.
test "each route keeps users apart" with scenarios {
  set_time_limit(5m)
  access_test.run(play_with_residents, set_up_users, [
    :shared("/_calls/account/join"),
    :shared("/_calls/reset/*"),
    :shared_reply("/_calls/nights/*"),
    :shared_reply("/_calls/summary/between"),
    :shared("/_calls/reports/list"),
    :shared("/_calls/reports/one"),
    :shared("/_calls/reports/differences"),
    :shared("/_calls/quiet_hours/list"),
    :shared("/_calls/street/details"),
  ])
}

test "no request breaks a rule or gets a 500" (seed: request_search.Seed) with scenarios {
  set_time_limit(10m)
  request_search.run(play_with_residents, seed, set_up_users)
}

// These play a scene twice, changing only a secret, and fail if any route then sends an outsider
// something different.
test "no outsider or later tenant can tell what a note says, or that there is one" with scenarios {
  set_time_limit(5m)
  two_worlds.run(play_on_street, worlds => {
    cora = signed_in("cora")
    (ann, bo, mal) =
      (resident(cora, "ann", "No. 1"), resident(cora, "bo", "No. 2"), invited("mal").0)
    eve = invited("eve").0
    move(cora, "eve", "No. 1", from: "2027-02-28")
    _ = worlds.secretly_either(
      owner: ann,
      outsiders: [copy bo, copy eve, copy mal, anonymous()],
      () => ann.post_call(Server.diary.add(heard(saturday, "23:00", "01:00", note: "I cried."))),
      () => ann.post_call(Server.diary.add(heard(saturday, "23:00", "01:00"))),
    )

    keep_report(cora, cora.send(Server.summary.between(none, night.date(saturday))))
    for outsider in [bo, eve, mal, anonymous()] { try_calls(outsider, diary_of(ann)[0].id) }
  })
}

test "only a coordinator can tell what a neighbor's email address is" with scenarios {
  set_time_limit(5m)
  two_worlds.run(play_on_street, worlds => {
    cora = signed_in("cora")
    (bo, _) = invited("bo")
    move(cora, "bo", "No. 2")
    _ = worlds.secretly_either(
      owner: cora,
      outsiders: [copy bo, anonymous()],
      () => cora.post_call(Server.people.invite("Ann", "ann@example.com")),
      () => cora.post_call(Server.people.invite("Ann", "amy@example.com")),
    )

    for outsider in [bo, anonymous()] { try_calls(outsider, "unknown") }
  })
}

// Sends the calls that two_worlds can't make up. They guess that the entry has no note, so a
// refusal that compared the guess with the saved entry would give that away.
fn try_calls(outsider: TestClient, entry_id: Str) {
  guess = heard(saturday, "23:00", "01:00")
  seen = diary.Entry {
    id: entry_id,
    details: guess,
    span: night.span("23:00", "01:00"),
    author: "ann",
    household: "No. 1",
    first_saved: none,
    is_late: false,
    may_edit: false,
    may_delete: false,
  }

  _ = outsider.post_call(Server.diary.add(guess))
  _ = outsider.post_call(Server.diary.change(entry_id, calls.Edit.of(guess, guess)))
  _ = outsider.post_call(Server.diary.delete(calls.Seen.of(seen)))
  _ = outsider.post_call(Server.timer.finish(Moment.epoch(), guess))
  _ = outsider.post_call(Server.timer.start())
  _ = outsider.post_call(Server.timer.stop(Moment.epoch()))
  _ = outsider.post_call(Server.street.save(setting_up("UTC")))
  _ = outsider.post_call(Server.households.entries_to_move("unknown", home_at("unknown")))
  _ = outsider.post_call(Server.reports.keep(guess.night, guess.night, calls.Seen.of(""), "Mine"))

  hours = usual_hours()
  _ = outsider.post_call(Server.quiet_hours.add(hours))
  _ = outsider.post_call(Server.quiet_hours.change(hours.first_night, calls.Edit.of(hours, hours)))
  _ = outsider.post_call(Server.quiet_hours.remove(calls.Seen.of(hours)))
}

fn play_on_street(scene: fn()) {
  play(() => {
    coordinator().send(Server.quiet_hours.add(usual_hours()))
    scene()
  })
}

// The two users move in before the set-up, so that its own first move can wait for everyone.
fn play_with_residents(scene: fn()) {
  play_on_street(() => {
    cora = signed_in("cora")
    for name in access_test.names { _ = resident(cora, name, "{name} house") }
    scene()
  })
}

const all_but_accounts =
  "/* except /_calls/account/* /_calls/reset/* /_calls/session /_calls/sign_out"

// This is called for each of two users, on one server.
fn set_up_users(name: Str) -> Customer {
  cora = signed_in("cora")
  (signed_out, waiting) = (joined("old-{name}"), joined("waiting-{name}"))
  expect signed_out.post("/_calls/sign_out", "").status() == 204
  (leaver, leaver_id) = invited("left-{name}", :coordinator)
  cora.send(Server.people.set_disabled(leaver_id, true))

  // A request that only works once is tried by those who exist by then, so everyone comes first.
  user = signed_in(name)
  newcomer_id = invite_three(cora, user, name)
  home = home_at(household_named(cora, "{name} house")?.id else never, from: saturday)

  write_a_diary(user, name)
  change_the_street_and_back(cora, name)
  cora.send(
    Server.reports.withdraw(keep_report(cora, summary_of(cora, "2027-01-30", "2027-01-31")))
  )
  _ = cora.send(Server.households.assign(newcomer_id, calls.Seen.of(0), calls.Edit.of(none, home)))
  cora.send(Server.people.withdraw(newcomer_id))
  Customer {
    people: [user],
    staff: [copy cora],
    staff_only: [
      "/_calls/people/*", "/_calls/households/*", "/_calls/quiet_hours/add",
      "/_calls/quiet_hours/change", "/_calls/quiet_hours/remove", "/_calls/street/save",
      "/_calls/street/zones", "/_calls/reports/keep", "/_calls/reports/withdraw",
    ],
    refused: [
      (signed_out, "/_calls/account/me"),
      (waiting, all_but_accounts),
      (leaver, all_but_accounts),
    ],
  }
}

// One accepts. One picks too short a password, which gives the search a code that's still unused.
// This returns the id of the third, who does nothing.
fn invite_three(cora: TestClient, sender: TestClient, name: Str) -> Text {
  since = checkpoint()
  for who in ["keen", "slow"] {
    _ = cora.send(Server.people.invite("{who}-{name}", "{who}-{name}@example.com"))
  }

  sender.send(Server.reset.set_password(mailed_code("keen-{name}", since), "a-password"))
  expect sender.send(Server.reset.set_password(mailed_code("slow-{name}", since), "short")) fails e
    and e.kind is :invalid
  cora.send(Server.people.invite("new-{name}", "new-{name}@example.com"))
}

fn write_a_diary(user: TestClient, name: Str) {
  log(user, heard(saturday, "23:00", "01:00", note: "{name} woke up."))
  user.send(Server.diary.delete(calls.Seen.of(log(user, heard(saturday, "21:00", "22:00")))))
  user.send(Server.timer.finish(start_timer(user), heard(saturday, "02:00", "03:00")))
  user.send(Server.timer.stop(start_timer(user)))
}

// Gives the search an example of each of these, and leaves things so that it can replay them.
fn change_the_street_and_back(cora: TestClient, name: Str) {
  set_venue(cora, "The Forge")
  set_venue(cora, "The Foundry")

  (hours, postponed) = (usual_hours("2027-02-01"), usual_hours("2027-02-08"))
  cora.send(Server.quiet_hours.add(hours))
  _ = cora.send(Server.quiet_hours.change(hours.first_night, calls.Edit.of(hours, postponed)))
  cora.send(Server.quiet_hours.remove(calls.Seen.of(postponed)))

  _ = cora.send(Server.households.add("{name} annex"))
  annex = household_named(cora, "{name} annex") else never
  cora.send(Server.households.remove(calls.Seen.of(annex)))
}
