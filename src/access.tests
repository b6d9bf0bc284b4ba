import server/access_test { Customer }
import server/scenarios { anonymous }
import server/two_worlds
import ./account { joined, signed_in }
import ./diary { heard, log, saturday }
import ./households { move, resident }
import ./main { play }
import ./people { id_of, invited }
import ./street { coordinator, setting_up }

// This fails if a user can see or change what's another's, or use what's only for coordinators. It
// finds each export by itself.
test "each route keeps users apart" with scenarios {
  set_time_limit(5m)
  access_test.run(play_on_street, set_up_users, [
    :shared("/_calls/account/join"),
    :shared("/_calls/reset/*"),
    :shared("/_calls/street/details"),
  ])
}

// This plays a scene twice, changing only a secret, and fails if any route then sends an outsider
// something different.
test "only a coordinator can tell what a neighbor's email address is" with scenarios {
  set_time_limit(5m)
  two_worlds.run(play, worlds => {
    (cora, (bo, _)) = (signed_in("cora"), invited("bo"))
    _ = worlds.secretly_either(
      owner: cora,
      outsiders: [bo, anonymous()],
      () => cora.post_call(Server.people.invite("Ann", "ann@example.com")),
      () => cora.post_call(Server.people.invite("Ann", "amy@example.com")),
    )

    _ = bo.post_call(Server.street.save(setting_up("UTC")))
  })
}

fn play_on_street(scene: fn()) {
  play(() => {
    _ = coordinator()
    scene()
  })
}

const all_but_accounts =
  "/* except /_calls/account/* /_calls/reset/* /_calls/session /_calls/sign_out"

// This is called for each of two users, on one server.
fn set_up_users(name: Str) -> Customer {
  cora = signed_in("cora")
  (user, signed_out) = (resident(cora, name, "{name} house"), joined("old-{name}"))
  expect signed_out.post("/_calls/sign_out", "").status() == 204
  waiting = joined("waiting-{name}")
  (leaver, leaver_id) = invited("left-{name}", :coordinator)
  cora.send(Server.people.set_disabled(leaver_id, true))
  log(user, heard(saturday, "23:00", "01:00"))
  cora.send(Server.people.invite("new-{name}", "new-{name}@example.com"))
  cora.send(Server.people.withdraw(id_of(cora, "new-{name}")))
  Customer {
    people: [user],
    staff: [copy cora],
    staff_only: [
      "/_calls/people/*", "/_calls/households/*", "/_calls/street/save", "/_calls/street/zones",
    ],
    refused: [
      (signed_out, "/_calls/account/me"),
      (waiting, all_but_accounts),
      (leaver, all_but_accounts),
    ],
  }
}
