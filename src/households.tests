import tasks
import test_tabs { css, open_tab }
import server/scenarios { becomes_true }
import ./helpers/accounts { id_of, join_by_form, joined, signed_in }
import ./helpers/homes { home_at, household_named, move, resident, set_home }
import ./main { play }
import ./people
import ./timer

with scenarios

test "no two households have the same name" {
  play(() => {
    (cora, taken) = (signed_in("cora"), "There's already a household with that name.")
    rose = cora.send(Server.households.add("Rose Cottage"))
    lodge = cora.send(Server.households.add("Lodge"))
    expect cora.send(Server.households.add(" rose cottage")) fails e and e.message == taken
    expect cora.send(Server.households.rename(rose, Edit.of("Rose Cottage", "LODGE"))) fails e
      and e.message == taken
    expect cora.send(Server.households.rename(lodge, Edit.of("Lodge", "LODGE"))) == "LODGE"
  })
}

test "a neighbor can't change the households, or move into another" {
  play(() => {
    cora = signed_in("cora")
    (ann, id) = (joined("ann"), cora.send(Server.households.add("No. 2")))
    seen = Seen.of(household_named(cora, "No. 2") else never)
    moving_in = Server.households.assign(id_of(cora, "ann"), Seen.of(0), Edit.of(none, home_at(id)))
    expect ann.send(moving_in) fails e and e.kind is :forbidden
    expect ann.send(Server.households.add("No. 3")) fails e and e.kind is :forbidden
    expect ann.send(Server.households.rename(id, Edit.of("No. 2", "Mine"))) fails e
      and e.kind is :forbidden
    expect ann.send(Server.households.remove(seen)) fails e and e.kind is :forbidden
  })
}

test "a household can be removed once it's empty, and nobody can then move in" {
  play(() => {
    cora = signed_in("cora")
    _ = resident(cora, "ann", "No. 1")
    occupied = household_named(cora, "No. 1") else never
    expect cora.send(Server.households.remove(Seen.of(occupied))) fails e
      and e.message == "People still live there. Move them out first."

    move(cora, "ann", "No. 2")
    cora.send(Server.households.remove(Seen.of(household_named(cora, "No. 1") else never)))
    expect set_home(cora, "ann", home_at(occupied.id)) fails e
      and e.message == "That household has been removed."
  })
}

test "withdrawing an invitation takes that person out of their household" {
  play(() => {
    cora = signed_in("cora")
    id = cora.send(Server.people.invite("ann", "ann@example.com"))
    move(cora, "ann", "No. 1")
    cora.send(Server.people.withdraw(id))
    expect household_named(cora, "No. 1")?.residents.size == 0
  })
}

test "of two moves of the same person at once, only one is made" {
  play(() => {
    (cora, _) = (signed_in("cora"), joined("ann"))
    ann_id = id_of(cora, "ann")
    ids = [cora.send(Server.households.add("No. 1")), cora.send(Server.households.add("No. 2"))]
    replies = tasks.map_index(
      2,
      i => cora.post_call(
        Server.households.assign(ann_id, Seen.of(0), Edit.of(none, home_at(ids[i])))
      ),
    )
    expect replies.count(reply => reply.status() == 200) == 1
  })
}

// ## Through the page

test "a coordinator adds households, moves someone in and out, and tidies up" with test_tabs {
  play(() => {
    (_, tab) = (joined("ann"), signed_in("cora").open_tab("/people"))
    for name in ["No. 1", "No. 2"] {
      tab.type("New household", name)
      tab.click("Add household")
    }

    expect tab.is_visible("Waiting")
    tab.click("Move ann@example.com")
    tab.type("Lives at", "No. 2")
    tab.click("Save")
    expect tab.texts(css(".households small")) == ["Nobody", "ann"]
    expect not tab.is_visible("Waiting") and not tab.is_visible("Remove No. 2")

    tab.click("Remove No. 1")
    tab.click("Rename No. 2")
    tab.type("New name", "The Lodge")
    tab.click("Save")
    expect tab.texts(css(".households strong")) == ["The Lodge"]

    tab.click("Move ann@example.com")
    tab.type("Lives at", "No household")
    tab.click("Save")
    expect tab.is_visible("Waiting")
  })
}

test "a newcomer waits, and the diary opens once the coordinator gives them a household"
    with test_tabs {
  play(() => {
    newcomer = open_tab("/")
    join_by_form(newcomer, "ann")
    expect newcomer.is_visible("You're nearly in, ann")
    expect signed_in("ann").send(Server.timer.start()) fails e and e.kind is :forbidden

    cora = signed_in("cora")
    expect cora.open_tab("/").texts(css(".to-do a")) == [
      "Name the street and the venue, and set the time zone",
      "Set the quiet hours that the venue agreed to",
      "Put people in at least two households",
      "Choose a household for 1 person who is waiting",
    ]

    move(cora, "ann", "No. 1")
    expect becomes_true(15s, () => newcomer.is_visible("Log a disturbance"))
    expect not newcomer.is_visible("People") and not newcomer.is_visible("For you to do")
  })
}
