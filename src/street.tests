import test_tabs { css }
import server/scenarios { anonymous }
import ./helpers/accounts { joined, signed_in }
import ./helpers/homes { resident }
import ./helpers/streets { coordinator, setting_up }
import ./main { play }

with scenarios

test "only a coordinator can set the street up, and only in a real time zone" {
  play(() => {
    cora = signed_in("cora")
    expect cora.send(Server.street.save(setting_up("Mars/Olympus"))) fails e
      and e.message == "Choose a time zone from the list."
    expect resident(cora, "ann", "No. 1").send(Server.street.save(setting_up("UTC"))) fails e
      and e.kind is :forbidden
  })
}

test "only those who have a household are told which street this is" {
  play(() => {
    expect resident(coordinator(), "ann", "No. 1").send(Server.street.details())?.name
      == "Alder Row"
    expect joined("mal").send(Server.street.details()) fails e and e.kind is :forbidden
    expect anonymous().send(Server.street.details()) fails e and e.kind is :signed_out
  })
}

test "a coordinator sets the street up, and then corrects it" with test_tabs {
  play(() => {
    cora = signed_in("cora")
    tab = cora.open_tab("/street")
    tab.type("Street", "Alder Row")
    tab.type("Venue", "The Fundry")
    tab.type("Time zone", "new york")
    tab.click(css("[role=option]", text: "America/New_York"))
    tab.click("Save details")
    tab.click("Edit details")
    tab.type("Venue", "The Foundry")
    tab.click("Save details")
    expect cora.send(Server.street.details())
      == Details { name: "Alder Row", venue: "The Foundry", zone: "America/New_York" }
  })
}
