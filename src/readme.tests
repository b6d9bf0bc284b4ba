// Follows the example in README.md, step by step.
import test_tabs { BrowserTab, css, open_tab }
import server/scenarios { checkpoint }
import ./helpers/accounts { mailed_code, sign_in_by_form }
import ./main { play }

fn log_june_5(tab: BrowserTab, began: Str, ended: Str) {
  tab.click("Nights")
  tab.click("Log a disturbance")
  tab.type("Evening of", "2026-06-05")
  tab.type("Began", began)
  tab.type("Ended", ended)
  tab.click("Disruptive")
  tab.click("Save entry")
}

test "the README's example goes from an empty street to 1 h 30 min" with scenarios, test_tabs {
  set_time_limit(2m)
  play(() => {
    (cora, since) = (open_tab("/"), checkpoint())
    sign_in_by_form(cora, "cora", "a-password")

    cora.click("Quiet hours")
    cora.type("Street", "Alder Row")
    cora.type("Venue", "The Foundry")
    cora.click("Save details")
    cora.click("Add quiet hours")
    cora.type("First night", "2026-06-01")
    cora.click("Save quiet hours")

    cora.click("People")
    for household in ["No. 1", "No. 3"] {
      cora.type("New household", household)
      cora.click("Add household")
    }

    cora.click("Invite someone")
    cora.type("Their name", "Dev")
    cora.type("Their email", "dev@example.com")
    cora.click("Invite")
    for (name, household) in [("cora", "No. 1"), ("dev", "No. 3")] {
      cora.click("Move {name}@example.com")
      cora.type("Lives at", household)
      expect cora.is_checked("From the start")
      cora.click("Save")
    }

    log_june_5(cora, "23:00", "01:00")

    dev = open_tab("/reset#{mailed_code("dev", since)}", browser: "private")
    dev.type("Password", "another-password")
    dev.click("Set password")
    dev.click("Sign in with it")
    sign_in_by_form(dev, "dev", "another-password")
    log_june_5(dev, "23:30", "02:00")

    dev.click("Summary")
    dev.type("First night", "2026-06-01")
    dev.type("Last night", "2026-06-07")
    dev.click("Show")
    expect dev.texts(css(".headline :is(strong, b)")) == ["1 h 30 min", "0 min"]
    expect dev.texts(css(".stats > :nth-child(2) > *")) == ["Households confirming", "2"]
  })
}
