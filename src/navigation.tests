// Getting from one screen to another.
import test_tabs
import server/scenarios
import ./main { play }
import ./street { coordinator }

with scenarios

test "Nights leads back to the first screen" with test_tabs {
  play(() => {
    tab = coordinator().open_tab("/diary")
    tab.click("Nights")
    expect tab.address() == "/" and tab.is_visible("Nights on Alder Row")
  })
}
