// The street's details, which a coordinator can change.
import ../../src/account
import ../../src/street
import ./layout { Shell }
import ./street_form { StreetForm }

view StreetScreen() at "/street" in Shell {
  live me = await Server.account.me()
  live details = await Server.street.details()
  var is_editing = false

  <title>"Quiet hours"</title>
  <header>
    <hgroup>
      <h1>"Quiet hours"</h1>
      match @details {
        some(it) => <p>
          "What {it.venue} agreed with {it.name}. Times are in {it.zone else "UTC"}."
        </p>
        none => <p>"First the coordinator names the street and the venue."</p>
      }
    </hgroup>
    if @me.is_coordinator and @details is not none {
      <button class="ghost" on.click={@is_editing = true}>"Edit details"</button>
    }
  </header>
  if @me.is_coordinator and (@is_editing or @details is none) {
    <StreetForm saved={@details} on.close={@is_editing = false}/>
  }
}
