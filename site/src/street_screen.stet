// The quiet hours and the street's details, which a coordinator can change.
import ../../share/night
import ../../src/account
import ../../src/quiet_hours
import ../../src/street
import ./agreements { AgreementCard, NewAgreementForm }
import ./layout { Shell }
import ./street_form { StreetForm }

view StreetScreen() at "/street" in Shell {
  live me = await Server.account.me()
  live details = await Server.street.details()
  live agreed = await Server.quiet_hours.list()
  var is_editing = false
  var is_adding = false

  <title>"Quiet hours"</title>
  <header>
    <hgroup>
      <h1>"Quiet hours"</h1>
      match @details {
        some(it) => <p>
          "What {it.venue} agreed with {it.name}. Times are in {it.zone else "UTC"}."
        </p>
        none => <p>"First the coordinator names the street and the venue."</p>
      }
    </hgroup>
    if @me.is_coordinator and @details is not none {
      <button class="ghost" on.click={@is_editing = true}>"Edit details"</button>
      <button class="primary" disabled={@is_adding} on.click={@is_adding = true}>
        "Add quiet hours"
      </button>
    }
  </header>
  if @me.is_coordinator and (@is_editing or @details is none) {
    <StreetForm saved={@details} on.close={@is_editing = false}/>
  }
  if @is_adding {
    <NewAgreementForm on.close={@is_adding = false}/>
  } else if @agreed.is_empty() {
    <p class="empty">"No quiet hours have been set, so no minutes count toward the summary yet."</p>
  }
  for i, agreement in @agreed key agreement.first_night {
    last_night = @agreed.get(i - 1).map(next => night.shift(next.first_night, -1))
    <AgreementCard agreement={agreement} last_night={last_night} may_change={@me.is_coordinator}/>
  }
}
