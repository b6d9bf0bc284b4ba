// Where a coordinator manages the households, and says who lives in each.
import icons { Icon }
import widgets/dialog
import widgets/toasts
import ../../src/households
import ../../src/people
import ./household_list { HouseholdList }
import ./layout { Field, Shell }
import ./people_table { PeopleTable }

view PeopleScreen() at "/people" in Shell {
  live everyone = await Server.people.list()
  live homes = await Server.households.list()
  var is_inviting = false

  <title>"People and households"</title>
  <header>
    <hgroup>
      <h1>"People and households"</h1>
      <p>
        "Putting someone in a household shows them the street's nights, and that household's notes from their first night on."
      </p>
    </hgroup>
    <button on.click={@is_inviting = true}><Icon name={icons.mail}/>"Invite someone"</button>
  </header>
  <section>
    <h2>"People"</h2>
    <PeopleTable everyone={@everyone} homes={@homes}/>
  </section>
  <section>
    <h2>"Households"</h2>
    <HouseholdList homes={@homes}/>
  </section>
  if @is_inviting { <InviteDialog on.close={@is_inviting = false}/> }
}

view InviteDialog(on.close) {
  <dialog.Dialog aria-label="Invite a neighbor" on.close={on.close()}>
    <form
      on.submit={
        _ = await Server.people.invite(form)
        toasts.show("The invitation is on its way.", kind: :success)
        on.close()
      }
    >
      <h2>"Invite a neighbor"</h2>
      <Field label="Their name" name="name" required autocomplete="off"/>
      <Field label="Their email" name="email" type="email" required autocomplete="off"/>
      <footer>
        <button type="button" on.click={on.close()}>"Cancel"</button>
        <button class="primary">"Invite"</button>
      </footer>
    </form>
  </dialog.Dialog>
}
