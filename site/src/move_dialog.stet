// The form that says where someone lives, and since when.
import calls
import editing { Draft }
import widgets/dialog
import ../../share/first_night { FirstNight }
import ../../src/households { Offer }
import ../../src/people { Person }
import ./layout { Field }

pub view MoveDialog(person: Person, on.close) {
  live offers = Server.households.offers(person.id)

  if @offers is some(offers) {
    <dialog.Dialog aria-label="Choose a household" on.close={on.close()}>
      <MoveForm person={person} offers={offers} on.close={on.close()}/>
    </dialog.Dialog>
  }
}

view MoveForm(person: Person, offers: List<Offer>, on.close) {
  var draft = Draft.of(person.home)
  live counted = Server.households.entries_to_move(person.id, @draft.value())
  live moving = @counted else 0
  live decision = calls.deciding_on(@moving)

  fn choose(household_id: Str) {
    @draft.set(offers.first_where(offer => offer.home.household_id == household_id)?.home)
  }

  <form
    edits={edit @draft}
    key={person.id}
    on.submit={
      await Server.households.assign(person.id, @decision.seen, form)
      on.close()
    }
  >
    <h2>"Where does {person.name} live?"</h2>
    <label>
      "Lives at"
      <select value={edit @draft.household_id} on.change={choose(value)}>
        <option value="">"No household"</option>
        for offer in offers key offer.home.household_id {
          <option value={offer.home.household_id}>{offer.name}</option>
        }
      </select>
    </label>
    if @draft.is_on() { <FirstNightFields first_night={edit @draft.first_night}/> }
    <p class="muted">
      if offers.is_empty() {
        "There are no households yet. Add one below the list of people."
      } else if not @draft.is_on() {
        "Anything that {person.email} has logged stays where it is, and still counts."
      } else if @draft.first_night.dated.is_on() {
        "{person.email} will be able to log and to read that household's notes from that night on. What they logged for an earlier night stays where it is."
      } else {
        "{person.email} will be able to log any night, and to read all of that household's notes."
      }
    </p>
    if @moving > 0 {
      <p class="alert warning" role="status">
        "{@moving.with_noun("entry", "entries")} will go with {person.name} to this household. Totals may change, and so may who reads the notes."
      </p>
    }
    <footer>
      <button type="button" on.click={on.close()}>"Cancel"</button>
      <button class="primary">"Save"</button>
    </footer>
  </form>
}

view FirstNightFields(edit first_night: Draft<FirstNight>) {
  <fieldset class="row">
    <legend>"Since when?"</legend>
    <label>
      <input type="radio" value="from_the_start" checked={edit @first_night}/>"From the start"
    </label>
    <label><input type="radio" value="dated" checked={edit @first_night}/>"From a night"</label>
  </fieldset>
  if @first_night.dated.is_on() {
    <Field label="First night" type="date" value={edit @first_night.dated} required/>
  }
}
