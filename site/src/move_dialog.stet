// The form that says where someone lives, and since when.
import editing { Draft }
import widgets/dialog
import ../../share/first_night { FirstNight }
import ../../src/households { Home, Household }
import ../../src/people { Person }
import ./layout { Field }

pub view MoveDialog(person: Person, homes: List<Household>, on.close) {
  var draft = Draft.of(person.home)

  fn choose(household_id: Str) {
    if household_id.is_empty() { return @draft.set(none) }
    first_night = person.home?.first_night else FirstNight.from_the_start
    @draft.set(Home { household_id, first_night })
  }

  <dialog.Dialog aria-label="Choose a household" on.close={on.close()}>
    <form
      edits={edit @draft}
      key={person.id}
      on.submit={
        await Server.households.assign(person.id, form)
        on.close()
      }
    >
      <h2>"Where does {person.name} live?"</h2>
      <label>
        "Lives at"
        <select value={edit @draft.household_id} on.change={choose(value)}>
          <option value="">"No household"</option>
          for home in homes { <option value={home.id}>{home.name}</option> }
        </select>
      </label>
      if @draft.is_on() { <FirstNightFields first_night={edit @draft.first_night}/> }
      <p class="muted">
        if homes.is_empty() {
          "There are no households yet. Add one below the list of people."
        } else {
          "{person.email} will be able to read all of that household's notes. Anything they've logged for another household stays with it."
        }
      </p>
      <footer>
        <button type="button" on.click={on.close()}>"Cancel"</button>
        <button class="primary">"Save"</button>
      </footer>
    </form>
  </dialog.Dialog>
}

view FirstNightFields(edit first_night: Draft<FirstNight>) {
  <fieldset class="row">
    <legend>"Since when?"</legend>
    <label>
      <input type="radio" value="from_the_start" checked={edit @first_night}/>"From the start"
    </label>
    <label><input type="radio" value="dated" checked={edit @first_night}/>"From a night"</label>
  </fieldset>
  if @first_night.dated.is_on() {
    <Field label="First night" type="date" value={edit @first_night.dated} required/>
  }
}
