// The form for the street's name, its venue and its time zone.
import editing { Draft }
import locale
import widgets/combobox
import ../../src/street { Details }
import ./layout { Field }

pub view StreetForm(saved: Details?, on.close) {
  var draft =
    Draft.of(saved).preset((edit new) => if saved is none { new.zone.set(locale.zone_name()) })
  var search = ""
  live zones = Server.street.zones(@search)
  live first_zone = if saved is some(details) { details.zone } else { locale.zone_name() }

  <form
    class="card"
    edits={edit @draft}
    key={1}
    on.submit={
      await Server.street.save(form)
      await on.close()
    }
  >
    <div class="fields">
      <Field label="Street" value={edit @draft.name} placeholder="Alder Row" required/>
      <Field label="Venue" value={edit @draft.venue} placeholder="The Foundry" required/>
      <div>
        <label>
          "Time zone"
          <combobox.SelectField
            value={edit @draft.zone}
            options={@zones.map(names => names.map(name => zone_option(name)))}
            saved={@first_zone.map(name => zone_option(name))}
            on.search={@search = value}
            required
          />
        </label>
      </div>
    </div>
    <footer>
      if saved is not none {
        <button type="button" on.click={on.close()}>"Cancel"</button>
      }
      <button class="primary">"Save details"</button>
    </footer>
  </form>
}

fn zone_option(name: Str) -> combobox.Option { combobox.Option { value: name, label: name } }
