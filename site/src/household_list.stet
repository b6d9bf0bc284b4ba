// The street's households, for a coordinator to add, rename and remove.
import calls
import editing { Draft }
import locale
import ../../src/households { Household }

pub view HouseholdList(homes: List<Household>) {
  <form
    class="row"
    on.submit={
      _ = await Server.households.add(form)
      form.reset()
    }
  >
    <div>
      <input name="name" aria-label="New household" placeholder="No. 12, or Flat 3B" required/>
    </div>
    <button class="primary">"Add household"</button>
  </form>
  if homes.is_empty() {
    <p class="empty">"Add each home that's taking part. It takes two to confirm a minute."</p>
  }
  <ul class="list households">
    for home in homes { <HouseholdRow home={home}/> }
  </ul>
}

view HouseholdRow(home: Household) {
  live decision = calls.deciding_on(home)
  var is_renaming = false

  <li tabindex="-1">
    if @is_renaming {
      <RenameForm home={home} on.close={@is_renaming = false}/>
    } else {
      <div>
        <strong>{home.name}</strong>
        <small>
          if home.residents.is_empty() { "Nobody" } else { {locale.list(home.residents)} }
        </small>
      </div>
      if home.residents.is_empty() {
        <button
          class="ghost small"
          aria-label="Remove {home.name}"
          on.click={await Server.households.remove(@decision.seen)}
        >
          "Remove"
        </button>
      }
      <button class="ghost small" aria-label="Rename {home.name}" on.click={@is_renaming = true}>
        "Rename"
      </button>
    }
  </li>
}

view RenameForm(home: Household, on.close) {
  var draft = Draft.of(home.name)

  <form
    class="row"
    edits={edit @draft}
    key={home.id}
    on.submit={
      await Server.households.rename(home.id, form)
      on.close()
    }
  >
    <div><input aria-label="New name" value={edit @draft} required autofocus/></div>
    <button class="primary">"Save"</button>
    <button type="button" on.click={on.close()}>"Cancel"</button>
  </form>
}
