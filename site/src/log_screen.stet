// The screen that logs a disturbance. What's half written stays on the device.
import drafts
import editing { Draft }
import locale
import time { Date }
import ../../src/diary { Details }
import ./entry_form { EntryButtons, EntryFields, show_saved }
import ./layout { Shell }
import ./suggested_night { SuggestedNightField }

view LogScreen(date: Date? = none) at "/log" in Shell {
  live likely_night = await Server.diary.likely_night(date)
  live draft_name = if date is some(asked) { Text("entry for {asked}") } else { "entry" }
  var draft = Draft<Details>.blank()

  <title>"Log a disturbance"</title>
  <form
    class="card entry-form"
    edits={edit @draft}
    key={@draft_name}
    on.input={suggested_night.settle(edit @draft.night, @likely_night)}
    on.submit={
      suggested_night.settle(edit @draft.night, @likely_night)
      _ = await Server.diary.add(form)
      form.reset()
      show_saved()
    }
  >
    <h1>"Log a disturbance"</h1>
    if date is some(asked) and asked != @likely_night {
      <p class="alert warning">
        "Your first night in this household is {locale.date(@likely_night)}, so the form starts there, and not at {locale.date(asked)}."
      </p>
    }
    <drafts.Autosave name={@draft_name}/>
    <EntryFields entry={edit @draft}>
      <SuggestedNightField date={edit @draft.night} suggested={@likely_night}/>
    </EntryFields>
    <EntryButtons/>
  </form>
}
