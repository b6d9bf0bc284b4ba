// The screen that corrects an entry.
import editing { Draft }
import router
import ../../src/diary
import ./entry_form { EntryButtons, EntryFields, NightField, span_of }
import ./layout { Shell }

view CorrectionScreen(id: Text) at "/diary/{id}" in Shell {
  live entry = await Server.diary.to_edit(id)
  var draft = Draft.of(@entry.details)
  live would_be_late = Server.diary.would_become_late(id, @draft.night.value(), span_of(@draft))
  live is_warned = @would_be_late == true

  <title>"Correct an entry"</title>
  <form
    class="card entry-form"
    edits={edit @draft}
    key={id}
    on.submit={
      await Server.diary.change(id, form, was_warned: @is_warned)
      router.push("/diary")
    }
  >
    <h1>"Correct an entry"</h1>
    <EntryFields entry={edit @draft}><NightField value={edit @draft.night}/></EntryFields>
    if @is_warned {
      <p class="alert warning" role="status">
        "This entry was logged at the time. Saving it with another night or more minutes will mark all of it late. It will still count in the total, but not toward the prompt minutes."
      </p>
    }
    <EntryButtons/>
  </form>
}
