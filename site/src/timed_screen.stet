// The screen that finishes an entry from a timer.
import editing { Draft }
import ../../src/diary { Details }
import ../../src/timer { Timing }
import ./entry_form { EntryButtons, EntryFields, NightField, show_saved }
import ./layout { Shell }

view TimedScreen() at "/log/timed" in Shell {
  live current = await Server.timer.current()

  // The form stays with the timer that it was opened for, whatever another device does.
  var opened = @current

  <title>"Finish the entry"</title>
  match @opened {
    some(timing) => <TimedForm timing={timing}/>
    none => <p class="empty">"That disturbance has already been logged or discarded."</p>
  }
}

view TimedForm(timing: Timing) {
  var draft = Draft<Details>.blank().preset((edit new) => fill_in(edit new, timing))

  // A new time zone can change the night, and what was typed then mustn't be put back under it.
  <form
    class="card entry-form"
    edits={edit @draft}
    key="{timing.started.ms()} {timing.night}"
    on.submit={
      await Server.timer.finish(timing.started, form)
      form.reset()
      show_saved()
    }
  >
    <h1>"Finish the entry"</h1>
    <EntryFields entry={edit @draft}><NightField value={edit @draft.night}/></EntryFields>
    <EntryButtons/>
  </form>
}

fn fill_in(edit entry: Draft<Details>, timing: Timing) {
  entry.night.set(timing.night)
  entry.began.set(timing.began)
  if timing.ended is some(ended) { entry.ended.set(ended) }
}
