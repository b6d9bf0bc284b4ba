// The screens that log a disturbance and correct one.
import drafts
import editing { Draft }
import locale
import router
import time { Date }
import widgets/toasts
import ../../share/night { Span }
import ../../share/severity { Severity }
import ../../src/diary { Details }
import ../../src/timer { Timing }
import ./layout { Field, Shell }
import ./words

view LogScreen(date: Date? = none) at "/log" in Shell {
  live likely_night = await Server.diary.likely_night(date)
  live draft_name = if date is some(asked) { Text("entry for {asked}") } else { "entry" }

  // The suggestion isn't a preset, which would be worked out afresh when a half-written entry came
  // back. It's only shown until they begin, and is then kept in the draft as their typing is.
  var draft = Draft<Details>.blank()

  fn settle_night() {
    if is_untouched(@draft.night) { @draft.night.set(@likely_night) }
  }

  <title>"Log a disturbance"</title>
  <form
    class="card entry-form"
    edits={edit @draft}
    key={@draft_name}
    on.input={settle_night()}
    on.submit={
      settle_night()
      _ = await Server.diary.add(form)
      form.reset()
      show_saved()
    }
  >
    <h1>"Log a disturbance"</h1>
    if date is some(asked) and asked != @likely_night {
      <p class="alert warning">
        "Your first night in this household is {locale.date(@likely_night)}, so the form starts there, and not at {locale.date(asked)}."
      </p>
    }
    <drafts.Autosave name={@draft_name}/>
    <EntryFields entry={edit @draft} suggested_night={@likely_night}/>
  </form>
}

fn is_untouched(date: Draft<Date>) -> Bool { date == Draft<Date>.blank() }

// Shows the suggestion until the draft has a night of its own.
view SuggestedNightField(edit date: Draft<Date>, suggested: Date) {
  fn enter(text: Str) {
    // A field that's cleared mustn't look untouched, or the suggestion would fill it again.
    if text.is_empty() {
      editing.enter_invalid(edit @date, text)
    } else {
      editing.enter(edit @date, text)
    }
  }

  <Field
    label="Evening of"
    type="date"
    value={if is_untouched(@date) { Text("{suggested}") } else { @date.text() }}
    on.input={enter(value)}
    form-part={edit @date}
    required
  />
}

view TimedScreen() at "/log/timed" in Shell {
  live current = await Server.timer.current()

  // The form stays with the timer that it was opened for, whatever another device does.
  var opened = @current

  <title>"Finish the entry"</title>
  match @opened {
    some(timing) => <TimedForm timing={timing}/>
    none => <p class="empty">"That disturbance has already been logged or discarded."</p>
  }
}

view TimedForm(timing: Timing) {
  var draft = Draft<Details>.blank().preset((edit new) => fill_in(edit new, timing))

  // A new time zone can change the night, and what was typed then mustn't be put back under it.
  <form
    class="card entry-form"
    edits={edit @draft}
    key="{timing.started.ms()} {timing.night}"
    on.submit={
      await Server.timer.finish(timing.started, form)
      form.reset()
      show_saved()
    }
  >
    <h1>"Finish the entry"</h1>
    <EntryFields entry={edit @draft}/>
  </form>
}

fn fill_in(edit entry: Draft<Details>, timing: Timing) {
  entry.night.set(timing.night)
  entry.began.set(timing.began)
  if timing.ended is some(ended) { entry.ended.set(ended) }
}

fn show_saved() {
  toasts.show("It's in your diary.", kind: :success)
  router.push("/diary")
}

view EditScreen(id: Text) at "/diary/{id}" in Shell {
  live entry = await Server.diary.to_edit(id)
  var draft = Draft.of(@entry.details)
  live would_be_late = Server.diary.would_become_late(id, @draft.night.value(), span_of(@draft))
  live is_warned = @would_be_late == true

  <title>"Correct an entry"</title>
  <form
    class="card entry-form"
    edits={edit @draft}
    key={id}
    on.submit={
      await Server.diary.change(id, form, was_warned: @is_warned)
      router.push("/diary")
    }
  >
    <h1>"Correct an entry"</h1>
    <EntryFields entry={edit @draft} warns_of_lateness={@is_warned}/>
  </form>
}

fn span_of(entry: Draft<Details>) -> Span? {
  night.span_between(try entry.began.value(), try entry.ended.value())
}

view EntryFields(
  edit entry: Draft<Details>,
  suggested_night: Date? = none,
  warns_of_lateness: Bool = false,
) {
  <div class="fields">
    if suggested_night is some(suggested) {
      <SuggestedNightField date={edit @entry.night} suggested={suggested}/>
    } else {
      <Field label="Evening of" type="date" value={edit @entry.night} required/>
    }
    <Field label="Began" type="time" value={edit @entry.began} required/>
    <Field label="Ended" type="time" value={edit @entry.ended} required/>
  </div>

  // Spelling the days out shows someone who typed today's date for 1 AM what that means.
  <output>
    if (@entry.night.value(), span_of(@entry)) is (some(date), some(span)) {
      "{words.day_and_clock(date, span.start)} to {words.day_and_clock(date, span.end)} · {words.length(span.length())}"
    } else {
      "The hours after midnight belong to the evening before."
    }
  </output>
  <fieldset class="severities">
    <legend>"How bad was it?"</legend>
    for level in Severity.all {
      <label>
        <input
          type="radio"
          aria-label={level.label}
          value={level.name}
          checked={edit @entry.severity}
        />
        <span><strong>{level.label}</strong><small>{level.hint}</small></span>
      </label>
    }
  </fieldset>
  <div>
    <label>
      "Note, if you like"
      <textarea
        aria-label="Note"
        rows="3"
        placeholder="What did you hear, and what did it stop you doing?"
        value={edit @entry.note}
      ></textarea>
      <small>"Only your household and the coordinator can read this."</small>
    </label>
  </div>
  if warns_of_lateness {
    <p class="alert warning" role="status">
      "This entry was logged at the time. Saving it with another night or more minutes will mark all of it late. It will still count in the total, but not toward the prompt minutes."
    </p>
  }
  <footer>
    <button
      type="button"
      on.click={
        form.reset()
        router.push("/diary")
      }
    >
      "Cancel"
    </button>
    <button class="primary">"Save entry"</button>
  </footer>
}
