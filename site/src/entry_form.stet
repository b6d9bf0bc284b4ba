// What the forms that log, finish and correct an entry have in common.
import editing { Draft }
import router
import widgets/toasts
import ../../share/night { Span }
import ../../share/severity { Severity }
import ../../src/diary { Details }
import ./layout { Field }
import ./words

// Its child is the field for the night.
pub view EntryFields(edit entry: Draft<Details>, children: view()) {
  <div class="fields">
    children()
    <Field label="Began" type="time" value={edit @entry.began} required/>
    <Field label="Ended" type="time" value={edit @entry.ended} required/>
  </div>

  // Spelling the days out shows someone who typed today's date for 1 AM what that means.
  <output>
    if (@entry.night.value(), span_of(@entry)) is (some(date), some(span)) {
      "{words.day_and_clock(date, span.start)} to {words.day_and_clock(date, span.end)} · {words.length(span.length())}"
    } else {
      "The hours after midnight belong to the evening before."
    }
  </output>
  <fieldset class="severities">
    <legend>"How bad was it?"</legend>
    for level in Severity.all {
      <label>
        <input
          type="radio"
          aria-label={level.label}
          value={level.name}
          checked={edit @entry.severity}
        />
        <span><strong>{level.label}</strong><small>{level.hint}</small></span>
      </label>
    }
  </fieldset>
  <div>
    <label>
      "Note, if you like"
      <textarea
        aria-label="Note"
        rows="3"
        placeholder="What did you hear, and what did it stop you doing?"
        value={edit @entry.note}
      ></textarea>
      <small>"Only your household and the coordinator can read this."</small>
    </label>
  </div>
}

pub view NightField(...input) {<Field label="Evening of" type="date" required .../>}

pub view EntryButtons() {
  <footer>
    <button
      type="button"
      on.click={
        form.reset()
        router.push("/diary")
      }
    >
      "Cancel"
    </button>
    <button class="primary">"Save entry"</button>
  </footer>
}

pub fn span_of(entry: Draft<Details>) -> Span? {
  night.span_between(try entry.began.value(), try entry.ended.value())
}

pub fn show_saved() {
  toasts.show("It's in your diary.", kind: :success)
  router.push("/diary")
}
