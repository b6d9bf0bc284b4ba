// The night that the log form suggests. It's only shown until someone begins, so that an untouched
// form can suggest another. It's then settled, and the draft holds it as it does their typing. It
// can't be a preset, which would be worked out afresh when a half-written entry came back.
import editing { Draft }
import time { Date }
import ./entry_form { NightField }

pub view SuggestedNightField(edit date: Draft<Date>, suggested: Date) {
  fn enter(text: Str) {
    // A field that's cleared mustn't look untouched, or the suggestion would fill it again.
    if text.is_empty() {
      editing.enter_invalid(edit @date, text)
    } else {
      editing.enter(edit @date, text)
    }
  }

  <NightField
    value={if is_untouched(@date) { Text("{suggested}") } else { @date.text() }}
    on.input={enter(value)}
    form-part={edit @date}
  />
}

// The form calls this whenever any of its fields is touched, and before it's sent.
pub fn settle(edit date: Draft<Date>, suggested: Date) {
  if is_untouched(date) { date.set(suggested) }
}

fn is_untouched(date: Draft<Date>) -> Bool { date == Draft<Date>.blank() }
