// The form that chooses a summary's dates. Its fields follow the summary that's shown, except from
// when someone types in them until Show has been answered.
import router
import time { Date }
import ./layout { Field }

pub data Dates { first: Date?, last: Date? }

// `asked` is what the address has, and `shown` is what the summary has. `beside` is told whether
// the fields have the dates that are shown.
pub view DatesForm(asked: Dates, shown: Dates, beside: view(Bool)) {
  var in_fields = shown
  var is_typing = false

  fn follow_summary() {
    if not @is_typing { @in_fields = shown }
  }

  // This doesn't restart when Show is pressed, but when its summary has come. Until then the fields
  // still differ from the old one, so that Keep can't take that for it.
  task follow_each_summary {
    restart on asked, shown

    follow_summary()
  }

  fn show(entered: Dates) {
    Dates { first: some(one), last: some(other) } = entered else return
    (from, until) = (min(one, other), max(one, other))
    @is_typing = false

    // If the address already has these dates, their summary is the one that's shown, and no other
    // will come.
    if asked == Dates { first: from, last: until } { follow_summary() }
    router.push("/summary?first={from}&last={until}")
  }

  <form class="row" on.input={@is_typing = true} on.submit={show(form)}>
    <Field label="First night" name="first" type="date" value={edit @in_fields.first} required/>
    <Field label="Last night" name="last" type="date" value={edit @in_fields.last} required/>
    <button>"Show"</button>
  </form>
  beside(@in_fields == shown)
}
