// An agreement's quiet hours, and the forms that add and correct one.
import calls
import editing { Draft }
import locale
import time
import widgets/dialog
import ../../share/night
import ../../src/quiet_hours { Agreement, Hours }
import ./layout { Field }
import ./words

pub view AgreementCard(agreement: Agreement, last_night: time.Date?, may_change: Bool) {
  live decision = calls.deciding_on(agreement)
  live from = locale.date(agreement.first_night)
  var is_editing = false

  action remove() {
    skip if running

    detail = "The totals for their nights will be worked out again."
    if await dialog.confirm(
      "Remove these quiet hours?",
      detail: detail,
      accept: "Remove them",
      is_destructive: true,
    ) {
      await Server.quiet_hours.remove(@decision.seen)
    }
  }

  if @is_editing {
    <AgreementEditor agreement={agreement} on.close={@is_editing = false}/>
  } else {
    <article class="card stack">
      <div class="row">
        <h2>
          if last_night is some(last) { "{@from} to {locale.date(last)}" } else { "From {@from}" }
        </h2>
        if may_change {
          <button
            class="ghost small end"
            aria-label="Edit the hours from {@from}"
            on.click={@is_editing = true}
          >
            "Edit"
          </button>
          <button
            class="ghost small"
            aria-label="Remove the hours from {@from}"
            on.click={remove()}
          >
            "Remove"
          </button>
        }
      </div>
      <dl class="week">
        for i, hours in agreement.nights key i {
          <div>
            <dt>{weekday_name(i)}</dt>
            <dd>
              if hours is some(it) {
                "{locale.time(it.from)} – {locale.time(it.until)}"
              } else {
                "None"
              }
            </dd>
          </div>
        }
      </dl>
    </article>
  }
}

fn weekday_name(days_after_monday: Size) -> Text { locale.weekday_name(days_after_monday % 7 + 1) }

// Suggests 11 PM to 7 AM, starting today.
fn suggestion() -> Agreement {
  hours = Hours {
    from: night.clock_at(night.midnight - 60),
    until: night.clock_at(night.midnight + 7 * 60),
  }

  now = Clock.now()
  Agreement {
    first_night: locale.local_date(now) else time.date(now),
    nights: List.filled(7, some(hours)),
  }
}

pub view NewAgreementForm(on.close) {
  var suggested = suggestion()
  var draft = Draft<Agreement>.blank().preset((edit new) => new.set(@suggested))

  <form
    class="card"
    edits={edit @draft}
    key={1}
    on.submit={
      await Server.quiet_hours.add(form)
      on.close()
    }
  >
    <AgreementFields agreement={edit @draft} on.cancel={on.close()}/>
  </form>
}

view AgreementEditor(agreement: Agreement, on.close) {
  var draft = Draft.of(agreement)

  <form
    class="card"
    edits={edit @draft}
    key={agreement.first_night}
    on.submit={
      await Server.quiet_hours.change(agreement.first_night, form)
      on.close()
    }
  >
    <AgreementFields
      agreement={edit @draft}
      saved_start={agreement.first_night}
      on.cancel={on.close()}
    />
  </form>
}

view AgreementFields(edit agreement: Draft<Agreement>, saved_start: time.Date? = none, on.cancel) {
  fn copy_monday() {
    monday = @agreement.nights.first()?.value() else return
    for edit hours in @agreement.nights { hours.set(monday) }
  }

  <div class="row">
    <Field label="First night" type="date" value={edit @agreement.first_night} required/>
  </div>
  if (saved_start, @agreement.first_night.value()) is (some(saved), some(typed)) and saved < typed {
    <p class="alert warning" role="status">
      "The nights from {words.period(saved, night.shift(typed, -1))} will lose these hours, which can change their totals. If the venue has agreed to new hours, cancel this and add them instead."
    </p>
  } else {
    <p class="muted">"This can be in the past. Totals for the nights before it won't change."</p>
  }
  for i, hours in @agreement.nights key i {
    day = weekday_name(i)
    <div class="hours-row">
      <label><input type="checkbox" checked={edit @agreement.nights[i]}/>"{day} night"</label>
      if hours.is_on() {
        <div>
          <input type="time" aria-label="{day} from" value={edit @agreement.nights[i].from}/>
        </div>
        <span>"to"</span>
        <div>
          <input type="time" aria-label="{day} until" value={edit @agreement.nights[i].until}/>
        </div>
      } else {
        <span class="muted">"No quiet hours"</span>
      }
    </div>
  }
  <div>
    <button type="button" class="link" on.click={copy_monday()}>
      "Use Monday's hours every night"
    </button>
  </div>
  <footer>
    <button type="button" on.click={on.cancel()}>"Cancel"</button>
    <button class="primary">"Save quiet hours"</button>
  </footer>
}
