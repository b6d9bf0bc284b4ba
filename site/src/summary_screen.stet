// The summary for a meeting, as the diaries stand today.
import calls
import router
import time { Date }
import ../../src/account
import ../../src/reports
import ../../src/summary { Summary }
import ./layout { Field, Shell }
import ./summary_sheet { SummarySheet }

view SummaryScreen(first: Date? = none, last: Date? = none) at "/summary" in Shell {
  live me = await Server.account.me()
  live summary = await Server.summary.between(first, last)
  live shown = Dates { first: @summary.first, last: @summary.last }
  var typed = @shown
  var is_typing = false

  // The dates that Show asked for stay until their summary has come, so that Keep can't take the
  // old one for it.
  task fill_in_dates {
    restart on first, last, @shown

    if not @is_typing { @typed = @shown }
  }

  fn show(asked: Dates) {
    Dates { first: some(one), last: some(other) } = asked else return
    (from, until) = (min(one, other), max(one, other))
    @is_typing = false
    if first == from and last == until { @typed = @shown }
    router.push("/summary?first={from}&last={until}")
  }

  <title>"Summary"</title>
  <SummarySheet summary={@summary}>
    <div class="row controls screen-only">
      <form class="row" on.input={@is_typing = true} on.submit={show(form)}>
        <Field label="First night" name="first" type="date" value={edit @typed.first} required/>
        <Field label="Last night" name="last" type="date" value={edit @typed.last} required/>
        <button>"Show"</button>
      </form>
      if @me.is_coordinator {
        <KeepForm summary={@summary} is_as_typed={@typed == @shown}/>
      }
    </div>
    if first is some(asked) and asked != @summary.first {
      <p class="alert warning screen-only">
        "A summary covers from one night to a year, so its first night has been moved."
      </p>
    }
  </SummarySheet>
}

// What the two date fields have.
data Dates { first: Date?, last: Date? }

// This keeps its title when other dates are shown, but not the reason why the last ones weren't
// kept.
view KeepForm(summary: Summary, is_as_typed: Bool) {
  live decision = calls.deciding_on(summary.revision)
  var refusal: Text? = none

  task forget_refusal {
    restart on summary.first, summary.last, is_as_typed

    @refusal = none
  }

  <form
    class="row"
    on.submit={
      if not is_as_typed {
        @refusal = "Nothing was kept, since these dates aren't those of the summary that's shown. Press Show first."
        return
      }

      @refusal = none
      number = await Server.reports.keep(
        summary.first, summary.last, @decision.seen, form,
      ) catch e {
        @refusal = e.message
        return
      }

      form.reset()
      router.push("/reports/{number}")
    }
  >
    <Field label="Report title" name="title" placeholder="July meeting" required/>
    <button>"Keep as a report"</button>
    if @refusal is some(reason) { <p class="form-error" role="alert">{reason}</p> }
  </form>
}
