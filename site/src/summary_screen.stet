// The summary for a meeting, as the diaries stand today.
import calls
import router
import time { Date }
import ../../src/account
import ../../src/reports
import ../../src/summary { Summary }
import ./dates_form { Dates, DatesForm }
import ./layout { Field, Shell }
import ./summary_sheet { SummarySheet }

view SummaryScreen(first: Date? = none, last: Date? = none) at "/summary" in Shell {
  live me = await Server.account.me()
  live summary = await Server.summary.between(first, last)

  <title>"Summary"</title>
  <SummarySheet summary={@summary}>
    <div class="row controls screen-only">
      <DatesForm
        asked={Dates { first, last }}
        shown={Dates { first: @summary.first, last: @summary.last }}
      >
        view beside(is_as_typed) {
          if @me.is_coordinator { <KeepForm summary={@summary} is_as_typed={is_as_typed}/> }
        }
      </DatesForm>
    </div>
    if first is some(asked) and asked != @summary.first {
      <p class="alert warning screen-only">
        "A summary covers from one night to a year, so its first night has been moved."
      </p>
    }
  </SummarySheet>
}

// This keeps its title when other dates are shown, but not the reason why the last ones weren't
// kept.
view KeepForm(summary: Summary, is_as_typed: Bool) {
  live decision = calls.deciding_on(summary.revision)
  var refusal: Text? = none

  task forget_refusal {
    restart on summary.first, summary.last, is_as_typed

    @refusal = none
  }

  <form
    class="row"
    on.submit={
      if not is_as_typed {
        @refusal = "Nothing was kept, since these dates aren't those of the summary that's shown. Press Show first."
        return
      }

      @refusal = none
      number = await Server.reports.keep(
        summary.first, summary.last, @decision.seen, form,
      ) catch e {
        @refusal = e.message
        return
      }

      form.reset()
      router.push("/reports/{number}")
    }
  >
    <Field label="Report title" name="title" placeholder="July meeting" required/>
    <button>"Keep as a report"</button>
    if @refusal is some(reason) { <p class="form-error" role="alert">{reason}</p> }
  </form>
}
