// The summary for a meeting, as the diaries stand today.
import calls
import router
import time { Date }
import ../../src/account
import ../../src/reports
import ../../src/summary { Summary }
import ./layout { Field, Shell }
import ./summary_sheet { SummarySheet }

view SummaryScreen(first: Date? = none, last: Date? = none) at "/summary" in Shell {
  live me = await Server.account.me()
  live report = await Server.summary.between(first, last)

  <title>"Summary"</title>
  <SummarySheet report={@report}>
    <div class="row controls screen-only">
      <PeriodForm report={@report}/>
      if @me.is_coordinator {
        <KeepForm report={@report} key="{@report.first} {@report.last}"/>
      }
    </div>
    if first is some(asked) and asked != @report.first {
      <p class="alert warning screen-only">
        "A summary covers from one night to a year, so its first night has been moved."
      </p>
    }
  </SummarySheet>
}

view PeriodForm(report: Summary) {
  fn show(first: Date, last: Date) {
    router.push("/summary?first={min(first, last)}&last={max(first, last)}")
  }

  <form
    class="row"
    on.submit={
      show(form)
      form.reset()
    }
  >
    <Field label="First night" name="first" type="date" value={report.first} required/>
    <Field label="Last night" name="last" type="date" value={report.last} required/>
    <button>"Show"</button>
  </form>
}

view KeepForm(report: Summary) {
  live decision = calls.deciding_on(report.revision)

  <form
    class="row"
    on.submit={
      number = await Server.reports.keep(report.first, report.last, @decision.seen, form)
      form.reset()
      router.push("/reports/{number}")
    }
  >
    <Field label="Report title" name="title" placeholder="July meeting" required/>
    <button>"Keep as a report"</button>
  </form>
}
