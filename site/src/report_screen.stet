// One kept report.
import locale
import widgets/dialog
import ../../src/account
import ../../src/reports
import ./differences { Differences }
import ./layout { Shell }
import ./summary_sheet { SummarySheet }

view ReportScreen(number: Int) at "/reports/{number}" in Shell {
  live me = await Server.account.me()
  live report = await Server.reports.one(number)
  live changed = await Server.reports.differences(number)

  action withdraw() {
    skip if running

    detail = "This can't be undone. Everyone can still read it, marked as withdrawn."
    if await dialog.confirm(
      "Withdraw report {number}?",
      detail: detail,
      accept: "Withdraw report",
      is_destructive: true,
    ) {
      await Server.reports.withdraw(number)
    }
  }

  <title>"Report {number}: {@report.title}"</title>
  <SummarySheet summary={@report.summary} is_withdrawn={@report.is_withdrawn}>
    <div class="row label">
      <hgroup>
        <h2>"Report {number}: {@report.title}"</h2>
        <p>"Kept on {locale.date(@report.kept_on)}"</p>
      </hgroup>
      if @me.is_coordinator and not @report.is_withdrawn {
        <button class="ghost end screen-only" on.click={withdraw()}>"Withdraw"</button>
      }
    </div>
    if @report.is_withdrawn {
      <p class="alert danger withdrawn">
        <span><strong>"Withdrawn."</strong>" A coordinator has withdrawn this report."</span>
      </p>
    }
  </SummarySheet>
  <Differences changed={@changed}/>
}
