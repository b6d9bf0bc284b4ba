// The reports that have been kept, newest first.
import fields
import locale
import extra/data_table
import ../../src/reports { Listed }
import ./layout { Shell }
import ./words

data Row { number: Int, title: Text, report: Listed }

Row is fields.Fields

view ReportsScreen() at "/reports" in Shell {
  live kept = await Server.reports.list()

  <title>"Reports"</title>
  <header>
    <hgroup>
      <h1>"Reports"</h1>
      <p>"A coordinator can keep a summary as a report. Its figures then never change."</p>
    </hgroup>
  </header>
  if @kept.is_empty() {
    <p class="empty">"No reports have been kept yet."</p>
  } else {
    <ReportTable kept={@kept}/>
  }
}

view ReportTable(kept: List<Listed>) {
  live rows = kept.map(report => Row { number: report.number, title: report.title, report })
  live columns = [
    data_table.column("number", "No.", sortable: false, width: 56),
    data_table.column("title", "Title", sortable: false),
    data_table.column("nights", "Nights", sortable: false, width: 250, has_data: false),
    data_table.column("kept_on", "Kept on", sortable: false, width: 130, has_data: false),
    data_table.column(
      "total",
      "Total",
      sortable: false,
      width: 130,
      numeric: true,
      has_data: false,
    ),
    data_table.column(
      "prompt",
      "Prompt",
      sortable: false,
      width: 130,
      numeric: true,
      has_data: false,
    ),
  ]
  live table = data_table.table(@rows, row => "{row.number}", @columns, is_paged: false)

  <data_table.Table table={@table} label="Reports">
    view cell(row, field) {
      match field {
        "number" => "{row.number}"
        "title" => <span class="row">
          if row.report.is_withdrawn { <span class="badge danger">"Withdrawn"</span> }
          <a class="row-link" href="/reports/{row.number}">{row.title}</a>
        </span>
        "nights" => "{words.period(row.report.first, row.report.last)}"
        "kept_on" => "{locale.date(row.report.kept_on)}"
        "total" => "{words.length(row.report.total)}"
        else => "{words.length(row.report.prompt)}"
      }
    }
  </data_table.Table>
}
