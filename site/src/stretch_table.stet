// A night's band as a table, which says why each stretch does or doesn't count.
import fields
import extra/data_table
import ../../share/stretch { Stretch }
import ../../src/nights { RatedStretch }
import ./entry_list { SeverityBadge }
import ./words

data Row { times: Text, minutes: Int, households: Int, rated: RatedStretch }

Row is fields.Fields

pub view StretchTable(stretches: List<RatedStretch>) {
  live rows = stretches.map(rated => {
    Stretch { span, households, .. } = rated.stretch
    Row { times: words.times(span), minutes: span.length(), households, rated }
  })

  live columns = [
    data_table.column("times", "When", sortable: false),
    data_table.column("minutes", "Length", numeric: true),
    data_table.column("households", "Households", numeric: true),
    data_table.column("worst", "At its worst", sortable: false, has_data: false),
    data_table.column("counts", "In the total?", sortable: false, has_data: false),
  ]
  live table = data_table.table(@rows, row => row.times, @columns, is_paged: false)

  <data_table.Table table={@table} label="Stretches of noise">
    view cell(row, field) {
      match field {
        "times" => "{row.times}"
        "minutes" => "{words.length(row.minutes)}"
        "households" => "{row.households}"
        "worst" => if row.rated.worst is some(level) { <SeverityBadge level={level}/> }
        else => <Verdict stretch={row.rated.stretch}/>
      }
    }
  </data_table.Table>
}

view Verdict(stretch: Stretch) {
  if stretch.counts() {
    <strong>"Yes"</strong>
  } else if stretch.is_quiet {
    <span class="muted">"No, only one household"</span>
  } else {
    <span class="muted">"No, outside quiet hours"</span>
  }
}
