// How a report's nights stand today. It isn't part of the report, so it's never printed.
import fields
import extra/data_table
import ../../src/reports { ThenAndNow }
import ./words

data Row { night: Text, figures: ThenAndNow }

Row is fields.Fields

pub view Differences(changed: List<ThenAndNow>) {
  <section class="screen-only">
    <h2>"Since it was kept"</h2>
    if changed.is_empty() {
      <p>"None of its nights has a different total or prompt minutes today."</p>
    } else {
      <DifferenceTable changed={changed}/>
    }
  </section>
}

view DifferenceTable(changed: List<ThenAndNow>) {
  live rows = changed.map(figures => Row { night: words.short_night(figures.date), figures })
  live columns = [
    data_table.column("night", "Night", sortable: false),
    figure("total_then", "Total then"),
    figure("total_now", "Total now"),
    figure("prompt_then", "Prompt then"),
    figure("prompt_now", "Prompt now"),
  ]
  live table = data_table.table(@rows, row => "{row.figures.date}", @columns, is_paged: false)

  <data_table.Table table={@table} label="Nights that differ today">
    view cell(row, field) {
      match field {
        "night" => <a href="/nights/{row.figures.date}">{row.night}</a>
        "total_then" => "{words.length(row.figures.kept.total)}"
        "total_now" => "{words.length(row.figures.today.total)}"
        "prompt_then" => "{words.length(row.figures.kept.prompt)}"
        else => "{words.length(row.figures.today.prompt)}"
      }
    }
  </data_table.Table>
}

fn figure(field: Str, label: Str) -> data_table.Column {
  data_table.column(field, label, sortable: false, numeric: true, has_data: false)
}
