// The minutes behind a summary, for anyone who wants to check its sums.
import browser
import csv
import ../../share/night { Minute }
import ../../src/summary { Summary }

pub fn download(summary: Summary, is_withdrawn: Bool) {
  var sheet = csv.Writer.for_people(',')
  sheet.write_row(["Evening of", "From", "Until", "Minutes", "Households", "Prompt minutes"])
  for one in summary.nights {
    for i, stretch in one.band {
      if not stretch.counts() { continue }
      span = stretch.span
      sheet.write_row([
        "{one.date}",
        clock(span.start),
        clock(span.end),
        "{span.length()}",
        "{stretch.households}",
        "{one.prompt_by_stretch[i]}",
      ])
    }
  }

  ending = if is_withdrawn { "-withdrawn.csv" } else { ".csv" }
  Files.download(File([sheet.take_text()], "noise-{summary.first}-to-{summary.last}{ending}"))
}

// Every spreadsheet reads a 24-hour time, whatever its language.
fn clock(minute: Minute) -> Text {
  shown = night.clock_at(minute)
  "{shown.hour.zero_pad(2)}:{shown.minute.zero_pad(2)}"
}
