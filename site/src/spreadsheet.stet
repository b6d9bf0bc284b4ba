// The minutes behind a summary, for anyone who wants to check its sums.
import browser
import csv
import ../../share/night
import ../../src/summary { Summary }

pub fn download(summary: Summary, is_withdrawn: Bool) {
  var sheet = csv.Writer.for_people(',')
  sheet.write_row(["Evening of", "From", "Until", "Minutes", "Households", "Prompt minutes"])
  for one in summary.nights {
    for i, stretch in one.band {
      if not stretch.counts() { continue }
      span = stretch.span

      // Every spreadsheet reads a 24-hour time.
      sheet.write_row([
        "{one.date}",
        night.in_24_hours(span.start),
        night.in_24_hours(span.end),
        "{span.length()}",
        "{stretch.households}",
        "{one.prompt_by_stretch[i]}",
      ])
    }
  }

  ending = if is_withdrawn { "-withdrawn.csv" } else { ".csv" }
  Files.download(File([sheet.take_text()], "noise-{summary.first}-to-{summary.last}{ending}"))
}
