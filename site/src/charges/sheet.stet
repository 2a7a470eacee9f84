// The charges as a spreadsheet, to go with a month's pay applications.
import browser
import csv
import time
import /src/charges { Line }

pub fn download(lines: [Line], month: time.YearMonth?) {
  var sheet = csv.Writer.for_people(',', [:words, :general, :words])
  sheet.write_row([
    "Subcontractor", "Request", "Kind", "From point", "To point", "Set on", "Repeats", "Amount",
    "Status", "Owed",
  ])
  for line in lines.sorted_by(it => (it.firm[..], it.number)) {
    Line { firm, number, kind, run, set_on, repeats, amount, standing, owed, .. } = line
    sheet.write_row([
      firm,
      "{number}",
      kind,
      "{run.first}",
      "{run.last}",
      "{set_on}",
      "{repeats}",
      "{amount}",
      standing.label,
      "{owed}",
    ])
  }

  name: Text = if month is some(chosen) { "restaking-{chosen}.csv" } else { "restaking.csv" }

  // Excel needs the byte-order mark to read names that aren't ASCII.
  text: Text = "\u{feff}{sheet.take_text()}"
  Files.download(File([text], name))
}
