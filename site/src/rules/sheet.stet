// Filed requests as a spreadsheet.
import csv
import time
import ./days { Days }
import ./filing { Filing }

const headings: List<Text> = [
  "Gas day", "Cycle", "From", "To", "Contract", "Priority", "Put in", "Fuel", "Delivered",
]

pub fn text(date: time.Date, filing: Filing) -> Text {
  var sheet = headed()
  write_rows(edit sheet, date, filing)
  sheet.take_text()
}

// Each day's latest filing, in date order.
pub fn text_of_all(days: Days) -> Text {
  var sheet = headed()
  for saved in days.kept {
    if saved.day.filings.last() is some(filing) { write_rows(edit sheet, saved.day.date, filing) }
  }

  sheet.take_text()
}

fn headed() -> csv.Writer {
  var sheet = csv.Writer.for_people(',')
  sheet.write_row(headings)
  sheet
}

// There's a row for each delivery, and none for totals, so that a column can be added up as it is.
fn write_rows(edit sheet: csv.Writer, date: time.Date, filing: Filing) {
  for delivery in filing.request.deliveries {
    sheet.write_row([
      "{date}",
      filing.cycle.label,
      delivery.route.source.label,
      delivery.route.outlet.label,
      delivery.contract.label,
      "{delivery.priority}",
      "{delivery.receipt()}",
      "{delivery.fuel()}",
      "{delivery.quantity}",
    ])
  }
}
