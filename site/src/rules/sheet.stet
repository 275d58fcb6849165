// A filed request as a spreadsheet.
import csv
import time
import ./day { Filing }

const headings: List<Text> = [
  "Gas day", "Cycle", "From", "To", "Contract", "Priority", "Put in", "Fuel", "Delivered",
]

// There's a row for each delivery, and none for totals, so that a column can be added up as it is.
pub fn text(date: time.Date, filing: Filing) -> Text {
  var sheet = csv.Writer.for_people(',')
  sheet.write_row(headings)
  for delivery in filing.request.deliveries {
    sheet.write_row([
      "{date}",
      filing.cycle.label,
      delivery.route.source.label,
      delivery.route.outlet.label,
      delivery.contract.label,
      "{delivery.priority}",
      "{delivery.receipt()}",
      "{delivery.fuel()}",
      "{delivery.quantity}",
    ])
  }

  sheet.take_text()
}
