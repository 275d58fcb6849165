import time
import ./cycle { Cycle }
import ./day { Day }
import ./deadlines { CentralTime }
import ./example
import ./fuel { Quantity }
import ./request { Delivery, Request }

// The morning on which a page test begins.
pub const monday_morning = central("2027-03-01 09:00")

pub fn new_day() -> Day { Day(time.Date { year: 2027, month: 1, day: 10 }) }

// A date in March 2027, or after it: the 32nd is April 1.
pub fn march(day: Int) -> time.Date {
  time.Date { year: 2027, month: 3, day: 1 }.plus_days(day - 1) else panic("that's no date")
}

// Reads a time such as "2027-03-01 14:30".
pub fn central(text: Str) -> CentralTime {
  (date, some(clock)) = text.cut(' ') else panic("it needs a date and a time")
  of_day = time.TimeOfDay.parse(clock) else panic("that's no time")
  CentralTime {
    date: time.Date.parse(date) else panic("that's no date"),
    hour: of_day.hour,
    minute: of_day.minute,
  }
}

// A balanced copy of a request, with one delivery changed.
pub fn revised(request: Request, id: Int, change: fn(edit Delivery)) -> Request {
  var revision = request
  var delivery = request.find(id) else panic("no delivery has this id")
  change(edit delivery)
  revision.put(delivery)
  revision.balance()
  revision
}

// The example with its mistakes mended, by moving Glassworks to the Annual contract.
pub fn sound_request() -> Request { revised(example.request(), 5, it => it.contract = :annual) }

// The sound request, with a new quantity for Lakeport City from Sage Basin.
pub fn lakeport_at(quantity: Quantity) -> Request {
  revised(sound_request(), 1, it => it.quantity = quantity)
}

// A day on which the sound request was filed in time, and has flowed ever since.
pub fn day_at(cycle: Cycle) -> Day {
  var day = new_day()
  if not day.file(sound_request()) { panic("the request is sound") }
  day.advance(cycle)
  day
}
