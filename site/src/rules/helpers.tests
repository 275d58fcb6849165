import time
import ./cycle { Cycle }
import ./day { Day }
import ./example
import ./request { Delivery, Request }

pub fn new_day() -> Day { Day(time.Date { year: 2027, month: 1, day: 10 }) }

// A balanced copy of a request, with one delivery changed.
pub fn revised(request: Request, id: Int, change: fn(edit Delivery)) -> Request {
  var revision = request
  var delivery = request.find(id) else panic("no delivery has this id")
  change(edit delivery)
  revision.put(delivery)
  revision.balance()
  revision
}

// The example with its mistakes mended, by moving Glassworks to the Annual contract.
pub fn sound_request() -> Request { revised(example.request(), 5, it => it.contract = :annual) }

// A day on which the sound request was filed in time, and has flowed ever since.
pub fn day_at(cycle: Cycle) -> Day {
  var day = new_day()
  if not day.file(sound_request()) { panic("the request is sound") }
  day.advance(cycle)
  day
}
