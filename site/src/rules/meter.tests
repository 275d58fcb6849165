// Runs a day beside a model that has a meter on every delivery, and moves the gas an hour at a
// time.
import random
import ./cycle { Cycle }
import ./helpers { central, new_day }
import ./network { Route }
import ./request { Contract, Delivery, Request }

// A meter counts in parts of a unit, so small that any rate that a cycle can set is exact.
const parts = 24 * 19 * 15 * 11

const slots = 4

// `delivery` is none while it isn't on file, and `quantity` is what the last hour's gas ran at.
// `reading` and `hourly` are in parts.
data Meter { delivery: Delivery? = none, quantity: Int = 0, reading: Int = 0, hourly: Int = 0 }

fn Meter.flowed(self) -> Int { @reading.ceil_div(parts) }

fn Meter.allows(self, revised: Delivery?) -> Bool {
  if @reading == 0 { return true }
  (some(was), some(now)) = (@delivery, revised) else return false
  now.quantity * parts >= @reading and (now.route, now.contract) == (was.route, was.contract)
}

// Moves one hour's gas. The meter knows nothing of filings, and only sees if its quantity is new.
fn Meter.run(edit self, hour: Int) {
  asked = @delivery?.quantity else 0
  if asked != @quantity {
    @quantity = asked
    @reading = @flowed() * parts
    @hourly = (asked * parts - @reading) / (24 - hour)
  }

  @reading += @hourly
}

// Each cycle, the hours that have gone by then, and when the clock brings January 10 into it.
const hours: List<(Cycle, Int, Text)> = [
  (:timely, 0, "2027-01-09 09:00"),
  (:evening, 0, "2027-01-09 13:00"),
  (:intraday_1, 5, "2027-01-09 18:00"),
  (:intraday_2, 9, "2027-01-10 10:00"),
  (:intraday_3, 13, "2027-01-10 14:30"),
]

// One change to one delivery. No quantity is over 2,400, so no contract is ever overloaded.
fn revision(standing: Request, id: Int, flowed: Int, edit dice: random.Rng) -> Request {
  var request = standing
  var delivery = standing.find(id) else Delivery {
    id,
    route: Route { source: :sage_basin, outlet: :lakeport },
    contract: :annual,
    priority: 3,
    quantity: 1_000,
  }

  // A delivery that's taken out and put back goes to the end, so the order changes too.
  if dice.below(2) == 0 { request.remove(id) }
  match dice.below(6) {
    0 | 1 => delivery.quantity = dice.below(2_401)
    2 => delivery.quantity = (flowed + dice.below(3) - 1).clamp(0, 2_400)
    3 => delivery.route.outlet = if dice.below(2) == 0 { :lakeport } else { :glassworks }
    4 => delivery.contract = Contract.all[dice.below(3)]
    else => {
      request.remove(id)
      request.balance()
      return request
    }
  }

  request.put(delivery)
  request.balance()
  request
}

test "every delivery matches its meter, as deliveries are added, revised, removed and put back" (
  seed: u32,
) {
  var dice = random.new(seed), day = new_day(), meters = List.filled(slots, Meter {}), hour = 0
  for (cycle, starts_at, by_clock) in hours {
    if dice.below(5) == 0 { continue }
    if dice.below(2) == 0 { day.advance(cycle) } else { day = day.as_of(central(by_clock)) }
    while hour < starts_at {
      for edit meter in meters { meter.run(hour) }
      hour += 1
    }

    for _ in 0..dice.below(6) {
      id = dice.below(slots)
      request = revision(day.standing() else Request(), id, meters[id].flowed(), edit dice)
      is_allowed = meters[id].allows(request.find(id))
      expect day.file(request) == is_allowed
      if is_allowed {
        for other in 0..slots { meters[other].delivery = request.find(other) }
      }
    }

    for id, meter in meters { expect day.flowed(id) == meter.flowed() }
  }
}

// Runs the pipe up to `hour`, on nothing but these requests and the hours at which they took
// effect.
fn meters_after(filed: [(Int, Request)], hour: Int) -> List<Meter> {
  var meters = List.filled(slots, Meter {})
  for now in 0..=hour {
    for (takes_effect, request) in filed {
      if takes_effect != now { continue }
      for id in 0..slots { meters[id].delivery = request.find(id) }
    }

    if now == hour { break }
    for edit meter in meters { meter.run(now) }
  }

  meters
}

test "a filing is taken back just if no meter would read otherwise, and is then as if never made" (
  seed: u32,
) {
  var dice = random.new(seed), day = new_day(), filed = List<(Int, Request)>()
  for (cycle, hour, _) in hours {
    day.advance(cycle)
    for _ in 0..dice.below(6) {
      if dice.below(2) == 0 {
        id = dice.below(slots)
        request = revision(day.standing() else Request(), id, day.flowed(id), edit dice)
        if day.file(request) { filed.push((hour, request)) }
      } else if filed.is_empty() {
        expect not day.take_back()
      } else {
        without = meters_after(filed[..filed.size - 1], hour)
        is_allowed = every id, meter in meters_after(filed, hour) {
          without[id].flowed() == meter.flowed() and meter.allows(without[id].delivery)
        }

        expect day.take_back() == is_allowed
        if is_allowed { _ = filed.pop() }
      }

      expect day.filings.map(filing => (filing.cycle.hours_gone, filing.request)) == filed
      for id, meter in meters_after(filed, hour) { expect day.flowed(id) == meter.flowed() }
    }
  }
}
