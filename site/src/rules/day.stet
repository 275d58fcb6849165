// One gas day: which cycle it has reached, and the requests that have been filed for it.
import json { Json }
import time
import ./cycle { Cycle }
import ./deadlines { CentralTime, cycle_at }
import ./filing { Filing }
import ./fuel { Quantity }
import ./metering
import ./metering_spec { filings_cover_the_meter, in_effect, metered }
import ./network { Source }
import ./request { Contract, Delivery, Request }

must not panic

// A delivery whose gas has begun to move, and how much of it has.
pub data Moved { delivery: Delivery, flowed: Quantity }

// Gas that has moved can't be taken back, sent another way or put on another contract.
pub fn Moved.is_kept_by(self, revision: Request) -> Bool {
  revised = revision.find(@delivery.id) else return false
  revised.quantity >= @flowed
    and revised.route == @delivery.route
    and revised.contract == @delivery.contract
}

pub type Day {
  pub readonly date: time.Date,
  pub readonly cycle: Cycle = :timely,
  pub readonly filings: List<Filing> = [],
}
  claim every filing in @filings { not filing.cycle.is_after(@cycle) }
  // allow(slow-guard): a day has few filings, each of at most 100 deliveries.
  claim every i, filing in @filings { filing.takes_over_from(@filings[..i]) }

  // Whatever is done to a day, gas that has moved stays moved, on its route and its contract.
  claim every method {
    every id: Int {
      @flowed(id) >= (old self).flowed(id) and (old self).is_covered(id, @on_file(id))
    }
  }

  // Only a later cycle changes what has flowed, up or down. So two revisions can't do it in stages.
  claim every method {
    every id: Int { @cycle != old @cycle or @flowed(id) == (old self).flowed(id) }
  }

pub Day is Json

pub fn Day.new(date: time.Date) -> Day { Day { date } }

// The request that the pipeline is following, which is the latest to be filed.
pub fn Day.standing(self) -> Request? { @filings.last()?.request }

// How much of a delivery will have flowed by the time that a request filed now takes effect.
pub fn Day.flowed(self, id: Int) -> Quantity {
  claim result == metered(@filings, id, @cycle)
  claim result <= (@on_file(id)?.quantity else 0)

  proof filings_cover_the_meter(@filings, id)
  metering.flowed(@filings, id, @cycle)
}

// However else two days were filed, a delivery that ran at the same quantities has flowed the same.
pub proof fn only_what_took_effect_counts(one: Day, other: Day, id: Int) {
  spec ran_alike = every hour in 0..one.cycle.hours_gone {
    in_effect(one.filings, id, hour) == in_effect(other.filings, id, hour)
  }

  claim if one.cycle == other.cycle and ran_alike { one.flowed(id) == other.flowed(id) }
}

pub fn Day.moved(self) -> List<Moved> {
  standing = @standing() else return []
  standing.deliveries
    .map(delivery => Moved { delivery, flowed: @flowed(delivery.id) })
    .filter(moved => moved.flowed > 0)
}

spec fn Day.on_file(self, id: Int) -> Delivery? { (try @standing()).find(id) }

// Whether `revised` accounts for all the gas that has moved under this id.
spec fn Day.is_covered(self, id: Int, revised: Delivery?) -> Bool {
  if @flowed(id) == 0 { return true }
  (some(was), some(asked)) = (@on_file(id), revised) else return false
  asked.quantity >= @flowed(id) and asked.route == was.route and asked.contract == was.contract
}

// The brief's rules, stated without the helpers that check them.
spec fn Day.is_sound(self, request: Request) -> Bool {
  is_balanced = every source: Source {
    request.receipts.at(source) == request.deliveries.sum(it => if it.route.source == source {
      it.quantity + it.fuel()
    } else {
      0
    })
  }

  fits = every contract: Contract {
    request.deliveries.sum(it => if it.contract == contract { it.quantity } else { 0 })
      <= contract.limit
  }

  is_balanced and fits and every id: Int { @is_covered(id, request.find(id)) }
}

pub fn Day.accepts(self, request: Request) -> Bool {
  // Every sound request is taken, even one that's right at a limit, and no other is.
  claim result == @is_sound(request)

  request.is_balanced()
    and request.is_within_contracts()
    and @moved().all(moved => moved.is_kept_by(request))
}

// Returns false, and changes nothing, if the request breaks a rule.
pub fn Day.file(edit self, request: Request) -> Bool {
  claim result == (old self).accepts(request)
  claim if result { @standing() == request } else { identical(self, old self) }
  claim @cycle == old @cycle and @date == old @date

  // It's added in this cycle, and the earlier filings stay as they were.
  claim if result {
    @filings[..@filings.size - 1] == old @filings and @filings.last()?.cycle == @cycle
  }

  // A revision never goes below what has flowed, whether by lowering a delivery or leaving it out.
  claim if result {
    every id: Int { (request.find(id)?.quantity else 0) >= (old self).flowed(id) }
  }

  // A slip can always be taken back at once.
  claim if result { @can_take_back() }

  if not @accepts(request) { return false }
  latest = filing.after(@filings, @cycle, request)
  prove latest.takes_over_from(@filings)
  @filings.push(latest)
  true
}

// The day as it would be if its latest filing had never been made.
fn Day.without_latest(self) -> Day {
  require not @filings.is_empty()

  Day { ..self, filings: @filings[..@filings.size - 1] }
}

// Whether the latest filing can go, without making any difference to the gas that has moved.
pub fn Day.can_take_back(self) -> Bool {
  spec earlier = @filings[..max(@filings.size - 1, 0)]
  claim result
    == (not @filings.is_empty() and every id: Int {
      metered(earlier, id, @cycle) == @flowed(id)
        and @is_covered(id, earlier.last()?.request.find(id))
    })

  // It always can before any gas flows.
  claim if not @filings.is_empty() and @cycle.hours_gone == 0 { result }

  not @filings.is_empty() and not @latest_has_moved_gas() and @accounts_for(@without_latest())
}

// Whether some gas wouldn't have moved as it has, on its route and its contract, but for the latest
// filing.
pub fn Day.latest_has_moved_gas(self) -> Bool {
  not @filings.is_empty() and not @without_latest().accounts_for(self)
}

// Whether all the gas that has moved on `other` has moved here too, on its route and its contract.
fn Day.accounts_for(self, other: Day) -> Bool {
  claim result == every id: Int {
    @flowed(id) >= other.flowed(id) and other.is_covered(id, @on_file(id))
  }

  standing = @standing() else return other.moved().is_empty()
  other.moved().all(it => it.is_kept_by(standing) and @flowed(it.delivery.id) >= it.flowed)
}

// Removes the latest filing. Returns false, and changes nothing, if that can't be done.
pub fn Day.take_back(edit self) -> Bool {
  claim result == (old self).can_take_back()
  claim if result {
    @filings == old @filings[..@filings.size - 1]
  } else {
    identical(self, old self)
  }

  claim @cycle == old @cycle and @date == old @date

  if not @can_take_back() { return false }
  self = @without_latest()
  true
}

// Moves on to a later cycle. The day never goes back to an earlier one.
pub fn Day.advance(edit self, to: Cycle) {
  claim @cycle == if to.is_after(old @cycle) { to } else { old @cycle }
  claim identical(@filings, old @filings) and @date == old @date

  if to.is_after(@cycle) { @cycle = to }
}

// The day as the clock leaves it, which is just as if the shipper had moved it on.
pub fn Day.as_of(self, now: CentralTime) -> Day {
  spec by_clock = cycle_at(@date, now)
  claim result.cycle == if by_clock.is_after(@cycle) { by_clock } else { @cycle }
  claim result.filings == @filings and result.date == @date
  claim every id: Int { result.flowed(id) >= @flowed(id) }

  var day = self
  day.advance(cycle_at(@date, now))
  day
}
