// The share of the gas that the pipeline keeps to run its compressors. Gas is counted in whole
// dekatherms (Dth).
import ./network { Route, Station }

must not panic

// This is far more than any contract allows, so it only stops a slip of the keyboard.
pub const max_quantity = 999_999

pub type Quantity = Int where 0 <= it <= max_quantity

// A rate is in hundredths of a percent, so this one would be all of the gas.
const whole = 10_000

pub type Rate = Int where 0 <= it <= 1_000

// A route pays for each station that it passes.
pub fn rate(route: Route) -> Rate {
  Station.all.sum(station => if route.passes(station) { station.fuel_rate } else { 0 })
}

// The fuel that has to go in on top of `delivered`. The rate is a share of what goes in, and not of
// what comes out.
pub fn needed(delivered: Quantity, rate: Rate) -> Size {
  // The fuel is the rate's share of the whole receipt, to the nearest unit.
  claim (result * whole - (delivered + result) * rate).abs() <= whole / 2
  claim if delivered == 0 { result == 0 }

  passed_on = whole - rate
  (delivered * rate + passed_on / 2) / passed_on
}

// Asking for less gas never costs more fuel.
pub proof fn less_gas_needs_no_more(less: Quantity, more: Quantity, rate: Rate) {
  claim if less <= more { needed(less, rate) <= needed(more, rate) }
}
