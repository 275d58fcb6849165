// The gas day runs for 24 hours from 9 am, and a request can be filed in any of five cycles. The
// first two close the day before. The other three revise a day whose gas is already moving.
import ./fuel { Quantity }

must not panic

pub const hours_in_day = 24

// `hours_gone` is how much of the day has passed when a request from that cycle takes effect.
pub table Cycle | label: Str   | due: Str              | takes_effect: Str | hours_gone: Int {
  timely        | "Timely"     | "1 pm the day before" | "9 am"            | 0
  evening       | "Evening"    | "6 pm the day before" | "9 am"            | 0
  intraday_1    | "Intraday 1" | "10 am"               | "2 pm"            | 5
  intraday_2    | "Intraday 2" | "2:30 pm"             | "6 pm"            | 9
  intraday_3    | "Intraday 3" | "7 pm"                | "10 pm"           | 13
}

pub fn Cycle.is_after(self, other: Cycle) -> Bool { Int(self) > Int(other) }

// How much of a delivery has flowed by the cycle `now`, if `quantity` took effect in the cycle
// `filed`, when `before` had flowed. The rest of it is spread evenly over the rest of the day. A
// unit that has partly moved counts as gone.
pub fn flowed(quantity: Quantity, before: Quantity, filed: Cycle, now: Cycle) -> Quantity {
  require not filed.is_after(now)
  spec hours_left = hours_in_day - filed.hours_gone
  spec moved = (quantity - before) * (now.hours_gone - filed.hours_gone)
  claim moved <= (result - before) * hours_left < moved + hours_left
  claim if before <= quantity { before <= result <= quantity }

  hours_run = now.hours_gone - filed.hours_gone
  before + ((quantity - before) * hours_run).ceil_div(hours_in_day - filed.hours_gone)
}

expect flowed(24_000, 0, :timely, :evening) == 0
expect flowed(24_000, 0, :timely, :intraday_1) == 5_000
expect flowed(24_000, 0, :evening, :intraday_3) == 13_000
expect flowed(1, 0, :timely, :intraday_1) == 1

// After 2 pm, the other 38,000 run over 19 hours, and four of those have passed by 6 pm.
expect flowed(43_000, 5_000, :intraday_1, :intraday_2) == 13_000
