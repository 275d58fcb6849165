// The gas day runs for 24 hours from 9 am, and a request can be filed in any of five cycles. The
// first two close the day before. The other three revise a day whose gas is already moving.
// deadlines.stet says when each is due.

must not panic

pub const hours_in_day = 24

// `hours_gone` is how much of the day has passed when a request from that cycle takes effect.
pub table Cycle | label: Str   | takes_effect: Str | hours_gone: Int {
  timely        | "Timely"     | "9 am"            | 0
  evening       | "Evening"    | "9 am"            | 0
  intraday_1    | "Intraday 1" | "2 pm"            | 5
  intraday_2    | "Intraday 2" | "6 pm"            | 9
  intraday_3    | "Intraday 3" | "10 pm"           | 13
}

pub fn Cycle.is_after(self, other: Cycle) -> Bool { Int(self) > Int(other) }
