// Works out how much of a delivery has flowed. "By a cycle" means by the hour at which a request
// from that cycle takes effect.
import ./cycle { Cycle, hours_in_day }
import ./filing { Filing }
import ./fuel { Quantity }
import ./metering_spec { in_effect, metered }

must not panic

// How much of a delivery has flowed by `cycle`, under these filings.
internal fn flowed(filings: [Filing], id: Int, cycle: Cycle) -> Quantity {
  claim result == metered(filings, id, cycle)

  if not cycle.is_after(:evening) { return 0 }
  var run = Run { quantity: quantity_from(filings, id, :evening), before: 0, since: :evening }
  if cycle.is_after(:intraday_1) {
    run.follow(quantity_from(filings, id, :intraday_1), :intraday_1)
  }

  // The rounding is nonlinear, so the prover takes it a cycle at a time.
  prove run.before == metered(filings, id, run.since)
  prove if cycle.is_after(:intraday_1) {
    run.reading_at(:intraday_2) == metered(filings, id, :intraday_2)
  }

  if cycle.is_after(:intraday_2) {
    run.follow(quantity_from(filings, id, :intraday_2), :intraday_2)
  }

  run.reading_at(cycle)
}

fn quantity_from(filings: [Filing], id: Int, start: Cycle) -> Quantity {
  claim result == in_effect(filings, id, start.hours_gone)

  filings.last_where(filing => filing.cycle.hours_gone <= start.hours_gone)?.quantity(id) else 0
}

// A delivery has run at `quantity` from the cycle `since`, when `before` had flowed.
internal data Run { quantity: Quantity, before: Quantity, since: Cycle }

// What the meter reads by `cycle`. The rest of the quantity is spread evenly over the rest of the
// day, and a unit that has partly moved counts as gone.
internal fn Run.reading_at(self, cycle: Cycle) -> Quantity {
  require not @since.is_after(cycle)
  spec hours_left = hours_in_day - @since.hours_gone
  spec moved = (@quantity - @before) * (cycle.hours_gone - @since.hours_gone)
  claim moved <= (result - @before) * hours_left < moved + hours_left
  claim if @before <= @quantity { @before <= result <= @quantity }

  hours_run = cycle.hours_gone - @since.hours_gone
  @before + ((@quantity - @before) * hours_run).ceil_div(hours_in_day - @since.hours_gone)
}

expect Run { quantity: 24_000, before: 0, since: :timely }.reading_at(:evening) == 0
expect Run { quantity: 24_000, before: 0, since: :timely }.reading_at(:intraday_1) == 5_000
expect Run { quantity: 24_000, before: 0, since: :evening }.reading_at(:intraday_3) == 13_000
expect Run { quantity: 1, before: 0, since: :timely }.reading_at(:intraday_1) == 1

// After 2 pm, the other 38,000 run over 19 hours, and four of those have passed by 6 pm.
expect Run { quantity: 43_000, before: 5_000, since: :intraday_1 }.reading_at(:intraday_2) == 13_000

// Only a different quantity starts a new run, since that rounds up what has flowed.
fn Run.follow(edit self, quantity: Quantity, since: Cycle) {
  require not @since.is_after(since)

  if quantity != @quantity { self = Run { quantity, before: @reading_at(since), since } }
}
