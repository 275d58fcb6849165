// Earlier releases rounded up what had flowed at every filing, and saved those counts with it. They
// can't read a day without them, so they're still saved and checked. Nothing that the page shows
// comes from here: what has flowed is worked out in metering.stet, and can be a unit or two less.
import ./cycle { Cycle }
import ./filing { Filing }
import ./fuel { Quantity }
import ./metering { Run }
import ./request { Delivery }

must not panic

// What's saved for a delivery that's filed in `cycle`. It's never more than its quantity.
internal fn count(previous: read Filing?, delivery: Delivery, cycle: Cycle) -> Quantity {
  require previous is not some(filing) or not filing.cycle.is_after(cycle)

  replaced = previous else return 0
  position = replaced.request.deliveries.find_where(it => it.id == delivery.id) else return 0
  asked = replaced.request.deliveries[position].quantity
  run = Run { quantity: asked, before: replaced.old_counts[position], since: replaced.cycle }
  min(run.reading_at(cycle), delivery.quantity)
}
