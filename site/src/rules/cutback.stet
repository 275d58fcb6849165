// What would become of a request if one stretch of pipe could carry only so much.
import ./day { Day }
import ./fuel { Quantity }
import ./network { Stretch }
import ./rationing { Party }
import ./request { Delivery, Request }

pub data Restriction { stretch: Stretch, limit: Size }

// How much of a delivery a cut on this stretch could take. Gas that has flowed is out of its reach.
pub fn spare(delivery: Delivery, day: Day, stretch: Stretch) -> Quantity {
  if delivery.route.uses(stretch) { max(delivery.quantity - day.flowed(delivery.id), 0) } else { 0 }
}

// The least that a stretch can be cut to, which is what has already flowed through it.
pub fn least_flow(request: Request, day: Day, stretch: Stretch) -> Int {
  request.flow(stretch) - request.deliveries.sum(delivery => spare(delivery, day, stretch))
}

// The request as it would be after the cut, with its receipts set to match.
pub fn cut_back(request: Request, day: Day, restriction: Restriction) -> Request {
  spec asked = request.deliveries
  spec pipe = restriction.stretch
  claim result.is_balanced()
  claim result.deliveries.size == asked.size

  // Only quantities change. None grows, and none is cut to less than has flowed.
  claim every i, kept in result.deliveries {
    kept == Delivery { ..asked[i], quantity: kept.quantity }
      and min(day.flowed(kept.id), asked[i].quantity) <= kept.quantity <= asked[i].quantity
  }

  // A delivery that doesn't use the stretch is untouched.
  claim every i, kept in result.deliveries { kept.route.uses(pipe) or kept == asked[i] }

  // If a delivery is cut, then all those below it on the stretch are down to what has flowed.
  claim every i, kept in result.deliveries {
    every lower in result.deliveries {
      if kept.quantity < asked[i].quantity and lower.priority > kept.priority {
        not lower.route.uses(pipe) or lower.quantity <= day.flowed(lower.id)
      }
    }
  }

  // No more is cut than has to be, and the limit is met unless more than that has flowed.
  claim result.flow(pipe)
    == min(request.flow(pipe), max(restriction.limit, least_flow(request, day, pipe)))

  stretch = restriction.stretch
  parties =
    request.deliveries.map(it => Party { priority: it.priority, spare: spare(it, day, stretch) })
  excess = max(request.flow(stretch) - restriction.limit, 0)
  cuts = rationing.cuts(parties, min(excess, parties.sum(party => party.spare)))

  var cut = request.reduced_by(cuts)
  cut.balance()
  cut
}
