// What would become of a request if one stretch of pipe could carry only so much.
import ./day { Day }
import ./fuel { Quantity }
import ./network { Stretch }
import ./rationing { Party }
import ./request { Contract, Delivery, Request }

must not panic

pub data Restriction { stretch: Stretch, limit: Size }

// How much of a delivery a cut on this stretch could take. Gas that has flowed is out of its reach.
pub fn spare(delivery: Delivery, day: Day, stretch: Stretch) -> Quantity {
  if delivery.route.uses(stretch) { max(delivery.quantity - day.flowed(delivery.id), 0) } else { 0 }
}

// The least that a stretch can be cut to, which is what has already flowed through it.
pub fn least_flow(request: Request, day: Day, stretch: Stretch) -> Int {
  claim result == request.deliveries.sum(it => if it.route.uses(stretch) {
    min(it.quantity, day.flowed(it.id))
  } else {
    0
  })

  request.flow(stretch) - request.deliveries.sum(delivery => spare(delivery, day, stretch))
}

// Only quantities have changed. None has grown, and none is cut to less than has flowed.
spec fn is_trimmed(before: Request, after: Request, day: Day) -> Bool {
  asked = before.deliveries
  after.deliveries.size == asked.size and every i, kept in after.deliveries {
    kept == Delivery { ..asked[i], quantity: kept.quantity }
      and min(day.flowed(kept.id), asked[i].quantity) <= kept.quantity <= asked[i].quantity
  }
}

// The request as it would be after the cut, with its receipts set to match.
pub fn cut_back(request: Request, day: Day, restriction: Restriction) -> Request {
  spec asked = request.deliveries
  spec pipe = restriction.stretch
  claim result.is_balanced()
  claim is_trimmed(request, result, day)

  // A delivery that doesn't use the stretch is untouched.
  claim every i, kept in result.deliveries { kept.route.uses(pipe) or kept == asked[i] }

  // If a delivery is cut, then all those below it on the stretch are down to what has flowed.
  claim every i, kept in result.deliveries {
    every lower in result.deliveries {
      if kept.quantity < asked[i].quantity and lower.priority > kept.priority {
        not lower.route.uses(pipe) or lower.quantity <= day.flowed(lower.id)
      }
    }
  }

  // Equal priorities lose the same share of what they can spare, but for rounding.
  claim every i, one in asked {
    every j, other in asked {
      if one.priority == other.priority {
        (one.quantity - result.deliveries[i].quantity - 1) * spare(other, day, pipe)
          <= (other.quantity - result.deliveries[j].quantity + 1) * spare(one, day, pipe)
      }
    }
  }

  // Applying a cut never spoils a request that could have been filed.
  claim if day.accepts(request) { day.accepts(result) }

  // No more is cut than has to be, and the limit is met unless more than that has flowed.
  claim result.flow(pipe)
    == min(request.flow(pipe), max(restriction.limit, least_flow(request, day, pipe)))

  stretch = restriction.stretch
  parties =
    request.deliveries.map(it => Party { priority: it.priority, spare: spare(it, day, stretch) })
  excess = max(request.flow(stretch) - restriction.limit, 0)
  cuts = rationing.cuts(parties, min(excess, parties.sum(party => party.spare)))

  var cut = request.reduced_by(cuts)
  cut.balance()
  proof trimming_keeps_the_rules(request, cut, day)
  cut
}

proof fn trimming_keeps_the_rules(before: Request, after: Request, day: Day) {
  require is_trimmed(before, after, day) and after.is_balanced()
  claim if day.accepts(before) { day.accepts(after) }

  prove every contract: Contract { after.load(contract) <= before.load(contract) }
  prove every moved in day.moved() { moved.flowed == day.flowed(moved.delivery.id) }
}
