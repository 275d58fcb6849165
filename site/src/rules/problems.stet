// What stops a request from being filed, and how each thing could be mended.
import ./day { Day, Moved }
import ./network { Source }
import ./request { Contract, Delivery, Request }

must not panic

pub type Problem = late(Moved) | overloaded(Contract) | unbalanced(Source)

// The problems come in the order in which to mend them, since mending a delivery changes what has
// to be put in.
pub fn all(request: Request, day: Day) -> List<Problem> {
  // A shipper is never refused without a reason, nor warned about a request that's sound.
  claim result.is_empty() == day.accepts(request)

  late = day.moved().filter(moved => not moved.is_kept_by(request))
  overloaded = Contract.all.filter(contract => request.load(contract) > contract.limit)
  unbalanced = Source.all.filter(source => request.receipts.at(source) != request.needed_at(source))
  late.map(moved => Problem.late(moved))
    + overloaded.map(contract => Problem.overloaded(contract))
    + unbalanced.map(source => Problem.unbalanced(source))
}

// The least change that ends a problem. An overloaded contract is left alone if no one move helps.
pub fn mend(edit request: Request, problem: Problem, day: Day) {
  match problem {
    :late(moved) => request.put(restored(request, moved))
    :overloaded(contract) => if relief(request, day, contract) is some(moved) { request.put(moved) }
    :unbalanced(source) => request.receipts.set(source, request.needed_at(source))
  }
}

// The delivery as it has to be, to cover the gas that has moved.
fn restored(request: Request, moved: Moved) -> Delivery {
  drafted = request.find(moved.delivery.id)
    else return Delivery { ..moved.delivery, quantity: moved.flowed }
  Delivery {
    ..moved.delivery,
    priority: drafted.priority,
    quantity: max(drafted.quantity, moved.flowed),
  }
}

// The smallest delivery that would end a contract's overload by moving to one that has room for it.
// It's returned as it would be after the move.
pub fn relief(request: Request, day: Day, contract: Contract) -> Delivery? {
  excess = request.load(contract) - contract.limit
  for delivery in request.deliveries.sorted_by(delivery => delivery.quantity) {
    if delivery.contract != contract or delivery.quantity < excess { continue }
    if day.flowed(delivery.id) > 0 { continue }
    for other in Contract.all {
      if request.load(other) + delivery.quantity <= other.limit {
        return Delivery { ..delivery, contract: other }
      }
    }
  }

  none
}
