// What stops a request from being filed, and how each thing could be mended.
import ./day { Day, Moved }
import ./network { Source }
import ./request { Contract, Delivery, Request }

must not panic

pub type Problem = late(Moved) | overloaded(Contract) | unbalanced(Source)

spec fn Problem.is_open(self, request: Request, day: Day) -> Bool {
  match self {
    :late(moved) => day.moved().has(moved) and not moved.is_kept_by(request)
    :overloaded(contract) => request.load(contract) > contract.limit
    :unbalanced(source) => request.receipts.at(source) != request.needed_at(source)
  }
}

// The problems come in the order in which to mend them, since mending a delivery changes what has
// to be put in.
pub fn all(request: Request, day: Day) -> List<Problem> {
  // A shipper is never refused without a reason, nor warned about a request that's sound.
  claim result.is_empty() == day.accepts(request)
  claim every problem: Problem { result.has(problem) == problem.is_open(request, day) }

  late = day.moved().filter(moved => not moved.is_kept_by(request))
  overloaded = Contract.all.filter(contract => request.load(contract) > contract.limit)
  unbalanced = Source.all.filter(source => request.receipts.at(source) != request.needed_at(source))
  late.map(moved => Problem.late(moved))
    + overloaded.map(contract => Problem.overloaded(contract))
    + unbalanced.map(source => Problem.unbalanced(source))
}

// The least change that ends a problem. An overloaded contract is left alone if no one move helps.
pub fn mend(edit request: Request, problem: Problem, day: Day) {
  spec before = old request

  // The problem ends, unless the page offers no button for it.
  claim if problem.is_open(request, day) {
    request == before and match problem {
      :late(moved) => before.is_full() and before.find(moved.delivery.id) is none
      :overloaded(contract) => relief(before, day, contract) is none
      :unbalanced(_) => false
    }
  }

  // Nothing else is touched.
  claim if not problem.is_open(before, day) { request == before }
  claim match problem {
    :late(moved) => is_same_but_for(moved.delivery.id, before, request)
    :overloaded(contract) => request == before
      or relief(before, day, contract) is some(moved)
        and request.find(moved.id) == moved
        and is_same_but_for(moved.id, before, request)
    :unbalanced(source) => request.deliveries == before.deliveries and every other: Source {
      other == source or request.receipts.at(other) == before.receipts.at(other)
    }
  }

  // A late delivery is raised no further than it has to be, and keeps its priority.
  claim if problem is :late(moved) and request != before {
    drafted = before.find(moved.delivery.id) else Delivery { ..moved.delivery, quantity: 0 }
    request.find(drafted.id) is some(mended)
      and mended.quantity == max(drafted.quantity, moved.flowed)
      and mended.priority == drafted.priority
  }

  // No mend goes against gas that has moved, and a move never overloads another contract.
  claim every moved in day.moved() {
    if moved.is_kept_by(before) { moved.is_kept_by(request) }
  }

  claim if problem is not :late(_) {
    every contract: Contract {
      request.load(contract) <= max(before.load(contract), contract.limit)
    }
  }

  if not all(request, day).has(problem) { return }
  match problem {
    :late(moved) => request.put(restored(request, moved))
    :overloaded(contract) => if relief(request, day, contract) is some(moved) { request.put(moved) }
    :unbalanced(source) => request.receipts.set(source, request.needed_at(source))
  }
}

spec fn is_same_but_for(id: Int, before: Request, after: Request) -> Bool {
  after.receipts == before.receipts
    and every other: Int { other == id or after.find(other) == before.find(other) }
}

// The delivery as it has to be, to cover the gas that has moved.
fn restored(request: Request, moved: Moved) -> Delivery {
  drafted = request.find(moved.delivery.id)
    else return Delivery { ..moved.delivery, quantity: moved.flowed }
  Delivery {
    ..moved.delivery,
    priority: drafted.priority,
    quantity: max(drafted.quantity, moved.flowed),
  }
}

// Whether moving this delivery from one contract to another would leave both within their limits.
spec fn relieves(
  request: Request,
  day: Day,
  delivery: Delivery,
  from: Contract,
  to: Contract,
) -> Bool {
  delivery.contract == from
    and day.flowed(delivery.id) == 0
    and request.load(from) - delivery.quantity <= from.limit
    and request.load(to) + delivery.quantity <= to.limit
}

// The smallest delivery that would end a contract's overload by moving to one that has room for it.
// It's returned as it would be after the move.
pub fn relief(request: Request, day: Day, contract: Contract) -> Delivery? {
  claim if result is some(moved) {
    drafted = Delivery { ..moved, contract }
    request.deliveries.has(drafted) and relieves(request, day, drafted, contract, moved.contract)
  }

  // If any move would do, even with not a unit to spare, then one is offered that's no larger.
  claim every delivery in request.deliveries {
    every to: Contract {
      if relieves(request, day, delivery, contract, to) {
        result is some(moved) and moved.quantity <= delivery.quantity
      }
    }
  }

  excess = request.load(contract) - contract.limit
  smallest_first = request.deliveries.sorted_by(delivery => delivery.quantity)
  for at, delivery in smallest_first {
    invariant every i in 0..at {
      every to: Contract { not relieves(request, day, smallest_first[i], contract, to) }
    }

    if delivery.contract != contract or delivery.quantity < excess { continue }
    if day.flowed(delivery.id) > 0 { continue }
    for other in Contract.all {
      if request.load(other) + delivery.quantity <= other.limit {
        return Delivery { ..delivery, contract: other }
      }
    }
  }

  none
}
