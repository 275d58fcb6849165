// Shares out a shortage by priority. This file knows nothing of pipes, only who can give up what.
import ./fuel { Quantity }
import ./request { Priority, lowest_priority, max_deliveries }

must not panic

// `spare` is the most that can be taken from this party.
pub data Party { priority: Priority, spare: Quantity }

fn spare_at(parties: [Party], priority: Priority) -> Int {
  claim result == spare_from(parties, priority) - spare_from(parties, priority + 1)

  var total = 0
  for party in parties {
    if party.priority == priority { total += party.spare }
  }

  total
}

// What this priority and all the lower ones have to spare.
spec fn spare_from(parties: [Party], priority: Int) -> Int {
  parties.sum(party => if party.priority >= priority { party.spare } else { 0 })
}

// The priority at which the cutting stops, and how much that one has to give up. Every lower
// priority gives up all that it can.
fn last_to_be_cut(parties: [Party], shortage: Size) -> (Priority, Size) {
  require parties.size <= max_deliveries and shortage <= parties.sum(party => party.spare)
  claim spare_from(parties, result.0 + 1) + result.1 == shortage
  claim shortage <= spare_from(parties, result.0)

  var priority: Priority = lowest_priority, left = shortage
  while priority > 1 and left > spare_at(parties, priority) {
    left -= spare_at(parties, priority)
    priority -= 1
  }

  (priority, left)
}

// How much to take from each party.
pub fn cuts(parties: [Party], shortage: Size) -> List<Quantity> {
  require parties.size <= max_deliveries and shortage <= parties.sum(party => party.spare)
  claim result.size == parties.size and result.sum() == shortage
  claim every i, party in parties { result[i] <= party.spare }

  // Nobody loses a unit while someone of a lower priority has one to spare.
  claim every i, party in parties {
    every j, other in parties {
      if result[i] > 0 and other.priority > party.priority { result[j] == other.spare }
    }
  }

  // Equals lose the same share, but for rounding each cut to a whole unit.
  claim every i, party in parties {
    every j, other in parties {
      if party.priority == other.priority {
        (result[i] - 1) * other.spare <= (result[j] + 1) * party.spare
      }
    }
  }

  (priority, shared) = last_to_be_cut(parties, shortage)
  pool = max(spare_at(parties, priority), 1)

  // What's rounded off one share is carried into the next, so the shares add up exactly.
  var taken = List<Quantity>(), carry = 0
  spec var given = 0
  spec var seen = 0
  for at, party in parties {
    invariant taken.size == at and 0 <= carry < pool
    invariant taken.sum() == spare_from(parties[..at], priority + 1) + given
    invariant seen == spare_from(parties[..at], priority) - spare_from(parties[..at], priority + 1)
    invariant given * pool + carry == shared * seen
    invariant every i in 0..at { is_fair(taken[i], parties[i], priority, shared, pool) }

    if party.priority == priority {
      due = shared * party.spare + carry
      taken.push(due / pool)
      carry = due % pool
      spec given += due / pool
      spec seen += party.spare
    } else {
      taken.push(if party.priority > priority { party.spare } else { 0 })
    }
  }

  taken
}

// Whether a party's cut is right, when those at `priority` give up `shared` out of `pool`.
spec fn is_fair(cut: Int, party: Party, priority: Int, shared: Int, pool: Int) -> Bool {
  if party.priority == priority {
    cut <= party.spare and (cut - 1) * pool < shared * party.spare < (cut + 1) * pool
  } else {
    cut == if party.priority > priority { party.spare } else { 0 }
  }
}

fn party(priority: Priority, spare: Quantity) -> Party { Party { priority, spare } }

expect cuts([], 0) == []
expect cuts([party(1, 50), party(5, 30), party(3, 40)], 45) == [0, 30, 15]
expect cuts([party(2, 600), party(2, 200), party(1, 9)], 100) == [75, 25, 0]
expect cuts([party(4, 1), party(4, 1), party(4, 1)], 2) == [0, 1, 1]
expect cuts([party(1, 7), party(5, 0)], 7) == [7, 0]

// An odd unit falls where the fractions that were carried first make a whole one.
expect cuts([party(4, 10), party(4, 10), party(4, 0)], 5) == [2, 3, 0]
expect cuts([party(4, 1), party(4, 1), party(4, 2)], 2) == [0, 1, 1]
expect cuts([party(4, 1), party(4, 1), party(4, 1), party(4, 1)], 2) == [0, 1, 0, 1]
