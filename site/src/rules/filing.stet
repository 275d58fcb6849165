// A request as it was filed, and what each filing has to keep to.
import json { Json }
import ./cycle { Cycle }
import ./fuel { Quantity }
import ./metering
import ./old_rounding
import ./request { Contract, Request }

must not panic

pub type Filing {
  pub readonly cycle: Cycle,
  pub readonly request: Request,

  // This is only for earlier releases, as old_rounding.stet explains.
  internal readonly old_counts: List<Quantity>,
}
  claim @request.is_balanced()
  claim Contract.all.all(contract => @request.load(contract) <= contract.limit)
  claim @old_counts.size == @request.deliveries.size
  claim every i in 0..@old_counts.size { @old_counts[i] <= @request.deliveries[i].quantity }

pub Filing is Json { old_counts as "flowed_before" }

// The filing that follows the `earlier` ones, if `request` is filed in `cycle`.
internal fn after(earlier: [Filing], cycle: Cycle, request: Request) -> Filing {
  proved require request.is_balanced() and request.is_within_contracts()
  proved require earlier.last() is not some(replaced) or not replaced.cycle.is_after(cycle)

  old_counts = request.deliveries.map(it => old_rounding.count(earlier.last(), it, cycle))
  Filing { cycle, request, old_counts }
}

internal fn Filing.quantity(self, id: Int) -> Quantity { @request.find(id)?.quantity else 0 }

// Whether this filing can follow the earlier ones, and covers all that had flowed under them.
internal fn Filing.takes_over_from(self, earlier: [Filing]) -> Bool {
  replaced = earlier.last() else return @old_counts.all(count => count == 0)
  not replaced.cycle.is_after(@cycle)
    and (every i, it in @request.deliveries {
      @old_counts[i] == old_rounding.count(replaced, it, @cycle)
    })
    and replaced.request.deliveries.all(
      it => @quantity(it.id) >= metering.flowed(earlier, it.id, @cycle)
    )
}
