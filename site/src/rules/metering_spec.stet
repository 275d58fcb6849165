// What has flowed, said again for the claims with every figure written out. It's what checks
// metering.stet, so it must share none of that code.
import ./cycle { Cycle }
import ./filing { Filing }

must not panic

// The quantity that a delivery runs at from this hour, which is the last one filed in time.
internal spec fn in_effect(filings: [Filing], id: Int, hour: Int) -> Int {
  latest = filings.last() else return 0
  if latest.cycle.hours_gone > hour { return in_effect(filings[..filings.size - 1], id, hour) }
  latest.request.find(id)?.quantity else 0
}

// What has flowed by `cycle`, worked out from nothing but the quantities that took effect
// at 9 am, 2 pm and 6 pm. Only a change of quantity starts again from a rounded amount.
internal spec fn metered(filings: [Filing], id: Int, cycle: Cycle) -> Int {
  (first, second, third) =
    (in_effect(filings, id, 0), in_effect(filings, id, 5), in_effect(filings, id, 9))
  by_2_pm = (first * 5).ceil_div(24)
  by_6_pm = if second == first {
    (first * 9).ceil_div(24)
  } else {
    by_2_pm + ((second - by_2_pm) * 4).ceil_div(19)
  }

  match cycle {
    :timely | :evening => 0
    :intraday_1 => by_2_pm
    :intraday_2 => by_6_pm
    :intraday_3 if third != second => by_6_pm + ((third - by_6_pm) * 4).ceil_div(15)
    :intraday_3 if second != first => by_2_pm + ((second - by_2_pm) * 8).ceil_div(19)
    :intraday_3 => (first * 13).ceil_div(24)
  }
}

// Each filing covers what had flowed, so the meter never passes the quantity that's in effect.
internal proof fn filings_cover_the_meter(filings: [Filing], id: Int) {
  require every i, filing in filings { filing.takes_over_from(filings[..i]) }
  claim every cycle: Cycle {
    0 <= metered(filings, id, cycle) <= in_effect(filings, id, cycle.hours_gone)
  }

  if filings.last() is some(latest) {
    earlier = filings[..filings.size - 1]
    filings_cover_the_meter(earlier, id)
    prove latest.takes_over_from(earlier)
    prove latest.quantity(id) >= metered(earlier, id, latest.cycle)
  }
}
