// The request that a first visit opens with. It has two mistakes, to show what the page catches:
// Antelope Plant is short, and the Winter contract is overloaded.
import ./fuel { Quantity }
import ./network { Outlet, Route, Source }
import ./request { Contract, Delivery, Priority, Receipts, Request }

const deliveries: List<(Source, Outlet, Contract, Priority, Quantity)> = [
  (:sage_basin, :lakeport, :annual, 1, 18_000),
  (:sage_basin, :fairview, :annual, 1, 6_000),
  (:sage_basin, :mesa_power, :annual, 3, 7_200),
  (:antelope, :elk_river, :winter, 2, 12_000),
  (:sage_basin, :glassworks, :winter, 4, 4_800),
  (:antelope, :fertilizer, :winter, 5, 6_000),
  (:salt_dome, :lakeport, :peaking, 2, 7_500),
]

// The ids run from 1, in the order above.
pub fn request() -> Request {
  var example = Request()
  for position, (source, outlet, contract, priority, quantity) in deliveries {
    route = Route { source, outlet }
    example.put(Delivery { id: position + 1, route, contract, priority, quantity })
  }

  example.receipts = Receipts { sage_basin: 36_744, antelope: 18_000, salt_dome: 7_572 }
  example
}
