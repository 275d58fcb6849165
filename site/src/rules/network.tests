import ./fuel

fn path(source: Source, outlet: Outlet) -> List<Text> {
  route = Route { source, outlet }
  stretches.filter(stretch => route.uses(stretch)).map(stretch => stretch.label())
}

test "a long route crosses every trunk between its ends" {
  expect path(:antelope, :glassworks) == [
    "Cottonwood to Prairie Hub",
    "Prairie Hub to Millbrook",
    "Antelope Plant to Cottonwood",
    "Millbrook to Glassworks",
  ]
}

test "a route that enters and leaves at one station crosses no trunk" {
  expect path(:salt_dome, :elk_river)
    == ["Salt Dome to Prairie Hub", "Prairie Hub to Elk River Power"]
}

// Every route that there is, with its trunks and its fuel rate as read off the map.
const routes: List<(Source, Outlet, List<Trunk>, Int)> = [
  (:sage_basin, :mesa_power, [], 90),
  (:sage_basin, :fairview, [:west], 155),
  (:sage_basin, :elk_river, [:west, :middle], 210),
  (:sage_basin, :fertilizer, [:west, :middle], 210),
  (:sage_basin, :lakeport, [:west, :middle, :east], 250),
  (:sage_basin, :glassworks, [:west, :middle, :east], 250),
  (:antelope, :fairview, [], 65),
  (:antelope, :elk_river, [:middle], 120),
  (:antelope, :fertilizer, [:middle], 120),
  (:antelope, :lakeport, [:middle, :east], 160),
  (:antelope, :glassworks, [:middle, :east], 160),
  (:salt_dome, :elk_river, [], 55),
  (:salt_dome, :fertilizer, [], 55),
  (:salt_dome, :lakeport, [:east], 95),
  (:salt_dome, :glassworks, [:east], 95),
]

test "each of the 15 routes uses just its own stretches, and pays its own rate" {
  expect Source.all.sum(source => Outlet.all.count(outlet => can_reach(source, outlet))) == 15
  for (source, outlet, trunks, rate) in routes {
    route = Route { source, outlet }
    expect stretches.filter(stretch => route.uses(stretch))
      == trunks.map(trunk => Stretch.trunk(trunk))
        + [Stretch.feeder(source), Stretch.lateral(outlet)]
    expect fuel.rate(route) == rate
  }
}

test "gas can't go west" {
  expect Outlet.all.filter(outlet => not can_reach(:salt_dome, outlet)) == [:mesa_power, :fairview]
  expect Outlet.all.all(outlet => can_reach(:sage_basin, outlet))
}
