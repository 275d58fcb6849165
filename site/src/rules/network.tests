fn path(source: Source, outlet: Outlet) -> List<Text> {
  route = Route { source, outlet }
  stretches.filter(stretch => route.uses(stretch)).map(stretch => stretch.label())
}

test "a long route crosses every trunk between its ends" {
  expect path(:antelope, :glassworks) == [
    "Cottonwood to Prairie Hub",
    "Prairie Hub to Millbrook",
    "Antelope Plant to Cottonwood",
    "Millbrook to Glassworks",
  ]
}

test "a route that enters and leaves at one station crosses no trunk" {
  expect path(:salt_dome, :elk_river)
    == ["Salt Dome to Prairie Hub", "Prairie Hub to Elk River Power"]
}

test "gas can't go west" {
  expect Outlet.all.filter(outlet => not can_reach(:salt_dome, outlet)) == [:mesa_power, :fairview]
  expect Outlet.all.all(outlet => can_reach(:sage_basin, outlet))
}
