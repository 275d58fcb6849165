expect rate(Route { source: :sage_basin, outlet: :lakeport }) == 250
expect rate(Route { source: :antelope, outlet: :elk_river }) == 120
expect rate(Route { source: :sage_basin, outlet: :mesa_power }) == 90

test "fuel is a share of what goes in" {
  // Of 10,000 put in at 2.5%, 250 are kept and 9,750 come out.
  expect needed(9_750, 250) == 250
  expect needed(10_000, 250) == 256
}

test "fuel is rounded to the nearest unit" {
  expect needed(19, 250) == 0
  expect needed(20, 250) == 1
  expect needed(max_quantity, 250) == 25_641
}
