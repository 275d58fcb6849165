import ./example

test "each delivery pays fuel for the stations that it passes" {
  expect example.request().deliveries.map(delivery => delivery.fuel())
    == [462, 94, 65, 146, 123, 73, 72]
}

test "a stretch carries the deliveries that cross it" {
  request = example.request()
  expect stretches.map(stretch => request.flow(stretch))
    == [28_800, 40_800, 30_300, 36_000, 18_000, 7_500, 7_200, 6_000, 12_000, 6_000, 25_500, 4_800]
}

test "a contract carries its own deliveries, without their fuel" {
  request = example.request()
  expect Contract.all.map(contract => request.load(contract)) == [31_200, 22_800, 7_500]
}

test "balancing puts in the deliveries and their fuel" {
  var request = example.request()
  expect not request.is_balanced()
  request.balance()
  expect request.receipts == Receipts { sage_basin: 36_744, antelope: 18_219, salt_dome: 7_572 }
  expect (request.received(), request.delivered(), request.fuel()) == (62_535, 61_500, 1_035)
}

test "spare gas at one source doesn't make up for another" {
  var request = example.request()
  request.receipts.set(:salt_dome, 7_572 + 219)
  expect request.received() == request.delivered() + request.fuel()
  expect not request.is_balanced()
}

test "a delivery is replaced where it stands, and removed by its id" {
  var request = example.request()
  request.put(Delivery { ..request.deliveries[1], quantity: 1 })
  request.remove(1)
  request.remove(99)
  expect request.deliveries.map(delivery => delivery.id) == [2, 3, 4, 5, 6, 7]
  expect request.find(2)?.quantity == 1
}

test "a saved request with a repeated id or a westward route isn't loaded" {
  saved = json.encode(example.request())
  expect json.try_decode<Request>(saved) == example.request()
  expect json.try_decode<Request>(saved.replace(`"id":2`, `"id":1`)) is none
  expect json.try_decode<Request>(saved.replace("elk_river", "mesa_power")) is none
}
