import ./example
import ./helpers { day_at, new_day, revised, sound_request }

fn mended(request: Request, day: Day) -> Request {
  var draft = request
  for problem in all(request, day) { mend(edit draft, problem, day) }
  draft
}

test "the example has two problems, and mending them makes it sound" {
  expect all(example.request(), new_day()) == [:overloaded(:winter), :unbalanced(:antelope)]
  expect mended(example.request(), new_day()) == sound_request()
}

test "no move is offered if no contract has room" {
  request = revised(example.request(), 1, it => it.quantity = 22_001)
  expect relief(request, new_day(), :winter) is none
}

test "a delivery that's too small to help isn't moved" {
  request = revised(example.request(), 4, it => it.quantity = 14_001)
  expect relief(request, new_day(), :winter)?.id == 6
}

test "a move that ends an overload exactly is offered" {
  // Winter is 4,800 over, which is just what Glassworks takes.
  request = revised(example.request(), 4, it => it.quantity = 14_000)
  expect relief(request, new_day(), :winter)?.id == 5
  expect mended(request, new_day()).load(:winter) == 20_000
}

test "a move that fills the other contract exactly is offered" {
  request = revised(example.request(), 1, it => it.quantity = 22_000)
  expect mended(request, new_day()).load(:annual) == 40_000
}

test "a problem that has already been mended is left alone" {
  var request = sound_request()
  mend(edit request, :overloaded(:winter), new_day())
  expect request == sound_request()
}

test "a delivery that has begun to flow isn't moved" {
  request = revised(sound_request(), 4, it => it.quantity = 14_001)
  expect relief(request, day_at(:evening), :winter) is none
  roomy = revised(request, 3, it => it.quantity = 2_000)
  expect relief(roomy, day_at(:evening), :winter)?.id == 6
  expect relief(roomy, day_at(:intraday_1), :winter) is none
}

test "a late revision is raised to what has flowed" {
  request = revised(sound_request(), 1, it => it.quantity = 100)
  expect mended(request, day_at(:intraday_1)).find(1)?.quantity == 3_750
}

test "a delivery that was dropped comes back, with just what has flowed" {
  var request = sound_request()
  request.remove(2)
  expect mended(request, day_at(:intraday_1)).find(2)
    == Delivery { ..sound_request().deliveries[1], quantity: 1_250 }
}

test "a delivery that was put on another contract goes back, and keeps its other changes" {
  request = revised(sound_request(), 7, it => {
    (it.contract, it.priority, it.quantity) = (:annual, 5, 2_000)
  })

  expect mended(request, day_at(:intraday_1)).find(7)
    == Delivery { ..sound_request().deliveries[6], priority: 5, quantity: 2_000 }
}
