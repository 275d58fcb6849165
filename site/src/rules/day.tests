import ./helpers { day_at, lakeport_at, new_day, revised, sound_request }

test "a request that's a unit out of balance is refused" {
  var day = new_day(), request = sound_request()
  request.receipts.antelope += each(-1, 1)
  expect not day.file(request)
  expect day.standing() is none
}

test "a contract can be filled, but not by a unit more" {
  var day = new_day()
  expect not day.file(lakeport_at(22_001))
  expect day.file(lakeport_at(22_000))
}

test "before the day starts, everything can be withdrawn" {
  var day = day_at(:evening)
  expect day.file(Request())
}

test "a revision can go down to what has flowed, and no further" {
  var day = day_at(:intraday_1)
  expect day.flowed(1) == 3_750
  expect not day.file(lakeport_at(3_749))
  expect day.file(lakeport_at(3_750))
  day.advance(:intraday_3)
  expect day.flowed(1) == 3_750
}

test "gas that has moved can't be dropped, rerouted or put on another contract" {
  var day = day_at(:intraday_1), without = sound_request()
  without.remove(2)
  without.balance()
  expect not day.file(without)
  expect not day.file(revised(sound_request(), 2, it => it.route.source = :antelope))
  expect not day.file(revised(sound_request(), 5, it => it.route.outlet = :lakeport))
  expect not day.file(revised(lakeport_at(18_000), 7, it => {
    it.quantity = 2_000
    it.contract = :winter
  }))

  expect day.file(revised(sound_request(), 2, it => it.priority = 5))
}

test "after a revision, gas flows at the new rate" {
  var day = day_at(:intraday_1)
  expect day.file(lakeport_at(5_650))
  day.advance(:intraday_2)

  // The 1,900 that were left run at 100 an hour, for four hours.
  expect day.flowed(1) == 4_150
}

test "a first request that's filed late has flowed only since then" {
  var day = new_day()
  day.advance(:intraday_2)
  expect day.file(sound_request())
  expect day.flowed(1) == 0
  day.advance(:intraday_3)
  expect day.flowed(1) == 4_800
}

test "a delivery that's withdrawn and then put back has flowed only since its return" {
  var day = day_at(:evening), without = sound_request()
  without.remove(1)
  without.balance()
  expect day.file(without)
  day.advance(:intraday_2)
  expect day.file(sound_request())
  expect (day.flowed(1), day.flowed(2)) == (0, 2_250)
  day.advance(:intraday_3)

  // Lakeport City's 18,000 run over the 15 hours that are left, and four of those have passed.
  expect (day.flowed(1), day.flowed(2)) == (4_800, 3_250)
}

test "taking a filing back leaves the day as if it had never been made" {
  before = day_at(each(:timely, :evening, :intraday_1, :intraday_3))
  var day = copy before
  expect day.file(lakeport_at(12_000)) and day.take_back()
  expect (day.filings, day.cycle) == (before.filings, before.cycle)
}

test "the only filing can be taken back until its gas flows" {
  var day = day_at(:evening)
  expect day.take_back() and day.filings == [] and not day.take_back()
  day = day_at(:intraday_1)
  expect not day.take_back() and day == day_at(:intraday_1)
}

test "a filing whose gas has flowed can go only if the one before would have moved just as much" {
  // By 2 pm, the first filing moves 3,750. So does 17,996, but 17,995 and 18,001 are a unit off.
  (quantity, flowed) =
    each((1_800, 375), (17_995, 3_749), (17_996, 3_750), (18_000, 3_750), (18_001, 3_751))
  var day = day_at(:timely)
  expect day.file(lakeport_at(quantity))
  day.advance(:intraday_1)
  expect day.take_back() == (flowed == 3_750)
  expect day.flowed(1) == flowed
}

test "taking back doesn't drop gas that has moved, reroute it or put it on another contract" {
  var day = day_at(:timely), added = sound_request()
  added.put(Delivery { ..added.deliveries[0], id: 8, quantity: 1 })
  added.balance()
  expect day.file(
    each(
      added,
      revised(sound_request(), 2, it => it.route.source = :antelope),
      revised(lakeport_at(10_000), 7, it => it.contract = :annual),
    )
  )

  expect day.can_take_back()
  day.advance(:intraday_1)
  expect not day.take_back()
}

test "the day doesn't go back" {
  var day = day_at(:intraday_2)
  day.advance(:evening)
  expect day.cycle == :intraday_2
}

// The model runs the pipe an hour at a time, in fractions of a unit.
test "what has flowed matches an hourly meter, through any revisions" (
  revisions: List<(Cycle, u16)>,
) {
  var day = day_at(:timely)
  var hour = 0, ordered = 18_000.0, metered = 0.0
  for (cycle, drawn) in revisions {
    day.advance(cycle)
    while hour < day.cycle.hours_gone {
      metered += (ordered - metered) / F64(24 - hour)
      hour += 1
    }

    // Each of the three intraday cycles can round up by less than a unit.
    expect metered - 0.001 <= F64(day.flowed(1)) < metered + 3.0

    quantity = Int(drawn) % 22_001
    is_allowed = quantity >= day.flowed(1)
    expect day.file(lakeport_at(quantity)) == is_allowed
    if is_allowed { ordered = F64(quantity) }
  }
}
