import ./cycle { Cycle }
import ./helpers { day_at, new_day, revised, sound_request }

// The middle trunk carries deliveries 1, 4, 5 and 6, whose priorities are 1, 2, 4 and 5.
fn kept(request: Request, day: Day, limit: Size) -> List<Quantity> {
  cut = cut_back(request, day, Restriction { stretch: :trunk(:middle), limit })
  cut.deliveries.map(delivery => delivery.quantity)
}

test "a limit that's met already cuts nothing" {
  expect kept(sound_request(), new_day(), each(40_800, 90_000))
    == [18_000, 6_000, 7_200, 12_000, 4_800, 6_000, 7_500]
}

test "the lowest priority goes first, and then the next" {
  expect kept(sound_request(), new_day(), 32_000) == [18_000, 6_000, 7_200, 12_000, 2_000, 0, 7_500]
}

test "closing a stretch leaves the deliveries that don't use it, whatever their priority" {
  expect kept(sound_request(), new_day(), 0) == [0, 6_000, 7_200, 0, 0, 0, 7_500]
}

test "equal priorities lose the same share" {
  request = revised(sound_request(), 5, it => it.priority = 5)
  expect kept(request, new_day(), 35_400) == [18_000, 6_000, 7_200, 12_000, 2_400, 3_000, 7_500]
}

test "gas that has flowed is safe, so the cut reaches a higher priority" {
  // By 6 pm, three eighths of each delivery has flowed.
  expect kept(sound_request(), day_at(:intraday_2), 32_000)
    == [18_000, 6_000, 7_200, 9_950, 1_800, 2_250, 7_500]
}

test "a limit below what has flowed cuts all the rest" {
  day = day_at(:intraday_2)
  expect least_flow(sound_request(), day, :trunk(:middle)) == 15_300
  expect kept(sound_request(), day, 0) == [6_750, 6_000, 7_200, 4_500, 1_800, 2_250, 7_500]
}

test "a request that could be filed still can be after any cut" (
  stretch: Stretch,
  limit: u16,
  now: Cycle,
) {
  day = day_at(now)
  expect day.accepts(cut_back(sound_request(), day, Restriction { stretch, limit }))
}
