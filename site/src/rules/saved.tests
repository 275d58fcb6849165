import ./helpers { central, monday_morning, revised, sound_request }

// A day as the first release wrote it. Delivery 3 is on file, but has left the draft.
const first_release = `{"day":{"date":"2027-01-10","cycle":"intraday_1","filings":[`
  + `{"cycle":"timely","request":{"receipts":{"sage_basin":10000,"antelope":0,"salt_dome":0},`
  + `"deliveries":[{"id":3,"route":{"source":"sage_basin","outlet":"lakeport"},`
  + `"contract":"annual","priority":1,"quantity":9750}]},"flowed_before":[0]}]},`
  + `"draft":{"receipts":{"sage_basin":0,"antelope":0,"salt_dome":0},"deliveries":[]},"next_id":6}`

fn id_of_next_delivery(text: Str) -> Int? {
  var saved = try json.try_decode<Saved>(text)
  saved.add(sound_request().deliveries[0])
  saved.draft.deliveries.last()?.id
}

test "a day from the first release is read, and written back as it was, with the newer fields" {
  saved = json.decode<Saved>(first_release)
  expect saved.day.flowed(3) == 2_032
  expect json.encode(saved)
    == first_release.replace(`"next_id":6`, `"next_id":6,"serial":0,"taken_back":0`)
  expect id_of_next_delivery(first_release) == 6
}

test "a saved next id that a filing already has is raised" {
  stale = first_release.replace(`"next_id":6`, "\"next_id\":{each(-5, 1, 3, 4)}")
  expect id_of_next_delivery(stale) == 4
}

test "a draft can't bring in an id that was never given out" {
  var saved = Saved(monday_morning, Request())
  saved.revise(sound_request())
  expect saved.draft == Request()
}

fn file_lakeport(edit saved: Saved, quantity: Int, now: CentralTime) {
  saved.revise(revised(sound_request(), 1, it => it.quantity = quantity))
  expect saved.file(
    Seen { id: saved.id(), day: saved.day.as_of(now) },
    copy saved.draft,
    now,
  ) succeeds
}

fn filed_on_monday() -> Saved {
  var saved = Saved(monday_morning, sound_request())
  file_lakeport(edit saved, 18_000, monday_morning)
  saved
}

test "a filing can be taken back until the clock locks in its gas, which saves no cycle" {
  var saved = filed_on_monday()
  seen = saved.seen()
  expect saved.take_back(seen, 0, central("2027-03-01 18:00")) fails Refusal.moved_gas(1)
  saved.take_back(seen, 0, central("2027-03-01 17:59"))
  expect saved.day.filings == [] and saved.day.cycle == :timely
}

test "the reason that a filing stays says whether it moved gas or held some back" {
  (quantity, reason) = each((18_001, Refusal.moved_gas(2)), (17_995, Refusal.held_gas_back(2)))
  var saved = filed_on_monday()
  file_lakeport(edit saved, quantity, monday_morning)
  saved.take_back(saved.seen(), 0, central("2027-03-01 18:00")) catch refusal {
    expect refusal == reason
  }

  expect saved.day.filings.size == 2
}

test "a filing can go if it makes no difference now, though it did in a cycle that was chosen" {
  // By 2 pm these move 3,751 and 3,752, but by 6 pm they both move 6,752.
  var saved = filed_on_monday()
  for quantity in each([18_004, 18_005], [18_005, 18_004]) {
    file_lakeport(edit saved, quantity, monday_morning)
  }

  expect saved.advance(saved.seen(), :intraday_1) succeeds
  expect not saved.day.can_take_back()
  saved.take_back(saved.seen(), 0, central("2027-03-02 10:00"))
  expect (saved.day.filings.size, saved.day.cycle, saved.day.flowed(1)) == (2, :intraday_2, 6_752)
}

test "a filing from Intraday 3 can be taken back until the day closes" {
  var saved = filed_on_monday()
  file_lakeport(edit saved, 12_000, central("2027-03-02 18:50"))
  seen = saved.seen()
  closed = central(each("2027-03-02 19:00", "2027-03-03 09:00", "2099-01-01 00:00"))
  expect saved.take_back(seen, 0, closed) fails Refusal.day_closed(_)
  saved.take_back(seen, 0, central("2027-03-02 18:59"))
  expect saved.day.standing() == sound_request() and saved.day.cycle == :intraday_3
}

test "nothing is taken back from a day that has been filed in or moved on since it was named" {
  var saved = filed_on_monday()
  seen = saved.seen()
  if each(true, false) {
    file_lakeport(edit saved, 19_000, monday_morning)
  } else {
    expect saved.advance(seen, :evening) succeeds
  }

  expect saved.take_back(seen, 0, monday_morning) fails Refusal.filings_changed(_)
}
