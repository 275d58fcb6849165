import ./helpers { monday_morning, sound_request }

// A desk as the first release wrote it. Delivery 3 is on file, but has left the draft.
const first_release = `{"day":{"date":"2027-01-10","cycle":"intraday_1","filings":[`
  + `{"cycle":"timely","request":{"receipts":{"sage_basin":10000,"antelope":0,"salt_dome":0},`
  + `"deliveries":[{"id":3,"route":{"source":"sage_basin","outlet":"lakeport"},`
  + `"contract":"annual","priority":1,"quantity":9750}]},"flowed_before":[0]}]},`
  + `"draft":{"receipts":{"sage_basin":0,"antelope":0,"salt_dome":0},"deliveries":[]},"next_id":6}`

fn id_of_next_delivery(text: Str) -> Int? {
  var saved = try json.try_decode<Saved>(text)
  saved.add(sound_request().deliveries[0])
  saved.draft.deliveries.last()?.id
}

test "a desk from the first release is read, and written back as it was, with a serial number" {
  saved = json.decode<Saved>(first_release)
  expect saved.day.flowed(3) == 2_032
  expect json.encode(saved) == first_release.replace(`"next_id":6`, `"next_id":6,"serial":0`)
  expect id_of_next_delivery(first_release) == 6
}

test "a saved next id that a filing already has is raised" {
  stale = first_release.replace(`"next_id":6`, "\"next_id\":{each(-5, 1, 3, 4)}")
  expect id_of_next_delivery(stale) == 4
}

test "a draft can't bring in an id that was never given out" {
  var saved = Saved(monday_morning, Request())
  saved.revise(sound_request())
  expect saved.draft == Request()
}
