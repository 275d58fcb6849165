import ./day { Day }
import ./helpers { day_at, lakeport_at }

test "a saved day that breaks a rule isn't loaded" {
  saved = json.encode(day_at(:intraday_1))
  expect json.try_decode<Day>(saved) == day_at(:intraday_1)
  expect json.try_decode<Day>(saved.replace("18219", "18220")) is none
  expect json.try_decode<Day>(saved.replace("peaking", "winter")) is none
}

test "a saved day whose filings disagree about what has flowed isn't loaded" {
  var day = day_at(:intraday_1)
  expect day.file(lakeport_at(5_650))
  day.advance(:intraday_3)
  saved = json.encode(day)
  expect json.try_decode<Day>(saved) == day
  expect json.try_decode<Day>(saved.replace("[3750,", each("[3749,", "[3751,"))) is none
  expect json.try_decode<Day>(saved.replace("timely", "intraday_2")) is none
  expect json.try_decode<Day>(json.encode(day_at(:timely)).replace("[0,", "[1,")) is none
}

test "a saved day whose revision is below what had flowed isn't loaded" {
  (quantity, is_loaded) = each((3_750, true), (3_749, false))
  revision = Filing {
    cycle: :intraday_1,
    request: lakeport_at(quantity),
    old_counts: [quantity, 1_250, 1_500, 2_500, 1_000, 1_250, 1_563],
  }

  saved = json.encode(day_at(:intraday_1)).replace("0]}]", "0]},{json.encode(revision)}]")
  expect (json.try_decode<Day>(saved)?.filings.size == 2) == is_loaded
}
