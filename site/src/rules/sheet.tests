import ./cycle { Cycle }
import ./helpers { day_at, revised, sound_request }

// The lines of the sheet for a revision that takes Lakeport City's 18,000 down to 9,750.
fn revision_lines(cycle: Cycle) -> List<Text> {
  var day = day_at(cycle)
  expect day.file(revised(sound_request(), 1, it => it.quantity = 9_750))
  text(day.date, day.filings[1]).replace("\"", "").lines().map(line => "{line}")
}

test "a sheet has a row for each delivery, with its fuel" {
  expect revision_lines(:intraday_1) == [
    "Gas day,Cycle,From,To,Contract,Priority,Put in,Fuel,Delivered",
    "2027-01-10,Intraday 1,Sage Basin,Lakeport City,Annual,1,10000,250,9750",
    "2027-01-10,Intraday 1,Sage Basin,Fairview Town,Annual,1,6094,94,6000",
    "2027-01-10,Intraday 1,Sage Basin,Mesa Power,Annual,3,7265,65,7200",
    "2027-01-10,Intraday 1,Antelope Plant,Elk River Power,Winter,2,12146,146,12000",
    "2027-01-10,Intraday 1,Sage Basin,Glassworks,Annual,4,4923,123,4800",
    "2027-01-10,Intraday 1,Antelope Plant,Fertilizer Works,Winter,5,6073,73,6000",
    "2027-01-10,Intraday 1,Salt Dome,Lakeport City,Peaking,2,7572,72,7500",
  ]
}

test "a revision's sheet names its own cycle" {
  expect Cycle.all.map(cycle => "{revision_lines(cycle)[1].split(',').list()[1]}")
    == ["Timely", "Evening", "Intraday 1", "Intraday 2", "Intraday 3"]
}
