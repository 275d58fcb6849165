import json
import ./day { Day }
import ./helpers { lakeport_at, new_day }

// A revision of none repeats the quantity, and a small one is at or just above what has flowed.
test "whatever an earlier release could file is accepted, and is saved as it would save it" (
  revisions: List<(Cycle, u16?)>,
) {
  var day = new_day(), quantity = 0, counted = 0, hour = 0
  for (cycle, drawn) in revisions.sorted_by(revision => Int(revision.0)) {
    day.advance(cycle)
    counted += ((quantity - counted) * (cycle.hours_gone - hour)).ceil_div(24 - hour)
    hour = cycle.hours_gone
    if drawn is some(more) { quantity = min(counted + Int(more) % 10_000, 22_000) }
    expect day.file(lakeport_at(quantity)) and day.filings.last()?.old_counts[0] == counted
  }

  expect json.try_decode<Day>(json.encode(day)) == day
}
