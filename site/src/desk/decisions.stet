// The steps that Undo doesn't cover: filing, moving on, taking back, starting a day and starting
// over. None of them joins another tab's work. Each is given the day as the shipper saw it, and
// rules/saved.stet says what has to be the same. If a step is refused, the page says why.
import time
import ../rules/cycle { Cycle }
import ../rules/days { Days, Start }
import ../rules/deadlines { has_closed }
import ../rules/refusal { Refusal }
import ../rules/request { Request }
import ../rules/saved { DayId, Saved, Seen }
import ./clock
import ./notices
import ./shown
import ./store
import ./timekeeper

// Files the draft that's showing.
pub fn file(seen: Seen) {
  if not shown.can_file { return }
  (date, cycle, request) = (seen.day.date, seen.day.cycle, shown.draft)
  timekeeper.read_clock(unless: seen.id)
  now = shown.now
  if has_closed(date, cycle, now) {
    notices.warn(notices.too_late_to_file(date, cycle, clock.open_cycle(shown.as_saved)))
    return
  }

  _ = change_day(seen.id, saved => saved.file(seen, request, now))
}

pub fn advance(seen: Seen, cycle: Cycle) -> Bool {
  change_day(seen.id, saved => saved.advance(seen, cycle))
}

pub fn take_back(seen: Seen, seen_taken_back: Int) {
  timekeeper.read_clock()
  _ = change_day(seen.id, saved => remove_latest_filing(edit saved, seen, seen_taken_back))
}

// Fails just as `take_back` would be refused, but takes nothing back and says nothing of that.
pub fn rehearse_take_back(seen: Seen, seen_taken_back: Int) fails Refusal {
  timekeeper.read_clock()
  var saved = store.newest(seen.id)
  remove_latest_filing(edit saved, seen, seen_taken_back)
}

fn remove_latest_filing(edit saved: Saved, seen: Seen, seen_taken_back: Int) fails Refusal {
  // This tab's copy can never be saved, so the filing would only seem to go.
  if store.is_overtaken(seen.id.date) { fail Refusal.overtaken }
  saved.take_back(seen, seen_taken_back, clock.time_for(seen.id))
}

// Takes a step on one day. Returns false if it was refused.
fn change_day(id: DayId, step: fn(edit Saved) fails Refusal) -> Bool {
  {
    var saved = store.newest(id)
    step(edit saved)
    store.put(saved)
    true
  } catch refusal {
    notices.report(refusal)
    false
  }
}

pub fn start_day(start: Start) -> Bool {
  open_day(start.date, days => days.start(start, clock.now))
}

// `date` and `erased` are what the question named.
pub fn start_over(date: time.Date, erased: [Seen], draft: Request) -> Bool {
  open_day(date, days => days.start_over(date, erased, draft, clock.now))
}

// Takes a step that adds the day on `date`, and then shows that day.
fn open_day(date: time.Date, step: fn(edit Days) fails Refusal) -> Bool {
  timekeeper.read_clock()
  var changed = store.newest_days()
  step(edit changed) catch refusal {
    notices.report(refusal)
    return false
  }

  store.put_days(changed)
  shown.choose(store.days.on(date)?.id() else panic("that day was just started"))
  true
}
