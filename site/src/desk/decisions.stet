// The steps that Undo doesn't cover: filing, moving on, taking back, starting a day and starting
// over.
import time
import ../rules/cycle { Cycle }
import ../rules/day { Day }
import ../rules/days { Days, Refusal, Start }
import ../rules/deadlines { CentralTime, has_closed }
import ../rules/request { Request }
import ../rules/saved { Saved, Seen }
import ./clock
import ./notices
import ./shown
import ./store
import ./timekeeper

pub fn file(seen: Seen) {
  if not shown.can_file { return }
  request = shown.draft
  timekeeper.read_clock(unless: seen.id)
  filed_at = shown.now
  if has_closed(seen.day.date, seen.day.cycle, filed_at) {
    closed = notices.cycle_closed(seen.day.date, seen.day.cycle)
    stands = notices.where_it_stands(seen.id.date, clock.open_cycle(shown.as_saved))
    notices.warn("{closed}, so nothing was filed. {stands}")
    return
  }

  _ = store.change_day(seen.id, saved => saved.file(seen, request, filed_at))
}

pub fn advance(seen: Seen, cycle: Cycle) -> Bool {
  store.change_day(seen.id, saved => saved.advance(seen, cycle))
}

// Tells the shipper why, if the answer is no.
pub fn can_take_back(seen: Seen, seen_taken_back: Int) -> Bool {
  after_taking_back(seen, seen_taken_back) is not none
}

// `seen` is the day as it was when the question named its latest filing.
pub fn take_back(seen: Seen, seen_taken_back: Int) {
  store.put(after_taking_back(seen, seen_taken_back) else return)
}

// The newest saved copy of a day, without that filing. If it has to stay, the page says why.
fn after_taking_back(seen: Seen, seen_taken_back: Int) -> Saved? {
  timekeeper.refresh()
  var saved: Saved = store.days.find(seen.id) else {
    notices.warn(notices.erased_elsewhere)
    return none
  }

  // This tab's copy can never be saved, so the filing would only seem to go.
  if store.is_overtaken(seen.day.date) {
    notices.warn(notices.overtaken)
    return none
  }

  saved.take_back(seen, seen_taken_back, clock.time_for(seen.id)) catch obstacle {
    notices.warn(notices.why_it_stays(obstacle, seen.day))
    return none
  }

  saved
}

// Takes a step that adds the day on `date` to the newest saved days, and then shows that day.
fn open_day(date: time.Date, step: fn(edit Days, CentralTime) fails Refusal) -> Bool {
  timekeeper.read_clock()
  store.change_days(days => step(edit days, clock.now)) catch refusal {
    notices.warn(notices.why_not_opened(refusal, date))
    return false
  }

  shown.choose(store.days.on(date)?.id() else panic("that day was just started"))
  true
}

pub fn start_day(start: Start) -> Bool {
  open_day(start.date, (edit days, now) => days.start(start, now))
}

// `date` and `erased` are what the question named.
pub fn start_over(date: time.Date, erased: [Seen], draft: Request) -> Bool {
  open_day(date, (edit days, now) => days.start_over(date, erased, draft, now))
}
