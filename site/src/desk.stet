// The shipper's desk: the gas days that are saved in the browser, and the one that this tab shows.
// Other files change them only through the functions here.
import json
import time
import ./desk/clock
import ./desk/history
import ./desk/notices
import ./desk/store
import ./desk/timekeeper
import ./rules/cutback { Restriction }
import ./rules/cycle { Cycle }
import ./rules/day { Day }
import ./rules/days { Days, Named, Refusal, Start }
import ./rules/deadlines { CentralTime, has_closed, is_day_closed }
import ./rules/fuel { Quantity }
import ./rules/network { Source }
import ./rules/problems { Problem }
import ./rules/request { Delivery, Request }
import ./rules/saved { DayId, Saved }

const choice_key = "shown day"

// The day that this tab showed before it was reloaded.
var remembered = json.try_decode<DayId>(Storage.get(:session, choice_key) else "")

pub var chosen = shown_for(@remembered?.date).id()

pub live shown = shown_for(@chosen.date)
pub live is_erased = @shown.id() != @chosen

pub live shown_time = clock.time_for(@shown.id())
pub live today = @shown.day.as_of(@shown_time)
pub live is_closed = is_day_closed(@today.date, @shown_time)
pub live draft = @shown.draft
pub live open_problems = problems.all(@draft, @today)
pub live is_filed = @today.standing() == @draft

// An empty request is worth filing only to withdraw an earlier one.
live has_news = not @is_filed and not (@draft.deliveries.is_empty() and @today.filings.is_empty())

pub live can_file = @has_news and @open_problems.is_empty() and not @is_closed
pub live is_first_visit = store.is_first_visit(@today.date)
pub live can_undo = history.can_undo(@chosen)
pub live can_redo = history.can_redo(@chosen)

// The day on that date, or else the one that a new tab would show.
fn shown_for(date: time.Date?) -> Saved {
  if date is some(wanted) and store.days.on(wanted) is some(saved) { return saved }
  store.days.opening(clock.now) else panic("the shelf always has a day")
}

pub fn choose(id: DayId) { @chosen = id }

task report_missing_choice {
  if @remembered is some(id) and id != @chosen {
    notices.alert(notices.erased_before_reload(id.date))
  }
}

// A first visit's day isn't kept until it's changed, so there'd be nothing to come back to.
task remember_choice {
  restart on @chosen, @is_first_visit

  _ = Storage.set(:session, choice_key, if @is_first_visit { none } else { json.encode(@chosen) })
}

pub fn leave_erased_day() {
  notices.alert(notices.erased_while_shown(@chosen.date, @today.date))
  choose(@shown.id())
}

// Takes a step that adds the day on `date` to the newest saved days, and then shows that day.
fn open_day(date: time.Date, step: fn(edit Days, CentralTime) fails Refusal) -> Bool {
  timekeeper.read_clock()
  store.change_days(days => step(edit days, clock.now)) catch refusal {
    notices.warn(notices.why_not_opened(refusal, date))
    return false
  }

  choose(shown_for(date).id())
  true
}

pub fn start_day(start: Start) -> Bool {
  open_day(start.date, (edit days, now) => days.start(start, now))
}

// `date` and `erased` are what the question named.
pub fn start_over(date: time.Date, erased: [Named], draft: Request) -> Bool {
  open_day(date, (edit days, now) => days.start_over(date, erased, draft, now))
}

// Makes a change as one step for Undo. Returns false if it left the draft as it was.
fn take_step(change: pure fn(edit Saved)) -> Bool {
  var before = Request()
  is_done = store.change_day(@chosen, saved => {
    before = saved.draft
    change(edit saved)
    true
  })

  if not is_done or before == @draft { return false }
  history.record(@chosen, before)
  true
}

// An entry in one field is made to the newest draft, so that it joins another tab's changes.
fn revise(change: pure fn(edit Request)) {
  _ = take_step(saved => {
    var request = saved.draft
    change(edit request)
    saved.revise(request)
  })
}

// `request` was worked out from the draft and the day that are showing, so it replaces no others.
fn replace_draft(take request: Request) -> Bool {
  (day, seen) = (@shown.day, @draft)
  store.change_day(@chosen, saved => {
    if saved.day != day or saved.draft != seen { return false }
    saved.revise(request)
    true
  })
}

// Replaces the draft, as one step for Undo.
fn step_to(take request: Request) -> Bool {
  before = @draft
  if not replace_draft(request) { return false }
  if before != @draft { history.record(@chosen, before) }
  true
}

pub fn undo() {
  _ = replace_draft(history.step_back(@chosen, @draft) else return)
}

pub fn redo() {
  _ = replace_draft(history.step_forward(@chosen, @draft) else return)
}

// The delivery is given an id of its own. Returns false if the request is full.
pub fn add_delivery(delivery: Delivery) -> Bool { take_step(saved => saved.add(delivery)) }

pub fn change_delivery(id: Int, change: pure fn(edit Delivery)) {
  shown_route = @draft.find(id)?.route
  revise(request => {
    // Another tab may have removed it, or saved the example over a day that it couldn't read.
    var delivery = request.find(id) else return
    if delivery.route != shown_route { return }
    change(edit delivery)
    request.put(delivery)
  })
}

pub fn remove_delivery(id: Int) {
  var request = @draft
  request.remove(id)
  _ = step_to(request)
}

pub fn set_receipt(source: Source, quantity: Quantity) {
  revise(request => request.receipts.set(source, quantity))
}

pub fn balance() { revise(request => request.balance()) }

pub fn mend(problem: Problem) {
  var request = @draft
  problems.mend(edit request, problem, @today)
  _ = step_to(request)
}

pub fn cut_back(restriction: Restriction) -> Bool {
  step_to(cutback.cut_back(@draft, @today, restriction))
}

pub fn discard_changes() { _ = step_to(@today.standing() else return) }

pub fn file(shown: Day) {
  if not @can_file { return }
  request = @draft
  timekeeper.read_clock(unless: @chosen)
  filed_at = @shown_time
  if has_closed(shown.date, shown.cycle, filed_at) {
    closed = notices.cycle_closed(shown.date, shown.cycle)
    stands = notices.where_it_stands(@chosen.date, clock.open_cycle(@shown))
    notices.warn("{closed}, so nothing was filed. {stands}")
    return
  }

  _ = store.change_day(@chosen, saved => saved.file(shown, request, filed_at))
}

pub fn advance(shown: Named, cycle: Cycle) -> Bool {
  store.change_day(shown.id, saved => saved.advance(shown.day, cycle))
}

// Tells the shipper why, if the answer is no.
pub fn can_take_back(shown: Saved) -> Bool { after_taking_back(shown) is not none }

// `shown` is the day as it was when the question named its latest filing.
pub fn take_back(shown: Saved) { store.put(after_taking_back(shown) else return) }

// The newest saved copy of a day, without that filing. If it has to stay, the page says why.
fn after_taking_back(shown: Saved) -> Saved? {
  timekeeper.refresh()
  var saved: Saved = store.days.find(shown.id()) else {
    notices.warn(notices.erased_elsewhere)
    return none
  }

  // This tab's copy can never be saved, so the filing would only seem to go.
  if store.is_overtaken(shown.day.date) {
    notices.warn(notices.overtaken)
    return none
  }

  saved.take_back(shown, clock.time_for(shown.id())) catch obstacle {
    notices.warn(notices.why_it_stays(obstacle, shown.day))
    return none
  }

  saved
}
