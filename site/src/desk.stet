// The shipper's desk: the gas days that are saved in the browser, and the one that this tab shows.
// Other files change them only through the functions here.
import json
import router
import storage
import tab
import time
import extra/undo
import ./desk/notices
import ./device { DeviceClock }
import ./rules/cutback { Restriction }
import ./rules/cycle { Cycle }
import ./rules/day { Day }
import ./rules/days { Days, Named, Refusal, Start }
import ./rules/deadlines { CentralTime, has_closed, is_day_closed }
import ./rules/fuel { Quantity }
import ./rules/network { Source }
import ./rules/problems { Problem }
import ./rules/request { Delivery, Request }
import ./rules/saved { DayId, Saved }
import ./shelf { Shelf }

// Every due time is a whole number of these, so the page reads the clock just as a cycle closes.
const clock_step = 5s

const choice_key = "shown day"

pub var now = device.central_time()

// The time that each day had reached before the clock was set back.
var reached = Map<DayId, CentralTime>()

var store = Shelf(@now)
var histories = Map<DayId, undo.History<Request>>()

live other_tabs = storage.watch(shelf.prefix, on.outside_change: catch_up())
live earlier_release = storage.watch(shelf.earlier_key, on.outside_change: catch_up())

// The day that this tab showed before it was reloaded.
var remembered = json.try_decode<DayId>(Storage.get(:session, choice_key) else "")

pub var chosen = shown_for(@remembered?.date).id()

pub live days = @store.days
pub live shown = shown_for(@chosen.date)
pub live is_erased = @shown.id() != @chosen

// The clock saves nothing, so it can't race another tab, fill the storage or replace a lost day.
pub live shown_time = time_for(@shown.id())
pub live today = @shown.day.as_of(@shown_time)
pub live is_closed = is_day_closed(@today.date, @shown_time)
pub live draft = @shown.draft
pub live open_problems = problems.all(@draft, @today)
pub live is_filed = @today.standing() == @draft

// An empty request is worth filing only to withdraw an earlier one.
live has_news = not @is_filed and not (@draft.deliveries.is_empty() and @today.filings.is_empty())

pub live can_file = @has_news and @open_problems.is_empty() and not @is_closed
pub live is_first_visit = @store.is_first_visit(@today.date)
pub live can_undo = @histories.get(@chosen)?.can_undo() else false
pub live can_redo = @histories.get(@chosen)?.can_redo() else false

// A tab that was already open loses nothing, since it keeps the last copy that it could read.
pub fn has_lost(date: time.Date) -> Bool { @store.is_lost(date) }

// Storage is full or refused, so the latest changes are only in this page.
pub live is_unsaved = @store.is_unsaved()

pub fn has_unsaved(date: time.Date) -> Bool { @store.has_unsaved(date) }

// The day on that date, or else the one that a new tab would show.
fn shown_for(date: time.Date?) -> Saved {
  if date is some(wanted) and @store.days.on(wanted) is some(saved) { return saved }
  @store.days.opening(@now) else panic("the shelf always has a day")
}

// Setting the clock back doesn't turn this back.
fn time_for(id: DayId) -> CentralTime {
  if @reached.get(id) is some(latest) and latest.is_after(@now) { latest } else { @now }
}

pub fn choose(id: DayId) { @chosen = id }

task report_missing_choice {
  if @remembered is some(id) and id != @chosen {
    notices.alert(notices.erased_before_reload(id.date))
  }
}

// A first visit's day isn't kept until it's changed, so there'd be nothing to come back to.
task remember_choice {
  restart on @chosen, @is_first_visit

  _ = Storage.set(:session, choice_key, if @is_first_visit { none } else { json.encode(@chosen) })
}

pub fn leave_erased_day() {
  notices.alert(notices.erased_while_shown(@chosen.date, @today.date))
  choose(@shown.id())
}

task hold_unsaved_work {
  run while @is_unsaved

  await router.ask_before_leaving("Leave, and lose the work that isn't saved?")
}

// One long sleep wouldn't do, since it doesn't count the time for which the device is asleep.
task follow_the_clock {
  run while tab.visible

  loop {
    woken = DeviceClock.now()
    read_clock()
    await sleep(woken.round_down(clock_step) + clock_step - woken)
  }
}

// Tells of each day whose cycle has closed, unless the caller has its own words for that day.
fn read_clock(unless: DayId? = none) {
  reading = device.central_time()
  if reading == @now { return }
  if @now.is_after(reading) {
    @reached = Map.of(@days.kept, saved => (saved.id(), time_for(saved.id())))
  }

  were_open = @days.kept.filter_map(saved => (saved.id(), try open_cycle(saved.id())))
  @now = reading
  for (id, cycle) in were_open {
    if id != unless and open_cycle(id) != cycle {
      closed = notices.cycle_closed(id.date, cycle)
      notices.warn("{closed}. {notices.where_it_stands(id.date, open_cycle(id))}")
    }
  }
}

// The cycle that a kept day is in, or none once it has closed.
pub fn open_cycle(id: DayId) -> Cycle? {
  if is_day_closed(id.date, time_for(id)) { return none }
  (try @days.find(id)).day.as_of(time_for(id)).cycle
}

// Takes in other tabs' work, which Undo mustn't erase.
fn catch_up() {
  changed = @store.catch_up(@now)
  @histories.retain((id, _) => not changed.has(id.date))
}

// A tab that was asleep or frozen is behind both the clock and the other tabs.
pub fn refresh() {
  read_clock()
  catch_up()
}

pub fn save_again() {
  catch_up()
  @store.save()
}

// Makes a change to the newest saved copy of one day. `change` returns false if it found that the
// day wasn't as the shipper had seen it. The page then shows what's new.
fn change_day(id: DayId, change: fn(edit Saved) -> Bool) -> Bool {
  catch_up()
  before = @days.find(id) else {
    notices.warn(notices.erased_elsewhere)
    return false
  }

  var saved: Saved = before
  if not change(edit saved) {
    notices.warn(notices.changed_elsewhere)
    return false
  }

  if saved != before { @store.put(saved) }
  true
}

// Takes a step that adds the day on `date` to the newest saved days, and then shows that day.
fn open_day(date: time.Date, step: fn(edit Days, CentralTime) fails Refusal) -> Bool {
  refresh()
  var changed = @days
  step(edit changed, @now) catch refusal {
    notices.warn(notices.why_not_opened(refusal, date))
    return false
  }

  @histories.retain((id, _) => changed.find(id) is not none)
  @store.replace(changed)
  choose(shown_for(date).id())
  true
}

pub fn start_day(start: Start) -> Bool {
  open_day(start.date, (edit days, now) => days.start(start, now))
}

// `date` and `erased` are what the question named.
pub fn start_over(date: time.Date, erased: [Named], draft: Request) -> Bool {
  open_day(date, (edit days, now) => days.start_over(date, erased, draft, now))
}

fn record_step(take before: Request) {
  @histories.get_or_insert(@chosen, undo.History<Request>.new()).record(before)
}

// Makes a change as one step for Undo. Returns false if it left the draft as it was.
fn take_step(change: pure fn(edit Saved)) -> Bool {
  var before = Request()
  is_done = change_day(@chosen, saved => {
    before = saved.draft
    change(edit saved)
    true
  })

  if not is_done or before == @draft { return false }
  record_step(before)
  true
}

// An entry in one field is made to the newest draft, so that it joins another tab's changes.
fn revise(change: pure fn(edit Request)) {
  _ = take_step(saved => {
    var request = saved.draft
    change(edit request)
    saved.revise(request)
  })
}

// `request` was worked out from the draft and the day that are showing, so it replaces no others.
fn replace_draft(take request: Request) -> Bool {
  (day, seen) = (@shown.day, @draft)
  change_day(@chosen, saved => {
    if saved.day != day or saved.draft != seen { return false }
    saved.revise(request)
    true
  })
}

// Replaces the draft, as one step for Undo.
fn step_to(take request: Request) -> Bool {
  before = @draft
  if not replace_draft(request) { return false }
  if before != @draft { record_step(before) }
  true
}

pub fn undo() {
  var request = @draft
  if @can_undo and @histories[@chosen].undo(edit request) { _ = replace_draft(request) }
}

pub fn redo() {
  var request = @draft
  if @can_redo and @histories[@chosen].redo(edit request) { _ = replace_draft(request) }
}

// The delivery is given an id of its own. Returns false if the request is full.
pub fn add_delivery(delivery: Delivery) -> Bool { take_step(saved => saved.add(delivery)) }

pub fn change_delivery(id: Int, change: pure fn(edit Delivery)) {
  shown_route = @draft.find(id)?.route
  revise(request => {
    // Another tab may have removed it, or saved the example over a day that it couldn't read.
    var delivery = request.find(id) else return
    if delivery.route != shown_route { return }
    change(edit delivery)
    request.put(delivery)
  })
}

pub fn remove_delivery(id: Int) {
  var request = @draft
  request.remove(id)
  _ = step_to(request)
}

pub fn set_receipt(source: Source, quantity: Quantity) {
  revise(request => request.receipts.set(source, quantity))
}

pub fn balance() { revise(request => request.balance()) }

pub fn mend(problem: Problem) {
  var request = @draft
  problems.mend(edit request, problem, @today)
  _ = step_to(request)
}

pub fn cut_back(restriction: Restriction) -> Bool {
  step_to(cutback.cut_back(@draft, @today, restriction))
}

pub fn discard_changes() { _ = step_to(@today.standing() else return) }

pub fn file(shown: Day) {
  if not @can_file { return }
  request = @draft
  read_clock(unless: @chosen)
  filed_at = @shown_time
  if has_closed(shown.date, shown.cycle, filed_at) {
    closed = notices.cycle_closed(shown.date, shown.cycle)
    stands = notices.where_it_stands(@chosen.date, open_cycle(@chosen))
    notices.warn("{closed}, so nothing was filed. {stands}")
    return
  }

  _ = change_day(@chosen, saved => saved.file(shown, request, filed_at))
}

pub fn advance(shown: Named, cycle: Cycle) -> Bool {
  change_day(shown.id, saved => saved.advance(shown.day, cycle))
}

// Tells the shipper why, if the answer is no.
pub fn can_take_back(shown: Saved) -> Bool { after_taking_back(shown) is not none }

// `shown` is the day as it was when the question named its latest filing.
pub fn take_back(shown: Saved) { @store.put(after_taking_back(shown) else return) }

// The newest saved copy of a day, without that filing. If it has to stay, the page says why.
fn after_taking_back(shown: Saved) -> Saved? {
  refresh()
  var saved: Saved = @days.find(shown.id()) else {
    notices.warn(notices.erased_elsewhere)
    return none
  }

  // This tab's copy can never be saved, so the filing would only seem to go.
  if @store.is_overtaken(shown.day.date) {
    notices.warn(notices.overtaken)
    return none
  }

  saved.take_back(shown, time_for(shown.id())) catch obstacle {
    notices.warn(notices.why_it_stays(obstacle, shown.day))
    return none
  }

  saved
}
