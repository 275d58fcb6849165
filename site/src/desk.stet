// The shipper's desk: the gas day and the draft for it, which are saved in the browser. Other files
// change them only through the functions here.
import json
import router
import storage
import tab
import time
import extra/undo
import widgets/toasts
import ./device { DeviceClock }
import ./rules/cutback { Restriction }
import ./rules/cycle { Cycle }
import ./rules/day { Day }
import ./rules/deadlines { first_date, has_closed, is_day_closed, next_date }
import ./rules/example
import ./rules/fuel { Quantity }
import ./rules/network { Source }
import ./rules/problems { Problem }
import ./rules/request { Delivery, Request }
import ./rules/saved { Saved }

// Every due time is a whole number of these, so the page reads the clock just as a cycle closes.
const clock_step = 5s

const date_has_passed = "That's no longer the day to start, so nothing was done. Try again."

// Setting the clock back doesn't turn this back, until another day is started.
pub var now = device.central_time()

var history = undo.History<Request>.new()

// Earlier releases kept the desk in :local. It's left there, and stands in until the first save.
var earlier_text = if Storage.get(:unsent, "desk") is none {
  Storage.get(:local, "desk")
} else {
  none
}

var earlier_desk = json.try_decode<Saved>(@earlier_text else "")
var first_visit = Saved(@now, example.request())

// :unsent is the one area that outlasts a browser that's killed.
live store = storage.slot(
  "desk",
  @earlier_desk else @first_visit,
  area: :unsent,
  shows_notice: false,
  on.outside_change: @history.clear(),
)

// The clock saves nothing, so it can't race another tab, fill the storage or replace a lost desk.
pub live saved_day = @store.value.day
pub live today = @saved_day.as_of(@now)
pub live is_closed = is_day_closed(@today.date, @now)
pub live draft = @store.value.draft
pub live open_problems = problems.all(@draft, @today)
pub live is_filed = @today.standing() == @draft

// An empty request is worth filing only to withdraw an earlier one.
live has_news = not @is_filed and not (@draft.deliveries.is_empty() and @today.filings.is_empty())

pub live can_file = @has_news and @open_problems.is_empty() and not @is_closed
pub live is_first_visit = @store.found is none and @earlier_desk is none
pub live can_undo = @history.can_undo()
pub live can_redo = @history.can_redo()

// A tab that was already open loses nothing, since it keeps the last desk that it could read.
pub live is_lost = @is_first_visit and (@store.is_unreadable or @earlier_text is not none)

// Storage is full or refused, so the latest changes are only in this page.
pub live is_unsaved = @store.has_failed

task hold_unsaved_work {
  run while @is_unsaved

  await router.ask_before_leaving("Leave, and lose the work that isn't saved?")
}

// One long sleep wouldn't do, since it doesn't count the time for which the device is asleep.
task follow_the_clock {
  run while tab.visible

  loop {
    woken = DeviceClock.now()
    (cycle, was_closed) = (@today.cycle, @is_closed)
    read_clock()
    if (@today.cycle, @is_closed) != (cycle, was_closed) {
      warn("{cycle.label} has closed. {where_it_stands()}")
    }

    await sleep(woken.round_down(clock_step) + clock_step - woken)
  }
}

fn read_clock() {
  reading = device.central_time()
  if reading.is_after(@now) { @now = reading }
}

pub fn save_again() {
  @store.change(_ => {})
}

fn where_it_stands() -> Text {
  if @is_closed { "This gas day is closed." } else { "The day is now in {@today.cycle.label}." }
}

fn warn(notice: Str) { toasts.show(notice, kind: :warning, duration: 10s) }

// `change` returns false if it found that the desk wasn't as the shipper had seen it. The page then
// shows what's new.
fn change_as_shown(change: pure fn(edit Saved) -> Bool) -> Bool {
  is_done = @store.change(saved => change(edit saved))
  if not is_done {
    warn("Another tab had changed this, so nothing was done. Check it, and try again.")
  }

  is_done
}

// `date` is the one that the question named.
pub fn start_over(shown: Day, date: time.Date, draft: Request) -> Bool {
  reading = device.central_time()
  if date != first_date(reading) {
    warn(date_has_passed)
    return false
  }

  if not change_as_shown(saved => saved.day == shown) { return false }
  @store.set(Saved(reading, draft))
  @now = reading
  @history.clear()
  true
}

// Makes a change as one step for Undo. Returns false if it left the draft as it was.
fn take_step(change: pure fn(edit Saved)) -> Bool {
  before = @store.change(saved => {
    unchanged = copy saved.draft
    change(edit saved)
    unchanged
  })

  if before == @draft { return false }
  @history.record(before)
  true
}

// An entry in one field is made to the newest draft, so that it joins another tab's changes.
fn revise(change: pure fn(edit Request)) {
  _ = take_step(saved => {
    var request = saved.draft
    change(edit request)
    saved.revise(request)
  })
}

// `request` was worked out from the draft and the day that are showing, so it replaces no others.
fn replace_draft(take request: Request) -> Bool {
  (day, shown) = (@saved_day, @draft)
  change_as_shown(saved => {
    if saved.day != day or saved.draft != shown { return false }
    saved.revise(request)
    true
  })
}

// Replaces the draft, as one step for Undo.
fn step_to(take request: Request) -> Bool {
  before = @draft
  if not replace_draft(request) { return false }
  if before != @draft { @history.record(before) }
  true
}

pub fn undo() {
  var request = @draft
  if @history.undo(edit request) { _ = replace_draft(request) }
}

pub fn redo() {
  var request = @draft
  if @history.redo(edit request) { _ = replace_draft(request) }
}

// The delivery is given an id of its own. Returns false if the request is full.
pub fn add_delivery(delivery: Delivery) -> Bool { take_step(saved => saved.add(delivery)) }

pub fn change_delivery(id: Int, change: pure fn(edit Delivery)) {
  shown_route = @draft.find(id)?.route
  revise(request => {
    // Another tab may have removed it, or started over and given its id to another.
    var delivery = request.find(id) else return
    if delivery.route != shown_route { return }
    change(edit delivery)
    request.put(delivery)
  })
}

pub fn remove_delivery(id: Int) {
  var request = @draft
  request.remove(id)
  _ = step_to(request)
}

pub fn set_receipt(source: Source, quantity: Quantity) {
  revise(request => request.receipts.set(source, quantity))
}

pub fn balance() { revise(request => request.balance()) }

pub fn mend(problem: Problem) {
  var request = @draft
  problems.mend(edit request, problem, @today)
  _ = step_to(request)
}

pub fn cut_back(restriction: Restriction) -> Bool {
  step_to(cutback.cut_back(@draft, @today, restriction))
}

pub fn discard_changes() { _ = step_to(@today.standing() else return) }

pub fn file(shown: Day) {
  if not @can_file { return }
  request = @draft
  read_clock()
  filed_at = @now
  if has_closed(shown.date, shown.cycle, filed_at) {
    warn("{shown.cycle.label} has closed, so nothing was filed. {where_it_stands()}")
    return
  }

  _ = change_as_shown(saved => saved.file(shown, request, filed_at))
}

pub fn advance(shown: Day, cycle: Cycle) -> Bool {
  change_as_shown(saved => saved.advance(shown, cycle))
}

pub fn start_day(shown: Day, date: time.Date) -> Bool {
  reading = device.central_time()
  if date != next_date(shown.date, reading) {
    warn(date_has_passed)
    return false
  }

  if not change_as_shown(saved => saved.start_day(shown, date, reading)) { return false }
  @now = reading
  true
}
