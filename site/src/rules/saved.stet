// All that's kept for one gas day: its filings, its draft, and the ids that have been given
// out. Each change is made to the newest saved value, which another tab may have just replaced.
import json { Json }
import time
import ./cycle { Cycle }
import ./day { Day }
import ./deadlines { CentralTime, cycle_at, first_date, has_closed, is_day_closed }
import ./refusal { Refusal }
import ./request { Delivery, Request }

must only panic explicitly

// The day's cycle is the last that the shipper chose or filed in. The clock may have taken it
// further.
//
// What has flowed is matched by id, so no id is given out twice. `last_id` is kept outside the
// draft, so that Undo can't turn it back.
pub type Saved {
  pub readonly day: Day,
  pub readonly draft: Request,
  last_id: Int,
  pub readonly serial: Int,

  // How many filings have been taken back. It tells a filing from a later one that's just the same.
  pub readonly taken_back: Int = 0,
}
  claim has_ids_up_to(@draft, @last_id)
  claim every filing in @day.filings { has_ids_up_to(filing.request, @last_id) }
  claim every method { @last_id >= old @last_id and @serial == old @serial }

  // Nothing changes the date, turns the cycle back or forgets what has flowed.
  claim every method { carries_on(old @day, @day) }

  // There's no way to clear or alter a filing but `take_back`, which is told the time.
  claim every method except [take_back] {
    keeps_filings(old @day, @day) and @taken_back == old @taken_back
  }

  // There's no way to add a filing but `file`, which is told the time.
  claim every method except [file] { @day.filings.size <= old @day.filings.size }

// A day can be erased and its date started again. The serial number tells those two apart.
pub data DayId { date: time.Date, serial: Int }

pub DayId is Json { is_saved = true }

pub fn Saved.id(self) -> DayId { DayId { date: @day.date, serial: @serial } }

// A day as the shipper saw it: which one it was, its cycle and its filings. Another tab may have
// changed it since, so a step that rests on it is given this, and does nothing if it differs. Some
// steps are given one more thing to compare, and no step compares anything else.
//
//   Step                 Days that it compares             Cycle          Also
//   Saved.replace_draft  its own                           as saved       the draft
//   Saved.file           its own                           by the clock   the draft
//   Saved.advance        its own                           as saved
//   Saved.take_back      its own                           as saved       `taken_back`
//   Days.start           the source, and any that it drops as saved
//   Days.start_over      those that it erases              as saved
//
// The clock saves nothing, so a cycle that closes counts as a difference only for filing.
pub data Seen { id: DayId, day: Day }

pub fn Saved.seen(self) -> Seen {
  claim result.id == DayId { date: @day.date, serial: @serial } and result.day == @day

  Seen { id: @id(), day: @day }
}

pub fn Saved.is_as(self, seen: Seen) -> Bool {
  claim result == (@seen() == seen)

  @id() == seen.id and @day == seen.day
}

fn has_ids_up_to(request: Request, last_id: Int) -> Bool {
  request.deliveries.all(delivery => delivery.id <= last_id)
}

spec fn carries_on(was: Day, after: Day) -> Bool {
  after.date == was.date
    and not was.cycle.is_after(after.cycle)
    and every id: Int { after.flowed(id) >= was.flowed(id) }
}

spec fn keeps_filings(was: Day, after: Day) -> Bool {
  was.filings.size <= after.filings.size and after.filings[..was.filings.size] == was.filings
}

// A Saved as it's written. Its `next_id` may be too low, since an earlier version let that happen.
pub data Written { day: Day, draft: Request, next_id: Int, serial: Int = 0, taken_back: Int = 0 }

pub Saved is StandIn {
  fn stand_in(self) -> Written {
    Written {
      day: @day,
      draft: @draft,
      next_id: @last_id.saturating_add(1),
      serial: @serial,
      taken_back: @taken_back,
    }
  }

  fn from_stand_in(take written: Written) -> Saved? { restored(written) }
}

pub Saved is Json { is_saved = true }

// A `next_id` that's too low is raised, since refusing the day would lose its filings.
fn restored(written: Written) -> Saved {
  claim result.day == written.day and result.draft == written.draft
  claim result.last_id >= written.next_id - 1 and result.serial == written.serial
  claim result.taken_back == written.taken_back

  var last_id = max(highest_id(written.draft), written.next_id.saturating_sub(1))
  for filing in written.day.filings { last_id = max(last_id, highest_id(filing.request)) }
  Saved {
    day: written.day,
    draft: written.draft,
    last_id,
    serial: written.serial,
    taken_back: written.taken_back,
  }
}

fn highest_id(request: Request) -> Int { request.deliveries.map(it => it.id).max() else 0 }

pub fn Saved.new(now: CentralTime, draft: Request) -> Saved {
  claim result.day.date == first_date(now) and result.day.cycle == cycle_at(result.day.date, now)
  claim result.day.filings == [] and result.draft == draft

  // It knows nothing of earlier filings, so its day is one on which they could have moved no gas.
  claim result.day.as_of(now).cycle.hours_gone == 0

  date = first_date(now) else panic("the device's clock is far off")
  started(DayId { date, serial: 0 }, now, draft)
}

pub fn started(id: DayId, now: CentralTime, draft: Request) -> Saved {
  claim result.id() == id and result.day.cycle == cycle_at(id.date, now)
  claim result.day.filings == [] and result.draft == draft

  Saved { day: Day(id.date).as_of(now), draft, last_id: highest_id(draft), serial: id.serial }
}

// Adds a delivery at the end of the draft, with an id of its own, unless the draft is full.
pub fn Saved.add(edit self, delivery: Delivery) {
  claim @last_id > old @last_id
  claim if old @draft.is_full() {
    @draft == old @draft
  } else {
    @draft.deliveries == old @draft.deliveries + [Delivery { ..delivery, id: @last_id }]
  }

  claim @draft.receipts == old @draft.receipts and @day == old @day

  // It's never taken for a delivery that was filed, even one that has since been withdrawn.
  claim every filing in @day.filings { filing.request.find(@last_id) is none }
  claim @day.flowed(@last_id) == 0

  @last_id += 1
  @draft.put(Delivery { ..delivery, id: @last_id })
}

// Replaces the draft, unless the new one has an id that was never given out.
pub fn Saved.revise(edit self, take draft: Request) {
  claim @draft == if has_ids_up_to(draft, @last_id) { draft } else { old @draft }
  claim @day == old @day

  if has_ids_up_to(draft, @last_id) { @draft = draft }
}

// `request` was worked out from the day and the draft that were seen, so it replaces no others.
pub fn Saved.replace_draft(edit self, seen: Seen, seen_draft: Request, take request: Request)
    fails Refusal {
  claim succeeds == old (@seen() == seen and @draft == seen_draft)
  claim @draft == if succeeds and has_ids_up_to(request, @last_id) { request } else { old @draft }
  claim @day == old @day

  if not @is_as(seen) or @draft != seen_draft { fail Refusal.changed }
  @revise(request)
}

// `seen` is in the cycle that the clock had given it, and `request` is the draft as it was seen.
pub fn Saved.file(edit self, seen: Seen, request: Request, now: CentralTime) fails Refusal {
  spec shown = seen.day
  spec is_as_seen = old (@id() == seen.id and @day.as_of(now) == shown and @draft == request)
  spec is_open = not has_closed(shown.date, shown.cycle, now)
  claim succeeds == (is_as_seen and is_open and shown.accepts(request))
  claim if succeeds {
    @day.standing() == request and @day.filings.last()?.cycle == shown.cycle
  } else {
    @day == old @day
  }

  claim @draft == old @draft and @day.cycle == if succeeds { shown.cycle } else { old @day.cycle }

  // Nothing is ever filed in a cycle that has closed, or in one that the shipper wasn't shown.
  claim every filing in @day.filings[old @day.filings.size..] {
    not has_closed(@day.date, filing.cycle, now)
      and (@day.date, filing.cycle) == (shown.date, shown.cycle)
  }

  // A closed day's filings never change.
  claim if is_day_closed(@day.date, now) { @day == old @day }

  // A revision never goes below what has flowed, whether the clock or the shipper moved the day on.
  claim if succeeds {
    every id: Int {
      (request.find(id)?.quantity else 0)
        >= max(old @day.as_of(now).flowed(id), old @day.flowed(id))
    }
  }

  var day = @day.as_of(now)
  if @id() != seen.id or day != seen.day or @draft != request { fail Refusal.changed }
  if has_closed(day.date, day.cycle, now) { fail Refusal.not_allowed }
  if not day.file(request) { fail Refusal.not_allowed }
  @day = day
}

pub fn Saved.advance(edit self, seen: Seen, cycle: Cycle) fails Refusal {
  claim succeeds == old (@seen() == seen and cycle.is_after(@day.cycle))
  claim @day.cycle == if succeeds { cycle } else { old @day.cycle }
  claim @day.filings == old @day.filings and @draft == old @draft

  if not @is_as(seen) { fail Refusal.changed }
  if not cycle.is_after(@day.cycle) { fail Refusal.not_allowed }
  @day.advance(cycle)
}

// `seen` and `seen_taken_back` are from when the question named the day's latest filing.
pub fn Saved.take_back(edit self, seen: Seen, seen_taken_back: Int, now: CentralTime)
    fails Refusal {
  spec was = old @day
  spec is_open = not is_day_closed(was.date, now)
  spec is_as_seen = old (@seen() == seen and @taken_back == seen_taken_back)
  claim succeeds == (is_open and is_as_seen and was.as_of(now).can_take_back())

  // Only the filing that was named goes.
  claim if fails {
    identical(self, old self)
  } else {
    was == seen.day and @day.filings == was.filings[..was.filings.size - 1]
  }

  // So one question takes back one filing, even if the same is then filed again.
  claim if succeeds { @taken_back == seen_taken_back + 1 }

  claim @draft == old @draft and @day.as_of(now).cycle == was.as_of(now).cycle
  claim if was.can_take_back() { @day.cycle == was.cycle }

  // A closed day's filings never change.
  claim if not is_open { @day == was }

  // What has flowed stays just as it is, even if it was the clock that moved the day on.
  claim every id: Int { @day.as_of(now).flowed(id) == was.as_of(now).flowed(id) }

  if is_day_closed(@day.date, now) { fail Refusal.day_closed(@day.date) }
  if not @is_as(seen) or @taken_back != seen_taken_back { fail Refusal.filings_changed(@day.date) }

  var day = @day.as_of(now)
  if day.latest_has_moved_gas() { fail Refusal.moved_gas(@day.filings.size) }
  if not day.take_back() { fail Refusal.held_gas_back(@day.filings.size) }

  // Two amounts can round alike in the clock's cycle, and not in the earlier one that's saved. Only
  // then is the clock's saved, so that setting the clock back can't show a figure that has changed.
  if not @day.take_back() { @day = day }
  @taken_back += 1
}
