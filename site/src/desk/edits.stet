// Changes to the shown day's draft. Another tab may have changed that day unseen, and so there are
// two kinds. An entry says just what to change, so it joins that tab's work. A replacement was
// worked out from all that was showing, so it's refused.
import ../rules/cutback { Restriction }
import ../rules/fuel { Quantity }
import ../rules/network { Source }
import ../rules/problems { Problem }
import ../rules/request { Delivery, Request }
import ../rules/saved { Saved, Seen }
import ./history
import ./notices
import ./shown
import ./store

// The delivery is given an id of its own. Returns false if the request is full.
pub fn add_delivery(delivery: Delivery) -> Bool { join(saved => saved.add(delivery)) }

pub fn change_delivery(id: Int, change: pure fn(edit Delivery)) {
  shown_route = shown.draft.find(id)?.route
  join_in_draft(request => {
    // Another tab may have removed it, or saved the example over a day that it couldn't read.
    var delivery = request.find(id) else return
    if delivery.route != shown_route { return }
    change(edit delivery)
    request.put(delivery)
  })
}

pub fn set_receipt(source: Source, quantity: Quantity) {
  join_in_draft(request => request.receipts.set(source, quantity))
}

pub fn balance() { join_in_draft(request => request.balance()) }

pub fn remove_delivery(id: Int) {
  var request = shown.draft
  request.remove(id)
  _ = replace_or_refuse(request)
}

pub fn mend(problem: Problem) {
  var request = shown.draft
  problems.mend(edit request, problem, shown.day)
  _ = replace_or_refuse(request)
}

pub fn cut_back(restriction: Restriction) -> Bool {
  replace_or_refuse(cutback.cut_back(shown.draft, shown.day, restriction))
}

pub fn discard_changes() { _ = replace_or_refuse(shown.day.standing() else return) }

pub fn undo() {
  earlier = history.step_back(shown.id, shown.draft) else return
  _ = replace_or_refuse(earlier, is_new_step: false)
}

pub fn redo() {
  later = history.step_forward(shown.id, shown.draft) else return
  _ = replace_or_refuse(later, is_new_step: false)
}

// Makes an entry in the newest saved copy of the day, as one step for Undo. Returns false if it
// left the draft as it was.
fn join(entry: pure fn(edit Saved)) -> Bool {
  var saved = store.newest(shown.id) catch refusal {
    notices.report(refusal)
    return false
  }

  before = copy saved.draft
  entry(edit saved)
  store.put(saved)
  record_step(before)
}

fn join_in_draft(entry: pure fn(edit Request)) {
  _ = join(saved => {
    var request = saved.draft
    entry(edit request)
    saved.revise(request)
  })
}

// Replaces the draft that's showing. Returns false if that was refused.
fn replace_or_refuse(take request: Request, is_new_step: Bool = true) -> Bool {
  (seen, before) = (Seen { id: shown.id, day: shown.as_saved.day }, shown.draft)
  {
    var saved = store.newest(seen.id)
    saved.replace_draft(seen, before, request)
    store.put(saved)
  } catch refusal {
    notices.report(refusal)
    return false
  }

  if is_new_step { _ = record_step(before) }
  true
}

// Gives Undo a step back to `before`. Returns false if the draft is still the same.
fn record_step(take before: Request) -> Bool {
  if before == shown.draft { return false }
  history.record(shown.id, before)
  true
}
