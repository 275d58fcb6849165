// Each day's steps for Undo and Redo. They're drafts, and are kept only in this tab.
import extra/undo
import ../rules/days { Days }
import ../rules/request { Request }
import ../rules/saved { DayId, Saved }
import ./shelf { News }

var histories = Map<DayId, undo.History<Request>>()

pub fn can_undo(id: DayId) -> Bool { @histories.get(id)?.can_undo() else false }

pub fn can_redo(id: DayId) -> Bool { @histories.get(id)?.can_redo() else false }

internal fn record(id: DayId, take before: Request) {
  @histories.get_or_insert(id, undo.History<Request>.new()).record(before)
}

// Gives the draft that came before this one, which Redo then has.
internal fn step_back(id: DayId, take draft: Request) -> Request? {
  if can_undo(id) and @histories[id].undo(edit draft) { draft } else { none }
}

// Gives the draft that was last undone, and Undo then has this one.
internal fn step_forward(id: DayId, take draft: Request) -> Request? {
  if can_redo(id) and @histories[id].redo(edit draft) { draft } else { none }
}

// Undo mustn't erase another tab's work, so that ends a day's steps. `days` has that work in it.
internal fn follow(news: News, days: Days) {
  match news {
    :erased(id) => _ = @histories.swap_remove(id)
    :replaced(was) => if not spares_undo(was, days) { _ = @histories.swap_remove(was.id()) }
  }
}

// The steps stay if the other tab took a filing back, and left the draft as it was.
fn spares_undo(was: Saved, days: Days) -> Bool {
  theirs = days.find(was.id()) else return false
  theirs.taken_back > was.taken_back and theirs.draft == was.draft
}

// Drops the steps of the days that this tab has erased.
internal fn keep_only(days: Days) { @histories.retain((id, _) => days.find(id) is not none) }
