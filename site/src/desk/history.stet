// Each day's steps for Undo and Redo. They're drafts, and are kept only in this tab.
import extra/undo
import ../rules/request { Request }
import ../rules/saved { DayId }

var histories = Map<DayId, undo.History<Request>>()

pub fn can_undo(id: DayId) -> Bool { @histories.get(id)?.can_undo() else false }

pub fn can_redo(id: DayId) -> Bool { @histories.get(id)?.can_redo() else false }

internal fn record(id: DayId, take before: Request) {
  @histories.get_or_insert(id, undo.History<Request>.new()).record(before)
}

// Gives the draft that came before this one, which Redo then has.
internal fn step_back(id: DayId, take draft: Request) -> Request? {
  if can_undo(id) and @histories[id].undo(edit draft) { draft } else { none }
}

// Gives the draft that was last undone, and Undo then has this one.
internal fn step_forward(id: DayId, take draft: Request) -> Request? {
  if can_redo(id) and @histories[id].redo(edit draft) { draft } else { none }
}

internal fn keep_only(is_kept: fn(DayId) -> Bool) { @histories.retain((id, _) => is_kept(id)) }
