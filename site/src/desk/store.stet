// The gas days that this browser keeps, for all of its tabs. Every change is made to the newest
// saved copy, and then saved. Views change them only through edits.stet and decisions.stet.
import router
import storage
import time
import ../rules/days { Days }
import ../rules/refusal { Refusal }
import ../rules/saved { DayId, Saved }
import ./clock
import ./history
import ./shelf
import ./stocked_shelf { StockedShelf }

var stocked = StockedShelf(clock.now)

live other_tabs = storage.watch(shelf.prefix, on.outside_change: catch_up())
live earlier_release = storage.watch(stocked_shelf.earlier_key, on.outside_change: catch_up())

pub live days = @stocked.shelf.days

// Storage is full or refused, so the latest changes are only in this page.
pub live is_unsaved = @stocked.shelf.is_unsaved()

pub fn has_unsaved(date: time.Date) -> Bool { @stocked.shelf.has_unsaved(date) }

// A tab that was already open loses nothing, since it keeps the last copy that it could read.
pub fn has_lost(date: time.Date) -> Bool { @stocked.is_lost(date) }

internal fn is_first_visit(date: time.Date) -> Bool { @stocked.is_first_visit(date) }

internal fn is_overtaken(date: time.Date) -> Bool { @stocked.shelf.is_overtaken(date) }

task hold_unsaved_work {
  run while @is_unsaved

  await router.ask_before_leaving("Leave, and lose the work that isn't saved?")
}

// Takes in other tabs' work.
internal fn catch_up() {
  for news in @stocked.catch_up(clock.now) { history.follow(news, @days) }
}

pub fn save_again() {
  catch_up()
  @stocked.save()
}

// A day as it's now saved, by whichever tab.
internal fn newest(id: DayId) -> Saved fails Refusal {
  catch_up()
  @days.find(id) else fail Refusal.erased
}

// Saves a day that came from `newest`, if it has been changed.
internal fn put(take saved: Saved) {
  if @days.find(saved.id()) != saved { @stocked.put(saved) }
}

// The days as they're now saved, by whichever tabs.
internal fn newest_days() -> Days {
  catch_up()
  @days
}

// Saves the days as they are once one has been started. An erased day's Undo goes with it.
internal fn put_days(take changed: Days) {
  history.keep_only(changed)
  @stocked.replace(changed)
}
