// The day that this tab shows. Each tab has its own choice, which outlasts a reload.
import json
import time
import ../rules/deadlines { is_day_closed }
import ../rules/problems
import ../rules/saved { DayId, Saved }
import ./clock
import ./history
import ./notices
import ./store

const choice_key = "shown day"

// The day that this tab showed before it was reloaded.
var remembered = json.try_decode<DayId>(Storage.get(:session, choice_key) else "")

pub var id = day_for(@remembered?.date).id()

// If another tab has erased the day that was chosen, this is the one that takes its place.
pub live as_saved = day_for(@id.date)
pub live is_erased = @as_saved.id() != @id

pub live now = clock.time_for(@as_saved.id())

// The day in the cycle that the clock has brought it to.
pub live day = @as_saved.day.as_of(@now)
pub live is_closed = is_day_closed(@day.date, @now)
pub live draft = @as_saved.draft
pub live open_problems = problems.all(@draft, @day)
pub live is_filed = @day.standing() == @draft

// An empty request is worth filing only to withdraw an earlier one.
live has_news = not @is_filed and not (@draft.deliveries.is_empty() and @day.filings.is_empty())

pub live can_file = @has_news and @open_problems.is_empty() and not @is_closed
pub live is_first_visit = store.is_first_visit(@day.date)
pub live can_undo = history.can_undo(@id)
pub live can_redo = history.can_redo(@id)

// The day on that date, or else the one that a new tab would show.
fn day_for(date: time.Date?) -> Saved {
  if date is some(wanted) and store.days.on(wanted) is some(saved) { return saved }
  store.days.opening(clock.now) else panic("the shelf always has a day")
}

pub fn choose(chosen: DayId) { @id = chosen }

task report_missing_choice {
  if @remembered is some(earlier) and earlier != @id {
    notices.alert(notices.erased_before_reload(earlier.date))
  }
}

// A first visit's day isn't kept until it's changed, so there'd be nothing to come back to.
task remember_choice {
  restart on @id, @is_first_visit

  _ = Storage.set(:session, choice_key, if @is_first_visit { none } else { json.encode(@id) })
}

pub fn leave_erased_day() {
  notices.alert(notices.erased_while_shown(@id.date, @day.date))
  choose(@as_saved.id())
}
