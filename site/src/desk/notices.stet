// What the desk tells the shipper, in its own words.
import locale
import time
import widgets/toasts
import ../rules/cycle { Cycle }
import ../rules/refusal { Refusal }

pub fn warn(notice: Str) { toasts.show(notice, kind: :warning, duration: 10s) }

// It stays until it's dismissed, since the shipper is probably in the other tab.
internal fn alert(notice: Str) { toasts.show(notice, kind: :warning, duration: 0s) }

pub fn cycle_closed(date: time.Date, cycle: Cycle) -> Text {
  "{locale.date(date, :weekday)}'s {cycle.label} has closed"
}

internal fn cycle_passed(date: time.Date, closed: Cycle, open_cycle: Cycle?) -> Text {
  "{cycle_closed(date, closed)}. {where_it_stands(date, open_cycle)}"
}

internal fn too_late_to_file(date: time.Date, closed: Cycle, open_cycle: Cycle?) -> Text {
  "{cycle_closed(date, closed)}, so nothing was filed. {where_it_stands(date, open_cycle)}"
}

// `open_cycle` is none once the day has closed.
fn where_it_stands(date: time.Date, open_cycle: Cycle?) -> Text {
  day = "The gas day of {locale.date(date, :month_and_day)}"
  if open_cycle is some(cycle) { "{day} is now in {cycle.label}." } else { "{day} is closed." }
}

internal fn erased_before_reload(date: time.Date) -> Text {
  "{locale.date(date, :full)}, which this tab was showing, has been erased."
}

internal fn erased_while_shown(date: time.Date, replacement: time.Date) -> Text {
  erased = "Another tab has erased {locale.date(date, :full)}"
  if replacement == date {
    return "{erased}, and started it afresh. This is the new one."
  }

  "{erased}, so nothing more can be done to it. This is {locale.date(replacement, :full)}."
}

pub fn report(refusal: Refusal) { warn(why_not(refusal)) }

fn why_not(refusal: Refusal) -> Text {
  match refusal {
    :erased => "Another tab had erased that day, so nothing was done."

    // The page offers only what's allowed, so it takes another tab to make it otherwise.
    :changed | :not_allowed =>
      "Another tab had changed this, so nothing was done. Check it, and try again."
    :already_started(date) => "{locale.date(date, :full)} is already started, so nothing was done."
    :wrong_date => "That's no longer the day to start, so nothing was done. Try again."
    :day_closed(date) =>
      "The gas day of {locale.date(date, :full)} has closed, so nothing was taken back."
    :filings_changed(date) => "Another tab had changed the filings or the cycle for {locale.date(date, :full)}, so nothing was taken back."
    :overtaken => "Another tab has saved that day, and this one's work on it isn't saved, so nothing was taken back."
    :moved_gas(number) => "Gas already counts as flowed under No. {number}, so nothing was taken back. File a revision instead."
    :held_gas_back(number) => "Without No. {number}, more gas would count as flowed, so nothing was taken back. File a revision instead."
  }
}
