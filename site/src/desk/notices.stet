// What the desk tells the shipper, in its own words.
import locale
import time
import widgets/toasts
import ../rules/cycle { Cycle }
import ../rules/day { Day }
import ../rules/days { Refusal }
import ../rules/saved { Obstacle }

pub fn warn(notice: Str) { toasts.show(notice, kind: :warning, duration: 10s) }

// It stays until it's dismissed, since the shipper is probably in the other tab.
pub fn alert(notice: Str) { toasts.show(notice, kind: :warning, duration: 0s) }

pub fn cycle_closed(date: time.Date, cycle: Cycle) -> Text {
  "{locale.date(date, :weekday)}'s {cycle.label} has closed"
}

// `open_cycle` is none once the day has closed.
pub fn where_it_stands(date: time.Date, open_cycle: Cycle?) -> Text {
  day = "The gas day of {locale.date(date, :month_and_day)}"
  if open_cycle is some(cycle) { "{day} is now in {cycle.label}." } else { "{day} is closed." }
}

pub fn erased_before_reload(date: time.Date) -> Text {
  "{locale.date(date, :full)}, which this tab was showing, has been erased."
}

pub fn erased_while_shown(date: time.Date, replacement: time.Date) -> Text {
  erased = "Another tab has erased {locale.date(date, :full)}"
  if replacement == date {
    return "{erased}, and started it afresh. This is the new one."
  }

  "{erased}, so nothing more can be done to it. This is {locale.date(replacement, :full)}."
}

pub const changed_elsewhere =
  "Another tab had changed this, so nothing was done. Check it, and try again."

pub const erased_elsewhere = "Another tab had erased that day, so nothing was done."

pub const overtaken = "Another tab has saved that day, and this one's work on it isn't saved, so nothing was taken back."

pub fn why_not_opened(refusal: Refusal, date: time.Date) -> Text {
  match refusal {
    :already_started => "{locale.date(date, :full)} is already started, so nothing was done."
    :wrong_date => "That's no longer the day to start, so nothing was done. Try again."
    :source_erased => erased_elsewhere
    :changed => changed_elsewhere
  }
}

pub fn why_it_stays(obstacle: Obstacle, day: Day) -> Text {
  date = locale.date(day.date, :full)
  match obstacle {
    :closed => "The gas day of {date} has closed, so nothing was taken back."
    :changed =>
      "Another tab had changed the filings or the cycle for {date}, so nothing was taken back."
    :flowed => "Gas already counts as flowed under No. {day.filings.size}, so nothing was taken back. File a revision instead."
    :held_back => "Without No. {day.filings.size}, more gas would count as flowed, so nothing was taken back. File a revision instead."
  }
}
