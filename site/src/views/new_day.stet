// Going to another day, and the question that's asked if it has to be started.
import browser
import locale
import time
import widgets/dialog
import ../desk/clock
import ../desk/decisions
import ../desk/notices
import ../desk/shown
import ../desk/store
import ../desk/timekeeper
import ../rules/days { Start, most_days }
import ../rules/deadlines { cycle_at, has_closed, is_in_reach, most_days_ahead, next_date }
import ../trial
import ./controls { dates_of }

// Nothing but the shipper changes what an open question names, whatever other tabs do meanwhile.
var asked: Start? = none
var offered = List<time.Date>()
var answer: Start? = none

// Gives what the question said when Start was pressed, or none if it was canceled.
pub fn ask(date: time.Date) -> Start? {
  @offered = startable_dates()
  @asked = Start {
    date,
    source: shown.as_saved.seen(),
    filing: none,
    dropped: store.days.dropped(),
  }

  await until @asked is none
  @answer.take()
}

fn startable_dates() -> List<time.Date> {
  last = clock.now.date.plus_days(most_days_ahead) else panic("the calendar has run out")
  clock.now.date.through(last)
    .filter(it => is_in_reach(it, clock.now) and store.days.on(it) is none)
}

// Shows the day if it's kept, and otherwise offers to start it.
pub fn go_to(date: time.Date) {
  // A tap on a phone may leave the focus in a field, whose entry belongs to the day being left.
  if document.active_element?.as<HTMLInputElement>() is some(field) {
    field.blur()
    await next_draw()
  }

  timekeeper.refresh()
  if shown.is_erased { return }
  if store.days.on(date)?.id() is some(id) {
    shown.choose(id)
  } else if is_in_reach(date, clock.now) {
    if await ask(date) is some(start) and decisions.start_day(start) { trial.open(:write) }
  } else if date > clock.now.date {
    notices.warn(
      "{locale.date(date, :full)} can't be started yet, since it's more than {most_days_ahead} days after today."
    )
  } else {
    notices.warn("{locale.date(date, :full)} can't be started, since it has closed.")
  }
}

pub fn go_to_next() {
  timekeeper.refresh()
  await go_to(next_date(shown.day.date, clock.now) else panic("the calendar has run out"))
}

// Today comes with a warning, so it's suggested only if there's no other.
pub fn start_any() {
  timekeeper.refresh()
  dates = startable_dates()
  date = dates.first_where(date => date > clock.now.date) else dates.first() else {
    notices.warn("Every open day up to {most_days_ahead} days after today is already started.")
    return
  }

  await go_to(date)
}

pub view StartQuestion() {
  start = @asked else return
  cycle = cycle_at(start.date, clock.now)
  title = "Start the request for {locale.date(start.date, :full)}, in {cycle.label}?"

  <dialog.AlertDialog aria-label={title} on.close={@asked = none}>
    <form on.submit={(@answer, @asked) = (start, none)}>
      <h2>{title}</h2>
      <label>
        "Gas day"
        <select
          value={@offered.find(start.date) else 0}
          on.change={@asked = Start { ..start, date: @offered[value] }}
        >
          for position, date in @offered key position {
            <option value="{position}">{locale.date(date, :full)}</option>
          }
        </select>
      </label>
      <label>
        "Copy its draft from"
        <select
          value={start.filing else -1}
          on.change={@asked = Start { ..start, filing: Size.of(value) }}
        >
          source = locale.date(start.source.id.date, :month_and_day)
          <option value="-1">"The draft for {source}"</option>
          for position, filing in start.source.day.filings key position {
            <option value="{position}">
              "No. {position + 1} for {source}: {filing.cycle.label}, {filing.request.delivered().with_commas()} Dth"
            </option>
          }
        </select>
      </label>
      if has_closed(start.date, :evening, clock.now) {
        <p class="alert warning" role="alert">
          "Evening has closed for that day, and this page has no filing for it. So nothing will count as flowed, even if you filed for it elsewhere."
        </p>
      }
      if not start.dropped.is_empty() {
        <p class="alert warning" role="alert">
          "At most {most_days} days are kept, so {dates_of(start.dropped)} will be dropped, with what was filed. Download anything that you need first."
        </p>
      }
      <footer>
        <button type="button" on.click={@asked = none}>"Cancel"</button>
        <button class="primary">"Start"</button>
      </footer>
    </form>
  </dialog.AlertDialog>
}
