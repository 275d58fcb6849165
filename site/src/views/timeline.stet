// The gas day's cycles. The clock closes them, and the shipper can move ahead of it.
import icons { Icon }
import locale
import time
import widgets/dialog
import ../desk/decisions
import ../desk/notices
import ../desk/shown
import ../rules/cycle { Cycle, hours_in_day }
import ../rules/deadlines { has_closed }
import ../trial
import ./controls { due_date, due_each_day, due_time }
import ./new_day

pub view Timeline() {
  <div class="timeline" role="group" aria-label="Cycles">
    for cycle in Cycle.all { <Stop cycle={cycle}/> }
    <button class="plain next" on.click={await new_day.go_to_next()}>
      <Icon name={icons.sunrise}/>"Next day"
    </button>
  </div>
}

pub view Closing() {
  (date, current) = (shown.day.date, shown.day.cycle)
  previous = Cycle.all.last_where(cycle => current.is_after(cycle))

  <p class="closing" class.is-closed={shown.is_closed}>
    <Icon name={icons.clock}/>
    <span>
      if shown.is_closed {
        <strong>"{locale.date(date, :weekday)}'s gas day is closed."</strong>
        " {current.label} closed at {due_in_words(date, current)}, so nothing more can be filed. Choose Next day to go on."
      } else {
        if previous is some(cycle) and has_closed(date, cycle, shown.now) {
          "{notices.cycle_closed(date, cycle)}. "
        }
        <strong>"{current.label} closes at {due_in_words(date, current)}."</strong>
      }
    </span>
  </p>
}

fn due_in_words(date: time.Date, cycle: Cycle) -> Text {
  "{due_time(cycle)} Central on {locale.date(due_date(date, cycle), :full)}"
}

view Stop(cycle: Cycle) {
  current = shown.day.cycle
  was_filed = shown.day.filings.any(filing => filing.cycle == cycle)

  // A cycle that has come still takes the focus, so that the keyboard can reach its tooltip.
  <button
    class="plain stop"
    aria-label={cycle.label}
    aria-current={cycle == current}
    aria-disabled={not cycle.is_after(current)}
    data-tip="Due by {due_each_day(cycle)}, and in effect from {cycle.takes_effect}"
    on.click={await move_to(cycle)}
  >
    <strong>
      {cycle.label} if was_filed { <Icon name={icons.check} class="filed"/> }
    </strong>
    <small>
      if cycle.hours_gone == 0 { "The day before" } else { "{cycle.hours_gone} hours gone" }
    </small>
  </button>
}

fn move_to(cycle: Cycle) {
  seen = shown.as_saved.seen()
  if not cycle.is_after(shown.day.cycle) { return }
  question = "Move on to {cycle.label}?"
  if await dialog.confirm(
    question,
    "{consequence(cycle)} The day can't go back.",
    accept: "Move on",
  ) {
    if decisions.advance(seen, cycle) { trial.open(:write) }
  }
}

fn consequence(cycle: Cycle) -> Text {
  if shown.day.filings.is_empty() {
    return "Nothing has been filed, so no gas can flow before {cycle.takes_effect}."
  }

  flowing = if cycle.hours_gone == 0 {
    "No gas will have flowed, so anything can still be revised."
  } else {
    "By {cycle.takes_effect}, {cycle.hours_gone} of the day's {hours_in_day} hours will have flowed, and that gas can't be taken back."
  }

  if shown.is_filed {
    flowing
  } else {
    "{flowing} Your latest changes aren't filed, so the pipeline won't follow them."
  }
}
