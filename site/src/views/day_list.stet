// The gas days that the desk keeps, in date order. Choosing one shows it.
import browser
import icons { Icon }
import locale
import time
import ../desk/clock
import ../desk/notices
import ../desk/shown
import ../desk/store
import ../desk/timekeeper
import ../rules/cycle { Cycle }
import ../rules/deadlines { cycle_at }
import ../rules/saved { Saved }
import ../rules/sheet
import ./controls { due_date, due_time }
import ./new_day

pub view DayList() {
  var is_unfolded = false

  kept = store.days.kept

  // These are the closed days but for the latest, which would otherwise crowd out the open ones.
  earlier =
    max((kept.find_where(saved => clock.open_cycle(saved) is not none) else kept.size) - 1, 0)
  listed = kept[..earlier].filter(saved => @is_unfolded or saved.id() == shown.id)
  tomorrow = clock.now.date.plus_days(1) else panic("the calendar has run out")

  <nav class="days" aria-label="Gas days">
    <div class="bar">
      <h2>"Gas days " <small class="muted">"in Central time"</small></h2>
      <button class="ghost small" on.click={await new_day.start_any()}>
        <Icon name={icons.calendar_plus}/>"Start a day"
      </button>
      <button
        class="ghost small"
        disabled={kept.all(saved => saved.day.filings.is_empty())}
        on.click={download_all()}
      >
        <Icon name={icons.download}/>"Download all days"
      </button>
      if earlier > 0 {
        <button
          class="ghost small fold"
          aria-expanded={@is_unfolded}
          on.click={@is_unfolded = not @is_unfolded}
        >
          <Icon name={icons.chevron_down}/>{earlier.with_noun("earlier day", "earlier days")}
        </button>
      }
    </div>
    if not listed.is_empty() {
      <ul class="earlier">
        for saved in listed key saved.id() { <KeptDay saved={saved}/> }
      </ul>
    }
    <ul>
      for date in dates_from(earlier, tomorrow) key "{date}" {
        if store.days.on(date) is some(saved) {
          <KeptDay saved={saved}/>
        } else {
          <Unstarted date={date}/>
        }
      }
    </ul>
  </nav>
}

fn download_all() {
  timekeeper.refresh()
  Files.download(File([sheet.text_of_all(store.days)], "gas-requests-{clock.now.date}.csv"))
  for saved in store.days.kept {
    if store.has_lost(saved.day.date) {
      notices.warn("{locale.date(saved.day.date, :full)} couldn't be read, so it's left out.")
    }
  }
}

// Tomorrow is listed whether or not it's kept.
fn dates_from(position: Size, tomorrow: time.Date) -> List<time.Date> {
  var dates = store.days.kept[position..].map(saved => saved.day.date)
  if store.days.on(tomorrow) is none { dates.push(tomorrow) }
  dates.sorted()
}

view KeptDay(saved: Saved) {
  (id, day) = (saved.id(), saved.day)
  (standing, open_cycle) = (day.standing(), clock.open_cycle(saved))

  <li>
    <button class="plain day" aria-current={id == shown.id} on.click={await new_day.go_to(id.date)}>
      <strong>{short_date(day.date)}</strong>
      if store.has_lost(day.date) {
        <span class="badge danger">"Couldn't be read"</span>
      } else if open_cycle is none {
        <span class="badge">"Closed"</span>
      } else if standing is none {
        <span class="badge warning">"Nothing filed"</span>
      } else if standing == saved.draft {
        <span class="badge success">"On file"</span>
      } else {
        <span class="badge warning">"Changes not filed"</span>
      }
      <small class="amount">
        "{(standing?.delivered() else 0).with_commas()} Dth on file"
        if store.has_unsaved(day.date) { <span class="bad">" · Not saved"</span> }
      </small>
      if open_cycle is some(cycle) { <small class="due">{closes(day.date, cycle)}</small> }
    </button>
  </li>
}

view Unstarted(date: time.Date) {
  <li>
    <button class="plain day unstarted" on.click={await new_day.go_to(date)}>
      <strong>{short_date(date)}</strong>
      <small class="mark">"Tomorrow isn't started"</small>
      <small class="due">{closes(date, cycle_at(date, clock.now))}</small>
    </button>
  </li>
}

fn short_date(date: time.Date) -> Text {
  "{locale.date(date, :weekday)}, {locale.date(date, :month_and_day)}"
}

fn closes(date: time.Date, cycle: Cycle) -> Text {
  due_on = due_date(date, cycle)
  day = if due_on == clock.now.date { "today" } else { "on {locale.date(due_on, :month_and_day)}" }
  "{cycle.label} closes at {due_time(cycle)} {day}"
}
