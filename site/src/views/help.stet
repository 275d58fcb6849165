// What the page is for, what its words mean, and a way to start over.
import locale
import time
import widgets/dialog
import ../desk/clock
import ../desk/decisions
import ../desk/store
import ../desk/timekeeper
import ../rules/cycle { Cycle }
import ../rules/days { most_days }
import ../rules/deadlines { first_date, most_days_ahead }
import ../rules/example
import ../rules/request { Request }
import ../rules/saved { Seen }
import ../trial
import ./controls { dates_of, due_each_day, due_time }

pub view Help(on.close) {
  fn start_over(request: Request) {
    timekeeper.refresh()
    date = first_date(clock.now) else panic("the device's clock is far off")
    erased = store.days.erased_from(date)
    detail = "{erasure(erased, date)}, and the gas day will be {locale.date(date, :full)}."
    if await dialog.confirm("Start over?", detail, accept: "Start over", is_destructive: true) {
      if decisions.start_over(date, erased, request) { trial.open(:write) }
      await on.close()
    }
  }

  <dialog.Sheet side={:right} aria-label="How it works" on.close={on.close()}>
    <div class="stack">
      <div class="heading">
        <h2>"How it works"</h2>
        <button class="small" on.click={on.close()}>"Close"</button>
      </div>
      <p>
        "You're a shipper on a made-up pipeline. Each day, you tell its control room where your gas will enter and leave, in dekatherms (Dth)."
      </p>
      <Topic title="Fuel">
        "Each station that a delivery passes keeps a share of what's put in, to run its compressors. So at 2.50%, you put in 10,000 to take out 9,750."
      </Topic>
      <Topic title="Contracts">
        "Each delivery travels on one contract, which has a daily limit. Any contract can be used on any route, and fuel doesn't count against it."
      </Topic>
      <Topic title="Cutbacks">
        "If a stretch can't carry everything, priority 5 is cut first and priority 1 last. Equal priorities lose the same share of what has yet to flow. Deliveries that don't use the stretch are untouched."
      </Topic>
      <Topic title="Cycles">
        "The gas day runs for 24 hours from 9 am, and the clock closes each of its cycles. {closing_times()} All times are US Central, by this device's clock."
      </Topic>
      <Topic title="Revisions">
        "When a cycle closes, the day moves to the next, and your draft is kept. To move ahead sooner, choose a later cycle at the top of the page. Gas flows evenly, a unit that has partly moved counts as flowed, and a revision can't go below what has flowed."
      </Topic>
      <Topic title="Taking a filing back">
        "Until a day closes, its latest filing has a Take back button in the review, which asks first. The day goes on as if that filing had never been made: the one before it stands, or nothing is on file, and the next filing takes its number. Your draft, its Undo and the cycle stay as they are, and Undo doesn't bring the filing back. A filing stays if, without it, more or less of any delivery would count as flowed, or gas that has moved would change its route or contract. File a revision instead. Whenever the page doesn't take one back, it changes nothing and says why."
      </Topic>
      <Topic title="Several days">
        "Each gas day has its own draft, cycle, filings and Undo, so you can file for tomorrow and still revise today. Choose a day in the list to show it. Each tab keeps its own choice."
      </Topic>
      <Topic title="Starting a day">
        "You can start any day that hasn't closed, up to {most_days_ahead} days after today, from a copy of the shown day's draft or of one of its filings. If its Evening has closed, nothing counts as flowed, since this page knows only the filings that it keeps. Next day shows the earliest later day that hasn't closed, or offers to start it."
      </Topic>
      <Topic title="A closed day">
        "Once Intraday 3 closes, nothing more can be filed for that day or taken back, and its review says which filing stood. Download all days gives each day's latest filing in one CSV. At most {most_days} days are kept, so starting another drops the earliest."
      </Topic>
      <Topic title="Starting over">
        "Your work is saved in this browser, and nowhere else. Starting over opens tomorrow, or from {due_time(:evening)} the day after. It erases that day and all later ones, and keeps the earlier ones."
      </Topic>
      <div class="row">
        <button on.click={await start_over(Request())}>"Start with an empty form"</button>
        <button on.click={await start_over(example.request())}>"Start with the example"</button>
      </div>
    </div>
  </dialog.Sheet>
}

fn closing_times() -> Text {
  times = Cycle.all.map(cycle => {
    verb = if cycle == :timely { "closes at" } else { "at" }
    "{cycle.label} {verb} {due_each_day(cycle)}"
  })

  "{times[..times.size - 1].join(", ")} and {times[times.size - 1]}."
}

fn erasure(erased: [Seen], opened: time.Date) -> Text {
  if erased.is_empty() { return "Nothing will be erased" }
  reason = if erased[0].id.date < opened { "At most {most_days} days are kept. " } else { "" }
  "{reason}The draft and the filings for {dates_of(erased)} will be erased"
}

view Topic(title: Str, children: view()) {
  <div><h3>{title}</h3><p class="muted">children()</p></div>
}
