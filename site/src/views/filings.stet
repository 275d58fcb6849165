// The requests that have been filed for this gas day, with the latest first.
import browser
import icons { Icon }
import locale
import widgets/dialog
import ../desk/decisions
import ../desk/notices
import ../desk/shown
import ../rules/filing { Filing }
import ../rules/sheet

pub view Filings() {
  filings = shown.day.filings

  <div class="heading">
    <h2>"Filed for this gas day"</h2>
    <p>"These stay in this browser. Nothing is sent to a pipeline."</p>
  </div>
  <ul class="list">
    for position, filing in reverse filings key position {
      <Entry number={position + 1} filing={filing} is_standing={position == filings.size - 1}/>
    }
  </ul>
}

view Entry(number: Int, filing: Filing, is_standing: Bool) {
  fn download() {
    date = shown.day.date
    Files.download(File([sheet.text(date, filing)], "gas-request-{date}-{number}.csv"))
  }

  <li>
    <div class="filing">
      "No. {number}, {filing.cycle.label} "
      <small>
        "{filing.request.delivered().with_commas()} Dth for the day, in effect from {filing.cycle.takes_effect}"
      </small>
    </div>
    <span class="badge" class.success={is_standing}>
      if not is_standing { "Replaced" } else if shown.is_closed { "Stood" } else { "Stands" }
    </span>
    if is_standing and not shown.is_closed {
      <button class="small" aria-label="Take back no. {number}" on.click={ask_to_take_back()}>
        "Take back"
      </button>
    }
    <button class="small" aria-label="Download no. {number}" on.click={download()}>
      <Icon name={icons.download}/>"CSV"
    </button>
  </li>
}

// It's an action so that the question outlasts its button, which the clock or another tab may
// remove.
action ask_to_take_back() {
  skip if running

  (seen, taken_back) = (shown.as_saved.seen(), shown.as_saved.taken_back)
  decisions.rehearse_take_back(seen, taken_back) catch refusal {
    notices.report(refusal)
    return
  }

  filings = seen.day.filings
  question = "Take back No. {filings.size} for {locale.date(seen.day.date, :full)}?"
  detail = "{what_would_stand(filings[..filings.size - 1])} Your draft stays as it is, and Undo won't bring the filing back."
  if await dialog.confirm(question, detail, accept: "Take it back", is_destructive: true) {
    decisions.take_back(seen, taken_back)
  }
}

fn what_would_stand(filings: [Filing]) -> Text {
  filing = filings.last() else return "Nothing will be on file."
  "No. {filings.size} will stand, at {filing.request.delivered().with_commas()} Dth."
}
