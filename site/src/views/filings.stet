// The requests that have been filed for this gas day, with the latest first.
import browser
import icons { Icon }
import ../desk
import ../rules/day { Filing }
import ../rules/sheet

pub view Filings() {
  filings = desk.today.filings

  <div class="heading">
    <h2>"Filed for this gas day"</h2>
    <p>"These stay in this browser. Nothing is sent to a pipeline."</p>
  </div>
  <ul class="list">
    for position, filing in reverse filings key position {
      <Entry number={position + 1} filing={filing} is_standing={position == filings.size - 1}/>
    }
  </ul>
}

view Entry(number: Int, filing: Filing, is_standing: Bool) {
  fn download() {
    date = desk.today.date
    Files.download(File([sheet.text(date, filing)], "gas-request-{date}-{number}.csv"))
  }

  <li>
    <div class="filing">
      "No. {number}, {filing.cycle.label} "
      <small>
        "{filing.request.delivered().with_commas()} Dth for the day, in effect from {filing.cycle.takes_effect}"
      </small>
    </div>
    <span class="badge" class.success={is_standing}>
      if not is_standing { "Replaced" } else if desk.is_closed { "Stood" } else { "Stands" }
    </span>
    <button class="small" aria-label="Download no. {number}" on.click={download()}>
      <Icon name={icons.download}/>"CSV"
    </button>
  </li>
}
