// The last step, where the shipper reads the request over and files it.
import fields { Fields }
import icons { Icon }
import extra/data_table
import ../desk/decisions
import ../desk/edits
import ../desk/shown
import ../desk/store
import ../rules/day { Day }
import ../rules/request { Delivery }
import ../rules/saved { Seen }
import ../trial
import ./controls { RouteName, is_by_key, name_of, priority_name }
import ./delivery_table { DeliveryTable }
import ./filings { Filings }

pub view Review() {
  <section class="stack review">
    <Verdict/>
    <Summary/>
    if not shown.day.filings.is_empty() { <Filings/> }
  </section>
}

// The focus goes to the verdict and not to its File button, so that a second key files nothing.
pub fn bring_into_sight() {
  trial.open(:file)
  Window.focus("verdict")
  Window.scroll_to("verdict")
}

view Verdict() {
  (request, cycle) = (shown.draft, shown.day.cycle)
  problem_count = shown.open_problems.size
  is_revision = not shown.day.filings.is_empty()
  is_unsaved = store.has_unsaved(shown.day.date)
  is_safe = shown.is_filed and not is_unsaved
  is_refused = problem_count > 0 or shown.is_closed and not shown.is_filed

  <div
    id="verdict"
    tabindex="-1"
    class="verdict"
    class.is-filed={is_safe}
    class.is-refused={is_refused}
  >
    <div role="status">
      if shown.is_closed {
        <h2>"This gas day is closed"</h2>
        <p class="outcome">{what_stood()}</p>
        <p>"Nothing more can be filed for it. Choose Next day to go on."</p>
      } else if problem_count > 0 {
        <h2>"Mend {problem_count.with_noun("problem", "problems")} before you file"</h2>
        <p><a href="#checks">"See what's wrong"</a></p>
      } else if not shown.is_filed and not shown.can_file {
        <h2>"There's nothing to file yet"</h2>
        <p>"Add a delivery to begin."</p>
      } else {
        <h2>
          if shown.is_filed and is_unsaved {
            "This request is filed, but your latest work isn't saved"
          } else if shown.is_filed {
            "This request is on file"
          } else {
            "Ready for the {cycle.label} cycle"
          }
        </h2>
        <p class="equation">
          "{request.received().with_commas()} put in = {request.delivered().with_commas()} taken out + {request.fuel().with_commas()} fuel"
        </p>
      }
    </div>
    if is_safe { <Icon name={icons.badge_check} class="seal"/> }
    if not shown.is_filed {
      <div class="row">
        if is_revision {
          <button class="ghost" on.click={edits.discard_changes()}>"Discard changes"</button>
        }
        <FileButton day={shown.day}/>
      </div>
    }
  </div>
}

fn what_stood() -> Text {
  if store.has_lost(shown.day.date) { return "There's no telling what was filed." }
  filing = shown.day.filings.last() else return "Nothing was filed."
  "No. {shown.day.filings.size} stood, at {filing.request.delivered().with_commas()} Dth. It was filed in {filing.cycle.label}."
}

view FileButton(day: Day) {
  // A cycle can close while the button is down, so a press is for the day as it was when it began.
  // A key and a pointer can be down at once, so each has its own.
  var key_began_on: Day? = none
  var pointer_began_on: Day? = none

  <button
    class="primary"
    disabled={not shown.can_file}
    on.pointerdown={@pointer_began_on = day}
    on.keydown={if event.key is " " | "Enter" and not event.repeat { @key_began_on = day }}
    on.click={
      began_on = if is_by_key(event) { @key_began_on.take() } else { @pointer_began_on.take() }
      decisions.file(Seen { id: shown.id, day: began_on else day })
    }
  >
    if day.filings.is_empty() { "File this request" } else { "File this revision" }
  </button>
}

data Row { name: Text, delivery: Delivery, priority: Text, fuel: Int, receipt: Int, change: Text }
Row is Fields

fn row_for(delivery: Delivery, change: Text) -> Row {
  Row {
    name: name_of(delivery),
    delivery,
    priority: "{delivery.priority}",
    fuel: delivery.fuel(),
    receipt: delivery.receipt(),
    change,
  }
}

// A delivery that's on file but has left the draft is listed too, since filing would withdraw it.
fn rows() -> List<Row> {
  standing = shown.day.standing() else return shown.draft.deliveries.map(it => row_for(it, ""))
  withdrawn = standing.deliveries.filter(it => shown.draft.find(it.id) is none)
  shown.draft.deliveries.map(it => row_for(it, change(standing.find(it.id), it)))
    + withdrawn.map(it => row_for(Delivery { ..it, quantity: 0 }, "Withdrawn"))
}

fn change(on_file: Delivery?, drafted: Delivery) -> Text {
  filed = on_file else return "New"
  var was = List<Text>()
  if filed.quantity != drafted.quantity { was.push(filed.quantity.with_commas()) }
  if filed.contract != drafted.contract { was.push("on {filed.contract.label}") }
  if filed.priority != drafted.priority { was.push("priority {filed.priority}") }
  if was.is_empty() { "" } else { "Was {was.join(", ")}" }
}

view Summary() {
  live listed = rows()
  live columns = [
    data_table.column("name", "Delivery"),
    data_table.column("delivery.contract", "Contract"),
    data_table.column("priority", "Priority"),
    data_table.column("receipt", "Put in"),
    data_table.column("fuel", "Fuel"),
    data_table.column("delivery.quantity", "Taken out"),
    data_table.column("change", "Change", hidden: @listed.all(row => row.change.is_empty())),
  ]
  live table = data_table.table(@listed, row => "{row.delivery.id}", @columns)

  <DeliveryTable table={@table} label="The request" empty="There are no deliveries." cell={Cell}/>
}

view Cell(row: Row, field: Text) {
  delivery = row.delivery

  match field {
    "name" => <RouteName delivery={delivery}/>
    "delivery.contract" => <span class="on">{delivery.contract.label}</span>
    "priority" => <span class="rank priority-{delivery.priority}">
      "{delivery.priority} · {priority_name(delivery.priority)}"
    </span>
    "receipt" => <span class="receipt">{row.receipt.with_commas()}</span>
    "fuel" => <span class="fuel">{row.fuel.with_commas()}</span>
    "delivery.quantity" => <strong class="taken">{delivery.quantity.with_commas()}</strong>
    else => if not row.change.is_empty() { <span class="badge primary change">{row.change}</span> }
  }
}
