// The dialog that adds a delivery.
import router
import widgets/dialog
import ../desk/edits
import ../desk/shown
import ../rules/entry
import ../rules/fuel
import ../rules/network { Outlet, Route, Source, can_reach }
import ../rules/request { Contract, Delivery, Priority }
import ./controls { PriorityField, percent, quantity_hint }

pub view NewDelivery(on.close) {
  var source = Source.sage_basin
  var outlet = Outlet.lakeport
  var contract = Contract.annual
  var priority: Priority = 3
  var typed = ""
  var has_tried = false

  live route: Route? = if can_reach(@source, @outlet) {
    Route { source: @source, outlet: @outlet }
  } else {
    none
  }

  live quantity = entry.quantity(@typed)

  task hold_entry {
    run while not @typed.is_blank()

    await router.ask_before_leaving("Leave without adding this delivery?")
  }

  fn add() {
    @has_tried = true
    chosen = @route else return
    amount = @quantity else return
    is_added = edits.add_delivery(Delivery {
      id: 0,
      route: chosen,
      contract: @contract,
      priority: @priority,
      quantity: amount,
    })

    if is_added { on.close() }
  }

  // An AlertDialog is one that a stray click doesn't close.
  <dialog.AlertDialog role="dialog" aria-label="New delivery" on.close={on.close()}>
    <form on.submit={add()}>
      <h2>"New delivery"</h2>
      <div class="pair">
        <label>
          "From"
          <select value={edit @source}>
            for choice in Source.all { <option value={choice.name}>{choice.label}</option> }
          </select>
        </label>
        <label>
          "To"
          <select value={edit @outlet}>
            for choice in Outlet.all { <option value={choice.name}>{choice.label}</option> }
          </select>
        </label>
        <label>
          "Contract"
          <select value={edit @contract}>
            for choice in Contract.all { <option value={choice.name}>{with_room(choice)}</option> }
          </select>
        </label>
        <label>
          "Priority" <PriorityField priority={@priority} on.choose={@priority = value}/>
        </label>
      </div>
      <label>
        "Quantity to deliver, in Dth"
        <input inputmode="numeric" autocomplete="off" value={edit @typed}/>
      </label>
      if shown.draft.is_full() {
        <p class="bad" role="alert">"The request is full, so this can't be added."</p>
      } else if @route is none {
        <p class="bad" role="alert">
          "Gas only flows east, so it can't reach {@outlet.label} from {@source.label}."
        </p>
      } else if @route is some(route) and @quantity is some(quantity) {
        <p class="muted preview">{preview(route, quantity)}</p>
      } else if @has_tried {
        <p class="bad" role="alert">{quantity_hint}</p>
      }
      <footer>
        <button type="button" on.click={on.close()}>"Cancel"</button>
        <button class="primary">"Add"</button>
      </footer>
    </form>
  </dialog.AlertDialog>
}

fn with_room(contract: Contract) -> Text {
  room = contract.limit - shown.draft.load(contract)
  if room > 0 { "{contract.label} ({room.with_commas()} free)" } else { "{contract.label} (full)" }
}

fn preview(route: Route, quantity: fuel.Quantity) -> Text {
  rate = fuel.rate(route)
  kept = fuel.needed(quantity, rate)
  "Put in {(quantity + kept).with_commas()}, of which {kept.with_commas()} ({percent(rate)}) is kept as fuel."
}
