// The table in which the shipper edits the deliveries.
import fields { Fields }
import icons { Icon }
import extra/data_table
import ../desk/edits
import ../desk/shown
import ../rules/fuel
import ../rules/request { Contract, Delivery, max_deliveries }
import ./controls { PriorityField, QuantityField, RouteName, name_of, percent }
import ./delivery_table { DeliveryTable }
import ./new_delivery { NewDelivery }

data Row { name: Text, delivery: Delivery, priority: Text, flowed: Int, fuel: Int, receipt: Int }
Row is Fields

fn row_for(delivery: Delivery) -> Row {
  flowed = shown.day.flowed(delivery.id)
  Row {
    name: name_of(delivery),
    delivery,
    priority: "{delivery.priority}",
    flowed,
    fuel: delivery.fuel(),
    receipt: delivery.receipt(),
  }
}

pub view Deliveries() {
  var is_adding = false

  live is_flowing = not shown.day.moved().is_empty()

  // There isn't room for every column, so "Flowed" takes the place of "To put in".
  live columns = [
    data_table.column("name", "Delivery"),
    data_table.column("delivery.contract", "Contract"),
    data_table.column("priority", "Priority"),
    data_table.column("flowed", "Flowed", hidden: not @is_flowing),
    data_table.column("delivery.quantity", "Quantity"),
    data_table.column("fuel", "Fuel"),
    data_table.column("receipt", "To put in", hidden: @is_flowing, cell_class: "wide-only"),
    data_table.actions_column("Remove"),
  ]
  live table = data_table.table(
    shown.draft.deliveries.map(it => row_for(it)),
    row => "{row.delivery.id}",
    @columns,
  )

  <section class="stack deliveries">
    <div class="heading">
      <div>
        <h2>"Gas taken out"</h2>
        <p>
          "Quantities are in dekatherms (Dth) for the whole day."
          if shown.draft.is_full() {
            " A request can't have more than {max_deliveries} deliveries."
          }
          if @is_flowing {
            " What has flowed by {shown.day.cycle.takes_effect} is locked in."
          }
        </p>
      </div>
      <button disabled={shown.draft.is_full()} on.click={@is_adding = true}>
        <Icon name={icons.plus}/>"Add a delivery"
      </button>
    </div>
    <DeliveryTable
      table={@table}
      label="Deliveries"
      empty="There are no deliveries yet. Add one to begin."
      cell={Cell}
    />
    if @is_adding { <NewDelivery on.close={@is_adding = false}/> }
  </section>
}

view Cell(row: Row, field: Text) {
  delivery = row.delivery

  match field {
    "name" => <RouteName delivery={delivery}/>
    "delivery.contract" => <select
      aria-label="Contract for {row.name}"
      value={delivery.contract}
      disabled={row.flowed > 0}
      on.change={edits.change_delivery(delivery.id, it => it.contract = value)}
    >
      for contract in Contract.all { <option value={contract.name}>{contract.label}</option> }
    </select>
    "priority" => <PriorityField
      aria-label="Priority for {row.name}"
      priority={delivery.priority}
      on.choose={edits.change_delivery(delivery.id, it => it.priority = value)}
    />
    "delivery.quantity" => <QuantityField
      aria-label="Quantity for {row.name}"
      aria-invalid={delivery.quantity < row.flowed}
      quantity={delivery.quantity}
      on.enter={edits.change_delivery(delivery.id, it => it.quantity = value)}
    />
    "flowed" => <span class="flowed" class.bad={delivery.quantity < row.flowed}>
      if row.flowed > 0 { <Icon name={icons.lock}/> }
      {row.flowed.with_commas()}
    </span>
    "fuel" => <div class="figure fuel">
      "{row.fuel.with_commas()} " <small>{percent(fuel.rate(delivery.route))}</small>
    </div>
    "receipt" => <span class="receipt">{row.receipt.with_commas()}</span>
    else => <button
      class="ghost icon"
      aria-label="Remove {row.name}"
      disabled={row.flowed > 0}
      on.click={edits.remove_delivery(delivery.id)}
    >
      <Icon name={icons.trash_2}/>
    </button>
  }
}
