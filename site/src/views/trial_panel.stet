// The trial cutback: a stretch, its limit, and what that would do to each delivery.
import fields { Fields }
import icons { Icon }
import extra/data_table
import widgets/toasts
import ../desk/edits
import ../desk/shown
import ../rules/cutback
import ../rules/network { stretches }
import ../rules/request { Delivery }
import ../trial
import ./controls { PriorityField, QuantityField, RouteName, is_by_key, name_of }
import ./delivery_table { DeliveryTable }
import ./ladder { Ladder }

pub view TrialPanel() {
  // A press on Apply takes the focus from the field, and so can turn down a limit before its click.
  var has_press_refused_limit = false

  if trial.is_blocked {
    <p class="alert warning">
      "This request contradicts gas that has already flowed. Mend that before you try a cutback."
    </p>
    return
  }

  <section class="stack trial">
    <div class="settings">
      <label>
        "If this stretch"
        <select
          value={stretches.find(trial.stretch) else 0}
          on.change={trial.restrict(stretches[value])}
        >
          for position, stretch in stretches key position {
            <option value="{position}">{stretch.label()}</option>
          }
        </select>
      </label>
      <label>
        "could carry only"
        <QuantityField
          quantity={trial.limit}
          on.enter={trial.set_limit(value)}
          on.refuse={@has_press_refused_limit = true}
        />
      </label>
    </div>
    if trial.flow > 0 { <Ladder/> }
    <div class="verdict">
      <p role="status">{verdict()}</p>
      <button
        disabled={trial.outcome.deliveries == shown.draft.deliveries}
        on.pointerdown={@has_press_refused_limit = false}
        on.click={if is_by_key(event) or not @has_press_refused_limit { apply() }}
      >
        <Icon name={icons.scissors}/>"Apply this cut to my request"
      </button>
    </div>
    <small class="muted">"Changing a priority here changes it in your request too."</small>
    <Outcomes/>
  </section>
}

fn apply() {
  if not trial.apply() { return }
  toasts.show("The cut is in your request, and the receipts now match it.", kind: :success)
}

fn verdict() -> Text {
  if trial.flow == 0 {
    return "None of your gas uses this stretch, so nothing would be cut."
  }

  if trial.flow <= trial.limit {
    return "All {trial.flow.with_commas()} fits, so nothing would be cut."
  }

  left = trial.outcome.flow(trial.stretch)
  if left == trial.flow {
    return "All {left.with_commas()} has already flowed, so none of it can be cut."
  }

  shrunk = shown.draft.deliveries.count(delivery => trial.cut_from(delivery) > 0)
  loss = "{shrunk.with_noun("delivery", "deliveries")} would shrink, by {(trial.flow - left).with_commas()} in all."
  if left <= trial.limit { return loss }
  "{loss} The stretch would still be {(left - trial.limit).with_commas()} over, since {left.with_commas()} has already flowed."
}

data Row { name: Text, delivery: Delivery, priority: Text, cut: Int, left: Int, effect: Text }
Row is Fields

fn row_for(delivery: Delivery) -> Row {
  cut = trial.cut_from(delivery)
  Row {
    name: name_of(delivery),
    delivery,
    priority: "{delivery.priority}",
    cut,
    left: delivery.quantity - cut,
    effect: effect(delivery, cut),
  }
}

fn effect(delivery: Delivery, cut: Int) -> Text {
  if not delivery.route.uses(trial.stretch) { return "Not on this stretch" }
  if cut == 0 { return "Kept in full" }
  if cut == delivery.quantity { return "Stopped" }
  if cut == cutback.spare(delivery, shown.day, trial.stretch) { return "Cut to what has flowed" }
  "Partly cut"
}

view Outcomes() {
  live columns = [
    data_table.column("name", "Delivery"),
    data_table.column("priority", "Priority"),
    data_table.column("delivery.quantity", "Asked for"),
    data_table.column("cut", "Cut"),
    data_table.column("left", "Left"),
    data_table.column("effect", "Effect"),
  ]
  live on_stretch_first = shown.draft.deliveries.sorted_by(it => not it.route.uses(trial.stretch))
  live table =
    data_table.table(@on_stretch_first.map(it => row_for(it)), row => "{row.delivery.id}", @columns)

  <DeliveryTable
    table={@table}
    label="Deliveries after the cut"
    empty="There are no deliveries to cut."
    cell={Cell}
  />
}

view Cell(row: Row, field: Text) {
  delivery = row.delivery

  match field {
    "name" => <RouteName delivery={delivery}/>
    "priority" => <PriorityField
      aria-label="Priority for {row.name}"
      priority={delivery.priority}
      on.choose={edits.change_delivery(delivery.id, it => it.priority = value)}
    />
    "delivery.quantity" => <span class="asked">{delivery.quantity.with_commas()}</span>
    "cut" => <span class="cut" class.bad={row.cut > 0}>
      if row.cut > 0 { "−{row.cut.with_commas()}" } else { "0" }
    </span>
    "left" => <strong class="left">{row.left.with_commas()}</strong>
    else => <span
      class="badge effect"
      class.danger={row.cut > 0}
      class.success={row.cut == 0 and delivery.route.uses(trial.stretch)}
    >
      {row.effect}
    </span>
  }
}
