// The gas on the restricted stretch, laid out so that what's cut first is on the right. Its slider
// sets the limit, and everything beyond the handle is lost.
import ../desk/shown
import ../rules/cutback
import ../rules/request { Priority, lowest_priority }
import ../trial
import ./controls { priority_name }

const slider_step = 100

pub view Ladder() {
  // The slider has to reach the whole flow, which needn't be a round number.
  span = trial.flow.ceil_div(slider_step) * slider_step
  flowed = cutback.least_flow(shown.draft, shown.day, trial.stretch)
  left = trial.outcome.flow(trial.stretch)

  <div class="ladder">
    <div class="rungs">
      <Rung class="flowed" label="Flowed" quantity={flowed} span={span}/>
      for priority in 1..=lowest_priority {
        <Rung
          class="priority-{priority}"
          label={priority_name(priority)}
          quantity={spare_at(priority)}
          span={span}
        />
      }
      <div
        class="lost"
        style.left="{share(left, span)}%"
        style.width="{share(trial.flow - left, span)}%"
      ></div>
    </div>
    <div class="rail">
      <div class="handle" style.left="{share(min(trial.limit, span), span)}%"></div>
    </div>
    <input
      type="range"
      aria-label="Limit"
      min="0"
      max={span}
      step={slider_step}
      value={trial.limit}
      on.input={trial.set_limit(value)}
    />
    <p>
      <span>"Closed"</span>
      <span>"Drag to change the limit"</span>
      <span>"All {trial.flow.with_commas()}"</span>
    </p>
  </div>
}

view Rung(label: Str, quantity: Int, span: Int, ...div) {
  if quantity == 0 { return }
  <div class="rung" style.width="{share(quantity, span)}%" ...>
    <span><b>{label}</b>" {quantity.with_commas()}"</span>
  </div>
}

fn spare_at(priority: Priority) -> Int {
  shown.draft.deliveries
    .filter(delivery => delivery.priority == priority)
    .sum(delivery => cutback.spare(delivery, shown.day, trial.stretch))
}

fn share(part: Int, whole: Int) -> F64 { 100.0 * F64(part) / F64(max(whole, 1)) }
