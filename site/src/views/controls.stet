// The controls and the wording that several parts of the page share.
import locale
import router
import time
import widgets/toasts
import ../rules/cycle { Cycle }
import ../rules/deadlines { deadline }
import ../rules/entry
import ../rules/fuel { Quantity, Rate, max_quantity }
import ../rules/request { Delivery, Priority, lowest_priority }
import ../rules/saved { Seen }

pub const quantity_hint = "Enter a whole number from 0 to {max_quantity.with_commas()}."

pub table priority_name(priority: Priority) -> Str {
  1    => "Essential"
  2    => "High"
  3    => "Normal"
  4    => "Low"
  else => "First to go"
}

pub fn percent(rate: Rate) -> Text { "{rate / 100}.{(rate % 100).zero_pad(2)}%" }

pub fn name_of(delivery: Delivery) -> Text {
  "{delivery.route.outlet.label} from {delivery.route.source.label}"
}

pub fn due_date(date: time.Date, cycle: Cycle) -> time.Date {
  date.plus_days(-deadline(cycle).days_early) else panic("the calendar has run out")
}

pub fn due_time(cycle: Cycle) -> Text {
  due = deadline(cycle)
  minutes = if due.minute == 0 { "" } else { ":{due.minute.zero_pad(2)}" }
  "{(due.hour + 11) % 12 + 1}{minutes} {if due.hour < 12 { "am" } else { "pm" }}"
}

// When a cycle is due on any gas day, such as "1 pm the day before".
pub fn due_each_day(cycle: Cycle) -> Text {
  if deadline(cycle).days_early == 0 { due_time(cycle) } else { "{due_time(cycle)} the day before" }
}

// A full date has commas of its own, so these are joined by "and".
pub fn dates_of(days: [Seen]) -> Text {
  days.map(day => locale.date(day.id.date, :full)).join(" and ")
}

// Whether a click came from the keyboard, or from anything else that isn't a pointer.
pub fn is_by_key(click: PointerEvent) -> Bool { click.click_count == 0 }

// What's typed takes effect on Enter, or as the focus leaves. If it isn't a quantity, the field
// goes back to what it held, and a toast says why.
pub view QuantityField(quantity: Int, on.enter: Quantity, on.refuse, ...input) {
  var unfinished: Text? = none

  task hold_entry {
    run while @unfinished is not none

    await router.ask_before_leaving("Leave without entering this quantity?")
  }

  fn enter(typed: Str) {
    @unfinished = none
    if entry.quantity(typed) is some(entered) {
      on.enter(entered)
    } else {
      toasts.show("That wasn't a quantity, so nothing changed. {quantity_hint}", kind: :error)
      on.refuse()
    }
  }

  // A browser sends no change for text that was typed back to what it had been.
  <input
    class="quantity"
    inputmode="numeric"
    autocomplete="off"
    value={@unfinished else quantity.with_commas()}
    on.input={@unfinished = value}
    on.change={enter(value)}
    on.blur={if @unfinished is some(typed) { enter(typed) }}
    ...
  />
}

pub view PriorityField(priority: Priority, on.choose: Priority, ...select) {
  <select class="priority priority-{priority}" value={priority} on.change={on.choose(value)} ...>
    for choice in 1..=lowest_priority {
      <option value="{choice}">"{choice} · {priority_name(choice)}"</option>
    }
  </select>
}

pub view RouteName(delivery: Delivery) {
  <div class="route">
    <strong>{delivery.route.outlet.label}</strong>
    " "
    <small>"from {delivery.route.source.label}"</small>
  </div>
}
