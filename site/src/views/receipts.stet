// What the shipper puts in at each source, beside what that source has to cover.
import icons { Icon }
import ../desk/edits
import ../desk/shown
import ../rules/network { Source }
import ./controls { QuantityField }

pub view Receipts() {
  <section class="stack">
    <div class="heading">
      <div>
        <h2>"Gas put in"</h2>
        <p>"Each source has to cover its own deliveries and their fuel, exactly."</p>
      </div>
      <button disabled={shown.draft.is_balanced()} on.click={edits.balance()}>
        <Icon name={icons.scale}/>"Balance all"
      </button>
    </div>
    <div class="sources">
      for source in Source.all { <SourceCard source={source}/> }
    </div>
  </section>
}

view SourceCard(source: Source) {
  received = shown.draft.receipts.at(source)
  needed = shown.draft.needed_at(source)

  <div class="source" class.is-off={received != needed}>
    <div class="top">
      <h3>{source.label}</h3>
      <QuantityField
        aria-label="Put in at {source.label}"
        quantity={received}
        on.enter={edits.set_receipt(source, value)}
      />
    </div>
    <p class="sum">
      "{shown.draft.flow(:feeder(source)).with_commas()} out + {shown.draft.fuel_at(source).with_commas()} fuel = {needed.with_commas()}"
    </p>
    <span class="status" class.success={received == needed} class.danger={received != needed}>
      {standing(received - needed)}
    </span>
  </div>
}

fn standing(surplus: Int) -> Text {
  if surplus == 0 { return "Balanced" }
  "{surplus.abs().with_commas()} {if surplus > 0 { "too much" } else { "short" }}"
}
