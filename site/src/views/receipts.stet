// What the shipper puts in at each source, beside what that source has to cover.
import icons { Icon }
import ../desk
import ../rules/network { Source }
import ./controls { QuantityField }

pub view Receipts() {
  <section class="stack">
    <div class="heading">
      <div>
        <h2>"Gas put in"</h2>
        <p>"Each source has to cover its own deliveries and their fuel, exactly."</p>
      </div>
      <button disabled={desk.draft.is_balanced()} on.click={desk.balance()}>
        <Icon name={icons.scale}/>"Balance all"
      </button>
    </div>
    <div class="sources">
      for source in Source.all { <SourceCard source={source}/> }
    </div>
  </section>
}

view SourceCard(source: Source) {
  received = desk.draft.receipts.at(source)
  needed = desk.draft.needed_at(source)

  <div class="source" class.is-off={received != needed}>
    <div class="top">
      <h3>{source.label}</h3>
      <QuantityField
        aria-label="Put in at {source.label}"
        quantity={received}
        on.enter={desk.set_receipt(source, value)}
      />
    </div>
    <p class="sum">
      "{desk.draft.flow(:feeder(source)).with_commas()} out + {desk.draft.fuel_at(source).with_commas()} fuel = {needed.with_commas()}"
    </p>
    <span class="status" class.success={received == needed} class.danger={received != needed}>
      {standing(received - needed)}
    </span>
  </div>
}

fn standing(surplus: Int) -> Text {
  if surplus == 0 { return "Balanced" }
  "{surplus.abs().with_commas()} {if surplus > 0 { "too much" } else { "short" }}"
}
