// How full each contract is.
import ../desk/shown
import ../rules/request { Contract }

pub view Contracts() {
  <section class="panel stack">
    <h2>"Contracts"</h2>
    for contract in Contract.all {
      <Gauge contract={contract} load={shown.draft.load(contract)}/>
    }
  </section>
}

// An overloaded contract's bar is scaled to its load, so that the excess shows as a share of it.
view Gauge(contract: Contract, load: Int) {
  span = F64(max(load, contract.limit))
  within = min(load, contract.limit)

  <div class="contract">
    <p>
      <strong>{contract.label}</strong>
      " "
      <span class.bad={load > contract.limit}>
        "{load.with_commas()} of {contract.limit.with_commas()}"
      </span>
    </p>
    <div class="gauge" aria-hidden="true">
      <span class="within" style.width="{100.0 * F64(within) / span}%"></span>
      <span class="excess" style.width="{100.0 * F64(load - within) / span}%"></span>
    </div>
  </div>
}
