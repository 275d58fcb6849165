// The running balance, and each problem with a button that mends it.
import icons { Icon }
import ../desk/edits
import ../desk/shown
import ../rules/day { Moved }
import ../rules/network { Source }
import ../rules/problems { Problem }
import ../rules/request { Contract }
import ../trial
import ./controls { name_of }
import ./review

pub view Checks() {
  request = shown.draft
  left = request.received() - request.fuel() - request.delivered()

  <section class="panel stack" id="checks" tabindex="-1">
    <h2>"Balance " <small class="muted">"in Dth"</small></h2>
    <dl class="ledger">
      <div><dt>"Put in"</dt><dd>{request.received().with_commas()}</dd></div>
      <div><dt>"− Kept as fuel"</dt><dd>{request.fuel().with_commas()}</dd></div>
      <div><dt>"− Taken out"</dt><dd>{request.delivered().with_commas()}</dd></div>
      <div class="total" class.bad={left != 0}>
        <dt>
          if left < 0 { "Short by" } else { "Left over" }
        </dt>
        <dd>{left.abs().with_commas()}</dd>
      </div>
    </dl>
    if shown.is_first_visit and not shown.is_closed {
      <p class="welcome">
        "This example has two mistakes. Mend them, try a cutback, and then file it."
      </p>
    }
    <div class="stack problems" aria-live="polite">
      for problem in shown.open_problems key subject(problem) { <ProblemCard problem={problem}/> }
      if shown.is_closed {
        <p class="closed">
          "This gas day is closed. To file this draft, start another day from it."
        </p>
      } else if shown.open_problems.is_empty() {
        <p class="clear good"><Icon name={icons.circle_check}/>"Every check passes."</p>
        if shown.can_file and trial.step != :file {
          <button class="primary" on.click={review.bring_into_sight()}>
            "Review it for filing"
          </button>
        }
      }
    </div>
  </section>
}

// On a narrow screen the checks are below the form, so this stays in sight and leads to them.
pub view ProblemBar() {
  count = shown.open_problems.size

  if count > 0 {
    <a class="problem-bar" href="#checks">
      "{count.with_noun("problem", "problems")} to mend"<Icon name={icons.arrow_down}/>
    </a>
  }
}

// An entry that's still being typed takes effect as a button goes down, and may change the move
// that's offered. Each move has a card of its own, so that the press can't end on a different one.
fn subject(problem: Problem) -> Text {
  match problem {
    :late(moved) => "{moved.delivery.id}"
    :overloaded(contract) => match problems.relief(shown.draft, shown.day, contract) {
      some(moved) => "{contract.name}: {moved.id} to {moved.contract.name}"
      none => contract.name
    }
    :unbalanced(source) => source.name
  }
}

// `mend` is the label of the button that mends the problem, if one can.
data Advice { title: Text, detail: Text, mend: Text? = none }

view ProblemCard(problem: Problem) {
  advice = match problem {
    :late(moved) => on_late(moved)
    :overloaded(contract) => on_overloaded(contract)
    :unbalanced(source) => on_unbalanced(source)
  }

  <div class="problem">
    <h3>{advice.title}</h3>
    <p>{advice.detail}</p>
    if advice.mend is some(label) {
      <button class="small" on.click={edits.mend(problem)}>{label}</button>
    }
  </div>
}

fn on_late(moved: Moved) -> Advice {
  (filed, flowed) = (moved.delivery, moved.flowed.with_commas())
  title = "Too late for {name_of(filed)}"
  drafted = shown.draft.find(filed.id) else {
    removed = "It's been removed, but {flowed} has already flowed."
    if shown.draft.is_full() {
      return Advice { title, detail: "{removed} Remove another delivery to make room for it." }
    }

    return Advice { title, detail: removed, mend: "Bring it back at {flowed}" }
  }

  if drafted.contract != filed.contract {
    detail = "{flowed} has already flowed on the {filed.contract.label} contract."
    raise = if drafted.quantity < moved.flowed { ", at {flowed}" } else { "" }
    return Advice { title, detail, mend: "Put it back on {filed.contract.label}{raise}" }
  }

  detail = "It asks for {drafted.quantity.with_commas()}, but {flowed} has already flowed."
  Advice { title, detail, mend: "Raise it to {flowed}" }
}

fn on_overloaded(contract: Contract) -> Advice {
  excess = shown.draft.load(contract) - contract.limit
  title = "The {contract.label} contract is overloaded"
  detail = "It's {excess.with_commas()} over its limit."
  moved = problems.relief(shown.draft, shown.day, contract) else return Advice {
    title,
    detail: "{detail} Lower a delivery, or split it between contracts.",
  }

  Advice { title, detail, mend: "Move {moved.route.outlet.label} to {moved.contract.label}" }
}

fn on_unbalanced(source: Source) -> Advice {
  (received, needed) = (shown.draft.receipts.at(source), shown.draft.needed_at(source))
  gap = (received - needed).abs().with_commas()
  Advice {
    title: if received < needed {
      "{source.label} is {gap} short"
    } else {
      "{source.label} has {gap} too much"
    },
    detail: "Its deliveries and their fuel come to {needed.with_commas()}.",
    mend: "Put in {needed.with_commas()}",
  }
}
