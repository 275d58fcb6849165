// Which step of the form is open, and the cutback that's being tried. A trial is never saved, and
// leaves the draft's quantities alone until it's applied.
import ./desk/edits
import ./desk/shown
import ./rules/cutback { Restriction }
import ./rules/network { Stretch }
import ./rules/request { Delivery }

pub table Step | label: Str {
  write        | "Request"
  trial        | "Trial cutback"
  file         | "Review and file"
}

const first_stretch = Stretch.trunk(:middle)

pub var step = Step.write
pub var stretch = first_stretch
var chosen_limit: Size? = none

task start_afresh {
  restart on shown.id

  (@stretch, @chosen_limit) = (first_stretch, none)
}

pub live flow = shown.draft.flow(@stretch)

// Until a limit is chosen, the stretch loses a fifth of its flow.
pub live limit: Size = @chosen_limit else @flow * 4 / 5

// A draft that contradicts what has flowed would give figures that couldn't come true.
pub live is_blocked = shown.open_problems.any(problem => problem is :late(_))
pub live is_showing = @step == :trial and not @is_blocked

live restriction = Restriction { stretch: @stretch, limit: @limit }

// The draft as the page should show it, which is cut back only during a trial.
pub live outcome = if @is_showing {
  cutback.cut_back(shown.draft, shown.day, @restriction)
} else {
  shown.draft
}

pub fn cut_from(delivery: Delivery) -> Int {
  delivery.quantity - (@outcome.find(delivery.id)?.quantity else delivery.quantity)
}

pub fn open(chosen: Step) { @step = chosen }

pub fn restrict(chosen: Stretch) {
  if chosen != @stretch { (@stretch, @chosen_limit) = (chosen, none) }
  @step = :trial
}

pub fn set_limit(chosen: Size) { @chosen_limit = chosen }

pub fn apply() -> Bool {
  // The limit is pinned, or the trial would go on to cut a fifth of what's left.
  @chosen_limit = @limit
  edits.cut_back(@restriction)
}
