// A shipper's daily request to a gas pipeline. This file lays out the page. Its parts are in
// views/, what it remembers is in desk/, and the rules that it keeps are in rules/.
import icons { Icon }
import locale
import widgets/dialog
import widgets/shortcuts
import widgets/tabs
import widgets/toasts
import widgets/tooltips
import ./desk/decisions
import ./desk/edits
import ./desk/shown
import ./desk/store
import ./device { BrowserClock, DeviceClock }
import ./trial { Step }
import ./views/checks { Checks, ProblemBar }
import ./views/contracts { Contracts }
import ./views/day_list { DayList }
import ./views/deliveries { Deliveries }
import ./views/help { Help }
import ./views/map { FlowMap }
import ./views/new_day
import ./views/receipts { Receipts }
import ./views/review { Review }
import ./views/timeline { Closing, Timeline }
import ./views/trial_panel { TrialPanel }

with DeviceClock = BrowserClock {}

// No handler takes one of these steps, which can't be undone, unless the shipper has agreed.
claim before decisions.start_over(_, _, _) { dialog.confirm(accept: "Start over") returned true }
claim before decisions.start_day(start) { new_day.ask returned some(start) }
claim before decisions.advance(_, _) { dialog.confirm(accept: "Move on") returned true }
claim before decisions.take_back(_, _) { dialog.confirm(accept: "Take it back") returned true }

type Command = undo | redo

// Going back to the first step keeps another day's File button from appearing under the pointer.
task notice_erased_day {
  run while shown.is_erased

  shown.leave_erased_day()
  trial.open(:write)
}

view Page() {
  var listener = shortcuts.Listener()

  live commands = [
    shortcuts.Command { id: Command.undo, label: "Undo", keys: "mod+z" },
    shortcuts.Command { id: Command.redo, label: "Redo", keys: "mod+shift+z" },
  ]

  <div
    class="page"
    on.keydown={match @listener.press(event, @commands) {
      some(:undo) => edits.undo()
      some(:redo) => edits.redo()
      none => {}
    }}
  >
    <Masthead/>
    <DayList/>
    <Closing/>
    if store.has_lost(shown.day.date) {
      <p class="alert warning" role="alert">
        "Your saved work couldn't be read, so this is the example. It knows nothing of what you had filed, or of the gas that had flowed."
      </p>
    }
    if store.is_unsaved { <UnsavedWarning/> }
    // Whatever is half entered, sorted or being pressed goes with the day that it began on.
    <main key={shown.id}>
      <div class="work">
        <FlowMap/>
        <Steps/>
      </div>
      <aside><Checks/><Contracts/></aside>
    </main>
    <ProblemBar/>
    <new_day.StartQuestion/>
    <dialog.ConfirmDialog/>
    <toasts.ToastList/>
    <tooltips.Tooltips/>
  </div>
}

view UnsavedWarning() {
  <div class="alert warning unsaved">
    <p role="alert">
      "Your latest work isn't saved, and will be lost if this page is closed. The browser's storage is full or blocked, or another tab has saved in the meantime. Download any filing that you need."
    </p>
    <button class="small" on.click={store.save_again()}>"Try saving again"</button>
  </div>
}

view Steps() {
  <div class="panel steps">
    <tabs.Tabs
      id="steps"
      aria-label="Steps"
      items={Step.all}
      selected={trial.step}
      on.select={trial.open(value)}
    >
      view label(step) {
        <span class="number" aria-hidden="true">"{Int(step) + 1}"</span>{step.label}
      }
    </tabs.Tabs>
    <tabs.Panel id="steps">
      <div class="stack form">
        match trial.step {
          :write => { <Deliveries/><Receipts/> }
          :trial => <TrialPanel/>
          :file => <Review/>
        }
      </div>
    </tabs.Panel>
  </div>
}

view Masthead() {
  var is_helping = false

  <header>
    <img src="/icon.svg" alt="" width="40" height="40"/>
    <hgroup>
      <h1>"Daily gas shipping request"</h1>
      <p>"For the gas day of {locale.date(shown.day.date, :full)}"</p>
    </hgroup>
    <div class="cycles"><Timeline/></div>
    <div class="tools">
      <button
        class="ghost icon"
        aria-label="Undo"
        data-tip="Undo"
        disabled={not shown.can_undo}
        on.click={edits.undo()}
      >
        <Icon name={icons.undo_2}/>
      </button>
      <button
        class="ghost icon"
        aria-label="Redo"
        data-tip="Redo"
        disabled={not shown.can_redo}
        on.click={edits.redo()}
      >
        <Icon name={icons.redo_2}/>
      </button>
      <button
        class="ghost icon"
        aria-label="How it works"
        data-tip="How it works"
        on.click={@is_helping = true}
      >
        <Icon name={icons.circle_question_mark}/>
      </button>
    </div>
  </header>
  if @is_helping { <Help on.close={@is_helping = false}/> }
}
