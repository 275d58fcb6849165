// A shipper's daily request to a gas pipeline. This file lays out the page. Its parts are in
// views/, what it remembers is in desk.stet, and the rules that it keeps are in rules/.
import icons { Icon }
import locale
import widgets/shortcuts
import widgets/toasts
import widgets/tooltips
import ./desk
import ./views/checks { Checks }
import ./views/contracts { Contracts }
import ./views/deliveries { Deliveries }
import ./views/map { FlowMap }
import ./views/receipts { Receipts }

type Command = undo | redo

view Page() {
  var listener = shortcuts.Listener()

  live commands = [
    shortcuts.Command { id: Command.undo, label: "Undo", keys: "mod+z" },
    shortcuts.Command { id: Command.redo, label: "Redo", keys: "mod+shift+z" },
  ]

  <div
    class="page"
    on.keydown={match @listener.press(event, @commands) {
      some(:undo) => desk.undo()
      some(:redo) => desk.redo()
      none => {}
    }}
  >
    <Masthead/>
    <main>
      <div class="work">
        <FlowMap/>
        <div class="panel stack form"><Deliveries/><Receipts/></div>
      </div>
      <aside><Checks/><Contracts/></aside>
    </main>
    <toasts.ToastList/>
    <tooltips.Tooltips/>
  </div>
}

view Masthead() {
  <header>
    <img src="/icon.svg" alt="" width="40" height="40"/>
    <hgroup>
      <h1>"Daily gas shipping request"</h1>
      <p>"For the gas day of {locale.date(desk.today.date, :full)}"</p>
    </hgroup>
    <div class="tools">
      <button
        class="ghost icon"
        aria-label="Undo"
        data-tip="Undo"
        disabled={not desk.can_undo}
        on.click={desk.undo()}
      >
        <Icon name={icons.undo_2}/>
      </button>
      <button
        class="ghost icon"
        aria-label="Redo"
        data-tip="Redo"
        disabled={not desk.can_redo}
        on.click={desk.redo()}
      >
        <Icon name={icons.redo_2}/>
      </button>
    </div>
  </header>
}
