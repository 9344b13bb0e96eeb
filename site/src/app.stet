import icons { Icon }
import widgets/dialog
import widgets/tooltips
import ./bench { Bench }
import ./history
import ./job { Job }
import ./keys
import ./messages { Messages }
import ./plan { plan }
import ./request { choose, insist }
import ./saved
import ./session
import ./views/printout { BrowserPrinter, EverySitting, Printer }
import ./views/refusal { RefusalDialog }

// No handler can go round the claims of `choose`, `insist` and `plan`.
claim never uses Bench.from_draft except [choose, insist, plan]
claim never uses Job.from_sittings except [choose, insist, plan]

claim before history.step_to(next) {
  (any choose(chosen, _) returned _ { chosen == next })
    or (any insist(insisted, _, _) returned _ { insisted == next })
    or any plan(planned, _) returned _ { planned == next }
}

claim never uses history.save except [history.step_to, history.go]
claim never uses Storage.set except [history.save]

with Printer = BrowserPrinter {}

view Page() {
  <main class="page" on.keydown={keys.press(event)}>
    <Masthead/>
    if saved.is_unreadable {
      <p class="alert warning">
        "Your saved sheet couldn’t be read. Check the box, and strike out its blocks again."
      </p>
    }
    <EverySitting/>
    if session.refusal is some(refusal) { <RefusalDialog refusal={refusal}/> }
    <dialog.ConfirmDialog/>
    <Messages/>
    <tooltips.Tooltips/>
  </main>
}

view Masthead() {
  <header class="masthead">
    <hgroup>
      <h1>"Gauge Block Stacks"</h1>
      <p>"Build every length from one box, and wait for them only once."</p>
    </hgroup>
    <div class="row">
      <button class="ghost" disabled={not history.can_undo} on.click={history.go(:undo)}>
        <Icon name={icons.undo_2}/>"Undo"
      </button>
      <button class="ghost" disabled={not history.can_redo} on.click={history.go(:redo)}>
        <Icon name={icons.redo_2}/>"Redo"
      </button>
      <button class="ghost" on.click={Printer.print()}><Icon name={icons.printer}/>"Print"</button>
    </div>
  </header>
}
