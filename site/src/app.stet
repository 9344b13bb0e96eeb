import icons { Icon }
import widgets/dialog
import widgets/tooltips
import ./bench { Bench }
import ./job { Job }
import ./keys
import ./messages { Messages }
import ./plan { plan }
import ./request { choose, insist }
import ./saved
import ./session
import ./views/box { OpenBox }
import ./views/printout { BrowserPrinter, Printer, Printout }
import ./views/refusal { RefusalDialog }
import ./views/sheet { Sheet }

// No handler can go round the claims of `choose`, `insist` and `plan`.
claim never uses Bench.from_draft except [choose, insist, plan]
claim never uses Job.from_sittings except [choose, insist, plan]

claim before session.step_to(next) {
  (any choose(chosen, _) returned _ { chosen == next })
    or (any insist(insisted, _, _) returned _ { insisted == next })
    or any plan(planned, _) returned _ { planned == next }
}

claim never uses session.save except [session.step_to, session.go_back, session.go_forward]
claim never uses Storage.set except [session.save]

with Printer = BrowserPrinter {}

view Page() {
  <main class="page" on.keydown={keys.press(event)}>
    <Masthead/>
    if saved.is_unreadable {
      <p class="alert warning">
        "Your saved sheet couldn’t be read. Check the box, and strike out its blocks again."
      </p>
    }
    <Printout><Sheet/><OpenBox/></Printout>
    if session.refusal is some(refusal) { <RefusalDialog refusal={refusal}/> }
    <dialog.ConfirmDialog/>
    <Messages/>
    <tooltips.Tooltips/>
  </main>
}

view Masthead() {
  <header class="masthead">
    <hgroup>
      <h1>"Gauge Block Stacks"</h1>
      <p>"Build every length from one box, and wait for them only once."</p>
    </hgroup>
    <div class="row">
      <button class="ghost" disabled={not session.can_undo} on.click={session.go_back()}>
        <Icon name={icons.undo_2}/>"Undo"
      </button>
      <button class="ghost" disabled={not session.can_redo} on.click={session.go_forward()}>
        <Icon name={icons.redo_2}/>"Redo"
      </button>
      <button class="ghost" on.click={Printer.print()}><Icon name={icons.printer}/>"Print"</button>
    </div>
  </header>
}
