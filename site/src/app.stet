import widgets/tooltips
import ./session
import ./views/box { OpenBox }
import ./views/refusal { RefusalDialog }
import ./views/sheet { Sheet }

view Page() {
  <main class="page">
    <header class="masthead">
      <hgroup>
        <h1>"Gauge Block Stacks"</h1>
        <p>"Build every length at once from one box, and wait for them only once."</p>
      </hgroup>
    </header>
    <Sheet/>
    <OpenBox/>
    if session.refusal is some(refusal) { <RefusalDialog refusal={refusal}/> }
    <tooltips.Tooltips/>
  </main>
}
