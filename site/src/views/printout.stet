// On paper, each sitting has a page. Those that aren't shown are drawn all the time, and hidden on
// screen, since the browser's own Print command doesn't wait for the page.
import ../bench { Bench }
import ../saved
import ../shown
import ./box { PrintedBox }
import ./sheet { PrintedSheet }

// A test can't see the browser's own print dialog, so it stands in here.
pub port Printer {
  print()
}

pub data BrowserPrinter {}

pub BrowserPrinter is Printer {
  fn print(self) { Window.print() }
}

// The children are the sitting that's shown.
pub view Printout(children: view()) {
  for at, bench in saved.job.sittings key at {
    if at < shown.sitting { <OtherSitting at={at} bench={bench}/> }
  }
  <div class="sitting"><Title at={shown.sitting}/>children()</div>
  for at, bench in saved.job.sittings key at {
    if at > shown.sitting { <OtherSitting at={at} bench={bench}/> }
  }
}

view OtherSitting(at: Int, bench: Bench) {
  <div class="sitting other">
    <Title at={at}/>
    <PrintedSheet bench={bench}/>
    <PrintedBox bench={bench}/>
  </div>
}

view Title(at: Int) {
  live count = saved.job.sittings.size

  if @count > 1 { <h2>"Sitting {at + 1} of {@count}"</h2> }
}
