// On paper, each sitting has a page. Those that aren't shown are drawn all the time, and hidden on
// screen, since the browser's own Print command doesn't wait for the page.
import ../bench { Bench }
import ../saved
import ../shown
import ./box { OpenBox }
import ./sheet { Sheet }

// The shown one is outside the loops, so that it keeps her typing and the focus as she switches.
pub view EverySitting() {
  for at, bench in saved.job.sittings key at {
    if at < shown.sitting { <Sitting at={at} bench={bench} is_shown={false}/> }
  }
  <Sitting at={shown.sitting} bench={shown.bench} is_shown={true}/>
  for at, bench in saved.job.sittings key at {
    if at > shown.sitting { <Sitting at={at} bench={bench} is_shown={false}/> }
  }
}

view Sitting(at: Int, bench: Bench, is_shown: Bool) {
  live count = saved.job.sittings.size

  <div class="sitting" class.other={not is_shown}>
    if @count > 1 { <h2>"Sitting {at + 1} of {@count}"</h2> }
    <Sheet bench={bench} is_shown={is_shown}/>
    <OpenBox bench={bench} is_shown={is_shown}/>
  </div>
}

// A test can't see the browser's own print dialog, so it stands in here.
pub port Printer {
  print()
}

pub data BrowserPrinter {}

pub BrowserPrinter is Printer {
  fn print(self) { Window.print() }
}
