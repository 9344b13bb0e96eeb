// The bottom line of a sum, which can be pressed to change the length.
import widgets/menus
import ../length { show }
import ../session
import ../shown
import ../stack { Stack }
import ./figure { Figure }

pub view Total(stack: Stack, places: Int) {
  <menus.Popover
    class="plain total"
    aria-label="Change the length of stack {stack.title()}"
    popup_label="Change the length"
    data-tip="Change this length"
    data-tip-side="bottom"
  >
    view label() { <Figure length={stack.length} places={places}/> }
    <LengthForm stack={stack}/>
  </menus.Popover>
}

view LengthForm(stack: Stack) {
  var text = show(stack.length)
  var problem: Text? = none

  fn resize() {
    lengths = length.parse_list(@text, shown.bench.box.unit) catch misreading {
      @problem = misreading.message()
      return
    }

    [new_length] = lengths else {
      @problem = "Type one length."
      return
    }

    menus.close_popover()
    session.make(:resize(stack.letter, new_length))
  }

  <form on.submit={resize()}>
    <label>
      "Length of stack {stack.name()}"
      <input autofocus autocomplete="off" value={edit @text} on.input={@problem = none}/>
    </label>
    <button class="primary">"Change"</button>
    if @problem is some(problem) { <p role="alert">{problem}</p> }
  </form>
}
