// Moves a length to another sitting, or to a new one.
import icons { Icon }
import widgets/menus
import ../moves { Move }
import ../saved
import ../session
import ../stack { Stack }

pub view MoveMenu(stack: Stack) {
  live sittings = saved.job.sittings

  // A new sitting would then be the one that it's already in.
  live is_last_and_alone = @sittings.last()?.stacks == [stack]

  <menus.Menu
    class="plain tool"
    aria-label="Move stack {stack.name()}"
    data-tip="Move to another sitting"
  >
    view label() { <Icon name={icons.arrow_right_left}/> }
    for to, bench in @sittings key to {
      if bench.has(stack.letter) { continue }
      <menus.MenuItem on.click={session.ask(:move(Move { letter: stack.letter, to }))}>
        "Move to sitting {to + 1}"
      </menus.MenuItem>
    }
    <menus.MenuItem
      disabled={@is_last_and_alone}
      on.click={session.ask(:move(Move { letter: stack.letter, to: @sittings.size }))}
    >
      "Move to a new sitting"
    </menus.MenuItem>
  </menus.Menu>
}
