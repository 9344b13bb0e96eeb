// One stack, set out as a sum.
import icons { Icon }
import ../bench { Bench }
import ../history
import ../length { Length, places_for, show }
import ../news { new_blocks }
import ../saved
import ../session
import ../stack { Stack }
import ./advice { Advice }
import ./figure { Figure }
import ./move_menu { MoveMenu }
import ./tag { Tag }
import ./total { Total }

pub view Column(bench: Bench, stack: Stack) {
  <article class="column" class.waiting={not stack.is_built()} aria-label="Stack {stack.name()}">
    if stack.is_built() { <Sum stack={stack}/> } else { <Waiting bench={bench} stack={stack}/> }
  </article>
}

// A length that can't be made is a sum with a number missing.
view Waiting(bench: Bench, stack: Stack) {
  <Sum stack={stack}/>
  <div class="note">
    <strong>
      if stack.is_undecided { "No stack found" } else { "Can’t be made" }
    </strong>
    <Advice stack={stack} setting={:on_the_sheet(bench)} on.accept={session.ask(value)}/>
  </div>
}

view Sum(stack: Stack) {
  live blocks = stack.figures()
  live places = places_for(@blocks + [stack.length])

  <div class="sum">
    <Heading stack={stack}/>
    <ol>
      for block in @blocks {
        <li><Line stack={stack} block={block} places={@places}/></li>
      }
      if not stack.is_built() { <li class="line unknown">"?"</li> }
    </ol>
    <Total stack={stack} places={@places}/>
    if stack.is_built() and saved.job.sittings.size > 1 {
      <button
        class="plain repeat"
        aria-label="Repeat in every sitting: stack {stack.name()}"
        on.click={session.ask(:repeat(stack.letter))}
      >
        "Repeat in every sitting"
      </button>
    }
  </div>
}

view Heading(stack: Stack) {
  live is_all_pinned = stack.is_all_pinned()

  <header>
    <Tag letter={stack.letter}/>
    if stack.is_built() {
      <button
        class="plain tool"
        aria-label="Pin all of stack {stack.name()}"
        aria-pressed={@is_all_pinned}
        data-tip={if @is_all_pinned { "Unpin the whole stack" } else { "Pin the whole stack" }}
        on.click={session.set_pinned(stack.letter, stack.blocks, not @is_all_pinned)}
      >
        <Icon name={icons.pin}/>
      </button>
    }
    <MoveMenu stack={stack}/>
    <button
      class="plain tool"
      aria-label="Remove stack {stack.name()}"
      data-tip="Remove this length"
      on.click={session.make(:remove(stack.letter))}
    >
      <Icon name={icons.x}/>
    </button>
  </header>
}

view Line(stack: Stack, block: Length, places: Int) {
  live is_pinned = stack.pins.has(block)
  live is_new = history.previous is some(before) and new_blocks(before, stack).has(block)

  <button
    class="plain line"
    class.moved={@is_new}
    aria-label="Pin {show(block)} in stack {stack.name()}"
    aria-pressed={@is_pinned}
    on.click={session.set_pinned(stack.letter, [block], not @is_pinned)}
  >
    <Figure length={block} places={places}/>
    <span class="pin"><Icon name={icons.pin}/></span>
  </button>
}
