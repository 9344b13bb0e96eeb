// One stack, set out as a sum.
import icons { Icon }
import ../length { places_for }
import ../session
import ../stack { Stack }
import ./figure { Figure }
import ./tag { Tag }

pub view Column(stack: Stack) {
  live places = places_for(stack.blocks + [stack.length])

  <article class="column" id="stack-{stack.letter}" aria-label="Stack {stack.name()}">
    <div class="sum">
      <header>
        <Tag letter={stack.letter}/>
        <button
          class="plain tool"
          aria-label="Remove stack {stack.name()}"
          data-tip="Remove this length"
          on.click={session.make(:remove(stack.letter))}
        >
          <Icon name={icons.x}/>
        </button>
      </header>
      <ol>
        for block in stack.blocks {
          <li><span class="line"><Figure length={block} places={@places}/></span></li>
        }
      </ol>
      <div class="total"><Figure length={stack.length} places={@places}/></div>
    </div>
  </article>
}
