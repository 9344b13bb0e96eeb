// The open box. A block that's in a stack leaves an empty slot, marked with the stack's letter.
import icons { Icon }
import widgets/menus
import ../bench { Bench }
import ../length { Length, show }
import ../session
import ../shown
import ../stack { Stack }
import ../wording { box_summary, box_title }
import ./box_editor { BoxEditor }
import ./tag { Tag, hue_of }

// Only the sitting that's shown has controls. The others are seen on paper alone.
pub view OpenBox(bench: Bench, is_shown: Bool) {
  var is_editing = false

  <section class="box" aria-labelledby={if is_shown { "box-title" } else { none }}>
    <header>
      <h2 id={if is_shown { "box-title" } else { none }}>
        {box_title(bench.box)}
      </h2>
      <p class="summary">{box_summary(bench)}</p>
      if is_shown {
        <Controls struck={bench.struck} on.change_box={@is_editing = true}/>
      }
    </header>
    <div class="lining">
      for i, row in bench.box.rows key i {
        <ul>
          for block in row {
            holder = bench.holder(block)
            is_struck = bench.struck.has(block)
            <li>
              if is_shown {
                <Slot block={block} holder={holder} is_struck={is_struck}/>
              } else {
                <Block block={block} holder={holder} is_struck={is_struck}/>
              }
            </li>
          }
        </ul>
      }
    </div>
  </section>
  if @is_editing { <BoxEditor on.close={@is_editing = false}/> }
}

view Controls(struck: List<Length>, on.change_box) {
  <p class="hint">"Press a block to strike it out, or to pin it in a stack."</p>
  if not struck.is_empty() {
    <button class="small" on.click={session.make(:restore(struck))}>
      "Put back all struck blocks"
    </button>
  }
  <button class="small" on.click={on.change_box()}>"Change the box"</button>
}

view Block(block: Length, holder: Stack?, is_struck: Bool) {
  <span
    class="block"
    class.taken={holder is not none}
    class.struck={is_struck}
    style.--hue={holder.map(stack => hue_of(stack.letter))}
  >
    <span class="size">{show(block)}</span>
    if holder is some(stack) {
      <span class="holder">
        <Tag letter={stack.letter}/>
        if stack.pins.has(block) { <Icon name={icons.pin}/> }
      </span>
    }
  </span>
}

// A block that can be pressed.
view Slot(block: Length, holder: Stack?, is_struck: Bool) {
  live is_pinned = holder is some(stack) and stack.pins.has(block)
  live whereabouts = match holder {
    some(stack) => ", {if @is_pinned { "pinned in" } else { "in" }} stack {stack.name()}"
    none => if is_struck { ", struck out" } else { "" }
  }

  <menus.Menu class="plain slot" aria-label="Block {show(block)}{@whereabouts}">
    view label() {
      <Block block={block} holder={holder} is_struck={is_struck}/>
    }
    if is_struck {
      <menus.MenuItem on.click={session.make(:restore([block]))}>
        <Icon name={icons.undo_2}/>"Put {show(block)} back"
      </menus.MenuItem>
    } else {
      <menus.MenuItem on.click={session.make(:strike(block))}>
        <Icon name={icons.slash}/>"Strike out {show(block)}"
      </menus.MenuItem>
      <PinItems block={block}/>
    }
  </menus.Menu>
}

view PinItems(block: Length) {
  for stack in shown.bench.stacks {
    is_pinned = stack.pins.has(block)
    if block > stack.length and not is_pinned { continue }
    <menus.MenuItem on.click={session.set_pinned(stack.letter, [block], not is_pinned)}>
      if is_pinned {
        <Icon name={icons.pin_off}/>"Unpin from stack {stack.title()}"
      } else {
        <Icon name={icons.pin}/>"Pin in stack {stack.title()}"
      }
    </menus.MenuItem>
  }
}
