// A tab for each sitting, with its letters.
import widgets/tabs
import ../saved
import ../shown
import ../stack { Stack }
import ./tag { Tag }

// The children are the sitting that's shown. With only one, there's nothing to switch.
pub view Sittings(children: view()) {
  live count = saved.job.sittings.size

  <div tabindex="-1">
    if @count > 1 {
      <tabs.Tabs
        id="sittings"
        class="sittings"
        aria-label="Sittings"
        items={List.filled_by(@count, at => at)}
        selected={shown.sitting}
        on.select={shown.switch_to(value)}
      >
        view label(at) {
          if saved.job.sittings.get(at) is some(bench) {
            <Label number={at + 1} stacks={bench.stacks}/>
          }
        }
      </tabs.Tabs>
      <tabs.Panel id="sittings" class="panel">children()</tabs.Panel>
    } else {
      children()
    }
  </div>
}

view Label(number: Int, stacks: List<Stack>) {
  live waiting = stacks.filter(stack => not stack.is_built())

  <span class="label">
    <strong>"Sitting {number}"</strong>
    <Letters stacks={stacks.filter(stack => stack.is_built())}/>
    if not @waiting.is_empty() {
      <span class="waiting">" waiting:"<Letters stacks={@waiting}/></span>
    }
  </span>
}

view Letters(stacks: List<Stack>) {
  for stack in stacks { " "<Tag letter={stack.letter}/> }
}
