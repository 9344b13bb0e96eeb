// The field where lengths are typed.
import ../keys
import ../length
import ../saved
import ../session
import ../shown
import ../stack { max_stacks }

pub view LengthEntry() {
  var text = ""
  var problem: Text? = none
  live unit = shown.bench.box.unit

  // One mistake holds back the whole list, which stays in the field to be corrected.
  fn add_lengths() {
    lengths = length.parse_list(@text, @unit) catch misreading {
      @problem = misreading.message()
      return
    }

    @problem = problem_with_count(lengths.size, max_stacks - saved.job.stacks().size)
    if @problem is not none { return }
    session.make(:add(lengths))
    @text = ""
  }

  // Adding and clearing leave the cursor here, so while there's no text to edit, it's like anywhere
  // else on the page.
  fn press(key: KeyEvent) {
    if @text.is_empty() { keys.press(KeyEvent { ..key, in_text_field: false }) }
  }

  // The browser has one history for all fields. Ctrl+Z in another would reach back to what was
  // typed here and bring the cursor with it, so that the next press undid a choice.
  fn stay_empty(change: TextEvent) {
    if @text.is_empty() and change.input_type == "historyUndo" { change.prevent_default() }
  }

  <form on.submit={add_lengths()}>
    <label for="lengths">"Lengths in {@unit.plural}"</label>
    <input
      id="lengths"
      autocomplete="off"
      placeholder={if @unit == :inch { "0.315  0.605  2.6437" } else { "5.1  10.3  17.625" }}
      aria-invalid={@problem is not none}
      value={edit @text}
      on.input={@problem = none}
      on.keydown={press(event)}
      on.beforeinput={stay_empty(event)}
    />
    <button class="primary">"Add"</button>
    if @problem is some(problem) { <p role="alert">{problem}</p> }
  </form>
}

fn problem_with_count(count: Int, room: Int) -> Text? {
  if count == 0 { return "Type a length, or several with spaces between them." }
  if count <= room { return none }
  if room == 0 {
    return "The sheet is full, with {max_stacks} lengths. Remove one first."
  }

  "The sheet holds {max_stacks} lengths, so there’s room for only {room} more."
}
