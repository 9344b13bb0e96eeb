// A dialog in which she makes the page's box match her own.
import router
import widgets/dialog
import ../block_set { BlockSet, Mistake, Standard }
import ../length { Misreading, Unit }
import ../session
import ../shown

const discard_question = "Discard the sizes that you’ve typed?"

fn may_discard() -> Bool {
  await dialog.confirm(
    discard_question,
    accept: "Discard",
    decline: "Keep editing",
    is_destructive: true,
  )
}

pub view BoxEditor(on.close) {
  var unit = shown.bench.box.unit
  var listing = shown.bench.box.listing()
  var started_from = shown.bench.box.listing()
  var submitted: BlockSet? = none
  var problem: Text? = none
  live has_typed = @listing != @started_from

  // The editor stays open behind a refusal, so that backing out doesn't lose her typing.
  task close_once_changed {
    run while @submitted == shown.bench.box

    on.close()
  }

  task guard_her_typing {
    run while @has_typed

    await router.ask_before_leaving(discard_question)
  }

  action dismiss() {
    skip if running

    if @has_typed and not await may_discard() { return }
    await on.close()
  }

  action start_from(standard: Standard) {
    skip if running

    if @has_typed and not await may_discard() { return }
    @unit = standard.unit
    @listing = standard.contents().listing()
    @started_from = @listing
    @problem = none
  }

  fn use_box() {
    box = block_set.parse(@listing, @unit) catch error {
      @problem = match error {
        Mistake(mistake) => mistake.message()
        Misreading(misreading) => misreading.message()
      }

      return
    }

    @submitted = box
    if box != shown.bench.box { session.make(:use_box(box)) }
  }

  <dialog.Dialog class="editor" aria-labelledby="editor-title" on.close={dismiss()}>
    <h2 id="editor-title">"What’s in your box?"</h2>
    <form on.submit={use_box()}>
      <div class="row" role="group" aria-label="Standard sets">
        for standard in Standard.all {
          <button
            type="button"
            class="small"
            aria-pressed={@unit == standard.unit and @listing == standard.contents().listing()}
            on.click={start_from(standard)}
          >
            {standard.title}
          </button>
        }
      </div>
      <label>
        "Sizes"
        <textarea
          aria-label="Sizes"
          rows="6"
          spellcheck="false"
          value={edit @listing}
          on.input={@problem = none}
        ></textarea>
        <small>
          "Each line is a row of the box: a list of sizes, or a series such as 1 to 9 by 0.5."
        </small>
      </label>
      <label>
        "Unit"
        <select value={edit @unit}>
          for choice in Unit.all { <option value={choice.name}>{choice.plural}</option> }
        </select>
      </label>
      if @problem is some(problem) { <p role="alert">{problem}</p> }
      <footer>
        <button type="button" on.click={on.close()}>"Cancel"</button>
        <button class="primary">"Use this box"</button>
      </footer>
    </form>
  </dialog.Dialog>
}
