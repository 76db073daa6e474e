// Lets a colleague answer a draft's questions as a customer would.
import icons { Icon }
import widgets/dialog
import ../../share/catalog { Catalog }
import ../../share/guide { Guide }
import ../../share/help_page
import ../../share/tree { Turn }
import ../../share/walk
import ./layout { IconButton }
import ./walkthrough { Walkthrough }

pub view PreviewButton(known: Catalog, draft: Guide) {
  var is_open = false

  <button on.click={@is_open = true}><Icon name={icons.play}/>"Preview"</button>
  if @is_open {
    <Preview known={known} draft={draft} on.close={@is_open = false}/>
  }
}

view Preview(known: Catalog, draft: Guide, on.close) {
  var trail = List<Turn>()
  live path = @trail.map(turn => turn.answer)
  live has_caution = walk.needs_caution(draft.root, @path, known.faults.values(), known.remedies)

  // If another writer swaps two tries, the one that was skipped mustn't be listed as tried.
  live has_same_tries = draft.root.trail(@path) is some(now) and tries_in(now) == tries_in(@trail)

  <dialog.Dialog class="stack" aria-label="Preview" on.close={on.close()}>
    <div class="row">
      <strong>"Preview of the draft"</strong>
      <span class="end">
        <IconButton icon={icons.x} label="Close the preview" on.click={on.close()}/>
      </span>
    </div>
    if @has_same_tries and help_page.at(draft, @path, known.remedies, @has_caution) is some(page) {
      <Walkthrough page={page} on.go={@trail = draft.root.trail(value) else []}/>
    } else {
      <p>"Another writer has removed this step."</p>
      <button on.click={@trail = []}>"Start again"</button>
    }
  </dialog.Dialog>
}

// Has none for each question, so that the tries keep their places.
fn tries_in(trail: [Turn]) -> List<Text?> {
  trail.map(turn => if turn.prompt is :attempt(id) { some(copy id) } else { none })
}
