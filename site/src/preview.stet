// Lets a colleague answer a draft's questions as a customer would.
import icons { Icon }
import widgets/dialog
import ../../share/catalog { Catalog }
import ../../share/guide { Guide }
import ../../share/help_page
import ../../share/tree { Answer }
import ./layout { IconButton }
import ./walkthrough { Walkthrough }

pub view PreviewButton(known: Catalog, draft: Guide) {
  var is_open = false

  <button on.click={@is_open = true}><Icon name={icons.play}/>"Preview"</button>
  if @is_open {
    <Preview known={known} draft={draft} on.close={@is_open = false}/>
  }
}

view Preview(known: Catalog, draft: Guide, on.close) {
  var path = List<Answer>()

  <dialog.Dialog class="stack" aria-label="Preview" on.close={on.close()}>
    <div class="row">
      <strong>"Preview of the draft"</strong>
      <span class="end">
        <IconButton icon={icons.x} label="Close the preview" on.click={on.close()}/>
      </span>
    </div>
    if help_page.at(draft, @path, known.remedies, has_caution: false) is some(page) {
      <Walkthrough page={page} on.go={@path = value}/>
    } else {
      <p>"Another writer has removed this step."</p>
      <button on.click={@path = []}>"Start again"</button>
    }
  </dialog.Dialog>
}
