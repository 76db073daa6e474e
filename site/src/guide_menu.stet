// What a writer can do to a guide as a whole.
import calls
import editing { Draft }
import icons { Icon }
import router
import widgets/dialog
import widgets/menus
import ../../share/guide { About }
import ../../src/drafts
import ../../src/guides { LiveEdition, Workbench }
import ../../src/publishing
import ./layout { Field, LongField, SaveOrCancel }

pub view GuideMenu(bench: Workbench) {
  live decision = calls.deciding_on(bench.draft)
  var is_describing = false

  fn delete() {
    if await dialog.confirm(
      "Delete this guide?",
      detail: "This can't be undone.",
      accept: "Delete",
      is_destructive: true,
    ) {
      await Server.guides.delete(@decision.seen)
      router.replace("/guides")
    }
  }

  <menus.Menu class="icon" aria-label="More for this guide">
    view label() { <Icon name={icons.ellipsis}/> }
    <menus.MenuItem on.click={@is_describing = true}>"Edit title and summary"</menus.MenuItem>
    if bench.live is some(edition) {
      <menus.MenuItem on.click={await withdraw(edition)}>
        "Withdraw from the help site"
      </menus.MenuItem>
    } else {
      <menus.MenuItem on.click={await delete()}>"Delete guide"</menus.MenuItem>
    }
  </menus.Menu>
  if @is_describing {
    <AboutForm
      id={bench.draft.id}
      about={bench.draft.guide.about}
      on.close={@is_describing = false}
    />
  }
}

fn withdraw(edition: LiveEdition) {
  detail = "Customers will no longer find it. Its draft stays."
  if await dialog.confirm(
    "Withdraw edition {edition.number}?",
    detail: detail,
    accept: "Withdraw",
  ) {
    // allow(unchecked-edit): The question names this edition, and a later one is refused.
    await Server.publishing.withdraw(calls.Seen.of(edition))
  }
}

view AboutForm(id: Text, about: About, on.close) {
  var draft = Draft.of(about)

  <dialog.Dialog aria-label="Title and summary" on.close={on.close()}>
    <form
      edits={edit @draft}
      key={id}
      on.submit={
        await Server.drafts.describe(id, form)
        on.close()
      }
    >
      <h2>"Title and summary"</h2>
      <Field label="Title" value={edit @draft.title} required autofocus/>
      <LongField label="Summary for customers (optional)" value={edit @draft.summary}/>
      <SaveOrCancel on.cancel={on.close()}/>
    </form>
  </dialog.Dialog>
}
