// The button that publishes a draft, and the question that it asks first.
import calls
import icons { Icon }
import widgets/dialog
import widgets/toasts
import ../../src/guides { Workbench }
import ../../src/publishing

// `children` are shown in the confirmation.
pub view PublishButton(bench: Workbench, can_publish: Bool, children: view()) {
  live decision = calls.deciding_on(bench.draft)
  live is_published = bench.live?.guide == bench.draft.guide
  var is_asking = false
  var is_confirmed = false

  fn publish() {
    @is_asking = true
    await until not @is_asking
    if @is_confirmed {
      await Server.publishing.publish(@decision.seen)
      toasts.show("The guide is live.", kind: :success)
    }
  }

  if not can_publish and not @is_published {
    <small class="muted wide-only" style.order="-1">"Mend the draft to publish"</small>
  }
  <button class="primary" disabled={@is_published or not can_publish} on.click={await publish()}>
    if @is_published {
      <Icon name={icons.check}/>"Published"
    } else {
      <Icon name={icons.send}/>"Publish"
    }
  </button>
  if @is_asking {
    <Confirmation
      is_live={bench.live is not none}
      on.answer={(@is_asking, @is_confirmed) = (false, value)}
    >
      children()
    </Confirmation>
  }
}

// `dialog.confirm` only shows text, and this may have a link.
view Confirmation(is_live: Bool, children: view(), on.answer: Bool) {
  <dialog.AlertDialog
    class="confirm"
    aria-label="Publish this guide?"
    aria-describedby="publishing-detail"
    on.close={on.answer(false)}
  >
    <h2>"Publish this guide?"</h2>
    <div id="publishing-detail" class="stack">
      <p class="muted">
        if is_live {
          "It replaces the live edition. Customers who are partway through keep the answers that still apply."
        } else {
          "Anyone will be able to follow it on the help site."
        }
      </p>
      children()
    </div>
    <div class="confirm-buttons">
      <button type="button" autofocus on.click={on.answer(false)}>"Cancel"</button>
      <button type="button" class="primary" on.click={on.answer(true)}>"Publish now"</button>
    </div>
  </dialog.AlertDialog>
}
