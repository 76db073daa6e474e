// Whether a guide is live, and the button that makes it so.
import calls
import icons { Icon }
import widgets/dialog
import widgets/toasts
import ../../src/guides { Workbench }
import ../../src/publishing

// `number` is that of the live edition, if there is one.
pub view LiveBadge(number: Int?) {
  if number is some(edition) {
    <span class="badge success">"Live: edition {edition}"</span>
  } else {
    <span class="badge">"Not live"</span>
  }
}

pub view PublishButton(bench: Workbench, can_publish: Bool) {
  live decision = calls.deciding_on(bench.draft)
  live is_published = bench.live?.guide == bench.draft.guide

  fn publish() {
    detail = if bench.live is none {
      "Anyone will be able to follow it on the help site."
    } else {
      "It replaces the live edition. Customers who are partway through keep the answers that still apply."
    }

    if await dialog.confirm("Publish this guide?", detail: detail, accept: "Publish now") {
      await Server.publishing.publish(@decision.seen)
      toasts.show("The guide is live.", kind: :success)
    }
  }

  if not can_publish and not @is_published {
    <small class="muted wide-only" style.order="-1">"Mend the endings to publish"</small>
  }
  <button class="primary" disabled={@is_published or not can_publish} on.click={await publish()}>
    if @is_published {
      <Icon name={icons.check}/>"Published"
    } else {
      <Icon name={icons.send}/>"Publish"
    }
  </button>
}
