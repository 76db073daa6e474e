// Every guide, with how its draft does against the faults.
import icons { Icon }
import router
import widgets/dialog
import widgets/relative_time { RelativeTime }
import ../../share/review { Tally }
import ../../src/account
import ../../src/contact
import ../../src/drafts
import ../../src/guides { Summary }
import ../../src/samples
import ./badges { LiveBadge }
import ./contact_notice { ContactNotice }
import ./layout { Field, LongField, SaveOrCancel, Shell }
import ./phrases

view GuidesScreen() at "/guides" in Shell {
  live summaries = await Server.guides.list()
  live permissions = await Server.account.my_permissions()
  live can_load_sample = await Server.samples.can_load()
  live support_contact = await Server.contact.get()
  var is_adding = false

  <title>"Guides"</title>
  <main class="flow">
    <header>
      <hgroup>
        <h1>"Guides"</h1>
        <p>
          "A guide can go live once every fault reaches its own remedy or support, and no remedy is wrong or untested."
        </p>
      </hgroup>
      if @permissions.has(:write_guides) {
        <button class="primary" on.click={@is_adding = true}>
          <Icon name={icons.plus}/>"New guide"
        </button>
      }
    </header>
    <ContactNotice contact={@support_contact} may_set={@permissions.has(:administer)}/>
    if @summaries.is_empty() {
      <div class="empty">
        <p>"Nobody has written a guide yet."</p>
        if @can_load_sample {
          <button on.click={await Server.samples.load()}>"Load a sample thermostat"</button>
        }
      </div>
    }
    <ul class="tiles">
      for summary in @summaries { <GuideTile summary={summary}/> }
    </ul>
    if @is_adding { <NewGuideForm on.close={@is_adding = false}/> }
  </main>
}

view GuideTile(summary: Summary) {
  <li class="card tile">
    <h2><a href="/guides/{summary.id}">{summary.about.title}</a></h2>
    <p class="muted">{summary.about.summary}</p>
    <div class="badges">
      <LiveBadge number={summary.live_number}/>
      if summary.caution_count > 0 {
        <span class="badge warning">{summary.caution_count.with_noun("caution", "cautions")}</span>
      }
      if summary.live_untested.total > 0 {
        <span class="badge warning">"{untested(summary.live_untested)} live"</span>
      }
      if summary.has_unpublished_changes {
        <span class="badge primary">"Unpublished changes"</span>
      }
    </div>
    <DraftStatus summary={summary}/>
    <small class="muted">
      "{summary.question_count.with_noun("question", "questions")} · {summary.changed_by}, "
      <RelativeTime at={summary.changed_at} is_past={true}/>
    </small>
  </li>
}

view DraftStatus(summary: Summary) {
  if summary.misled_count > 0 {
    <p class="status danger">
      "Draft ends wrongly for {summary.misled_count.with_noun("fault", "faults")}"
    </p>
  } else if summary.untested.total > 0 {
    <p class="status warning">"Draft has {untested(summary.untested)}"</p>
  } else if not summary.can_publish {
    <p class="status warning">"Draft is unfinished"</p>
  } else {
    <p class="status success">"Draft passes"</p>
  }
}

fn untested(counted: Tally) -> Text { phrases.tally(counted, kind: "untested ") }

view NewGuideForm(on.close) {
  <dialog.Dialog aria-label="New guide" on.close={on.close()}>
    <form
      on.submit={
        id = await Server.drafts.create(form)
        router.push("/guides/{id}")
      }
    >
      <h2>"New guide"</h2>
      <Field label="Title" name="title" placeholder="My heating won't come on" required autofocus/>
      <LongField label="Summary for customers (optional)" name="summary"/>
      <SaveOrCancel save="Start writing" on.cancel={on.close()}/>
    </form>
  </dialog.Dialog>
}
