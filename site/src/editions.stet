// A guide's published editions, and how the draft differs from one of them.
import calls
import locale
import extra/diff_view
import widgets/dialog
import widgets/toasts
import ../../share/catalog { Catalog }
import ../../share/guide { Guide }
import ../../share/tree { Step }
import ../../src/drafts
import ../../src/guides { PastEdition, Workbench }
import ./phrases

pub view Editions(known: Catalog, bench: Workbench, may_edit: Bool) {
  live history = Server.guides.history(bench.draft.id)
  var chosen: Int? = none

  editions = @history else return

  if (editions.first_where(it => it.number == @chosen) else editions.first()) is some(shown) {
    <div class="editions">
      <ul class="list">
        for edition in editions {
          <li>
            <button
              class="plain"
              aria-label="Edition {edition.number}"
              aria-pressed={edition.number == shown.number}
              on.click={@chosen = edition.number}
            >
              <strong>"Edition {edition.number}"</strong>
              <small>"{edition.published_by}, {locale.date_time(edition.published_at)}"</small>
            </button>
            if edition.number == bench.live?.number { <span class="badge success">"Live"</span> }
          </li>
        }
      </ul>
      <Comparison known={known} bench={bench} edition={shown} may_edit={may_edit}/>
    </div>
  } else {
    <p class="empty">"This guide has never been published."</p>
  }
}

view Comparison(known: Catalog, bench: Workbench, edition: PastEdition, may_edit: Bool) {
  live decision = calls.deciding_on(bench.draft)

  fn restore(number: Int) {
    detail = "The draft's changes will be lost. What customers see stays as it is."
    if await dialog.confirm(
      "Go back to edition {number}?",
      detail: detail,
      accept: "Replace the draft",
      is_destructive: true,
    ) {
      await Server.drafts.restore(@decision.seen, number)
      toasts.show("The draft is now a copy of edition {number}.", kind: :success)
    }
  }

  <div class="stack">
    if edition.guide == bench.draft.guide {
      <p class="empty">"The draft is the same as edition {edition.number}."</p>
    } else {
      <div class="row">
        <h2>"What the draft changes"</h2>
        if may_edit {
          <button class="end" on.click={await restore(edition.number)}>
            "Go back to edition {edition.number}"
          </button>
        }
      </div>
      <diff_view.Diff
        path="Edition {edition.number} → draft"
        before={outline(known, edition.guide)}
        after={outline(known, bench.draft.guide)}
        layout={:inline}
      />
    }
  </div>
}

// All that's in a guide, as lines to compare.
fn outline(known: Catalog, guide: Guide) -> Text {
  "{guide.about.title}\n{guide.about.summary}\n\n{step_lines(known, guide.root, "", "")}"
}

fn step_lines(known: Catalog, step: Step, indent: Str, lead: Str) -> Text {
  (first, inner) = ("{indent}{lead}{phrases.step(known, step)}", "{indent}    ")
  match step {
    :ask(question, yes, no) => {
      hint = if question.hint.is_empty() { "" } else { "{inner}({question.hint})\n" }
      "{first} [{known.symptom_name(question.symptom_id)}]\n{hint}"
        + step_lines(known, yes, inner, "Yes: ")
        + step_lines(known, no, inner, "No: ")
    }
    :attempt(_, next) => "{first}\n" + step_lines(known, next, inner, "No: ")
    :end(_) => "{first}\n"
  }
}
