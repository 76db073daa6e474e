// The step that's selected in the chart: which faults reach it, and what a writer can do to it.
import calls
import icons { Icon }
import widgets/dialog
import widgets/menus
import widgets/toasts
import ../../share/catalog { Catalog }
import ../../share/fault { Fault }
import ../../share/review { Stop, Verdict }
import ../../share/suggest
import ../../share/tree { Ending, Step }
import ../../share/walk
import ./layout { IconButton }
import ./phrases
import ./question_forms { EditQuestionButton, NewQuestionForm }
import ./step_changes { replace_step }
import ./try_forms { TryButton }

// `room` is how many more questions the guide can have.
pub view StepPanel(
  guide_id: Text,
  known: Catalog,
  stop: Stop,
  room: Int,
  may_edit: Bool,
  on.close,
) {
  <section class="card stack step-panel" aria-label="Selected step">
    <header>
      <hgroup>
        <small class="muted">{phrases.whereabouts(stop.place.path())}</small>
        <h2>{phrases.step(known, stop.place.step)}</h2>
      </hgroup>
      <IconButton icon={icons.x} label="Close this step" on.click={on.close()}/>
    </header>
    if stop.place.step is :ask(question, _, _) {
      <p class="muted">"Asks about “{known.symptom_name(question.symptom_id)}”."</p>
    }
    if stop.place.step is :attempt(id, _) {
      <p class="muted">
        if walk.is_safe(id, known.remedies) {
          "It's marked as safe to try."
        } else {
          "It isn't marked as safe to try."
        }
      </p>
    }
    if stop.finding is some(:pointless(why)) {
      <p class="alert warning">{phrases.pointless(why)}</p>
    }
    if may_edit {
      <Changes guide_id={guide_id} known={known} stop={stop} room={room}/>
    }
    <h3>"Faults that get here"</h3>
    if stop.fault_ids.is_empty() {
      <p class="muted">"None that's recorded, so nothing tests this step."</p>
    }
    <ul class="arrivals">
      for id in stop.fault_ids {
        fault = known.faults.get(id) else continue
        <li>
          <div><a href="/faults/{id}">{fault.name}</a><small>{known.cure_for(fault)}</small></div>
          <Outcome known={known} step={stop.place.step} fault={fault}/>
        </li>
      }
    </ul>
  </section>
}

// What becomes of a fault at this step.
view Outcome(known: Catalog, step: Step, fault: Fault) {
  match step {
    :ask(question, _, _) => <span class="badge">
      {phrases.answer(fault.frequency(question.symptom_id))}
    </span>
    :attempt(id, _) => match review.try_effect(id, fault, known.remedies) {
      :cures => <span class="badge {Verdict.cured.tone}">{Verdict.cured.label}</span>
      :lets_go_on => <span class="badge">"Goes on"</span>
      :wrong => <span class="badge danger">"Wrong try"</span>
    }
    :end(_) => {
      verdict = review.verdict(step, fault, known.remedies)
      <span class="badge {verdict.tone}">{verdict.label}</span>
    }
  }
}

view Changes(guide_id: Text, known: Catalog, stop: Stop, room: Int) {
  live decision = calls.deciding_on(stop.place)
  var is_asking = false

  fn change_to(step: Step, done: Text) { await replace_step(guide_id, @decision.seen, step, done) }

  // `kept` takes the question's place.
  fn remove(kept: Step) {
    // The count and `kept` are of the step as it is now, so it mustn't change while they answer.
    seen = @decision.seen
    count = seen.value.step.question_count() - kept.question_count()
    if count == 1 or await confirm_removal(count) {
      done = if count == 1 { "The question has" } else { "{count} questions have" }
      await replace_step(guide_id, seen, kept, "{done} been removed.")
    }
  }

  fn fill_in() {
    suggested = suggest.for_stop(known, stop, room)
    if suggested == stop.place.step {
      toasts.show("There's nothing better to suggest for this ending.")
    } else {
      await change_to(suggested, "A suggestion has been filled in.")
    }
  }

  match stop.place.step {
    :end(ending) => {
      <EndingForm
        known={known}
        stop={stop}
        ending={ending}
        on.choose={await change_to(:end(value), "The ending has been changed.")}
      />
      <button on.click={@is_asking = true}>
        <Icon name={icons.git_fork}/>"Ask a question here"
      </button>
      <button on.click={await fill_in()}>
        <Icon name={icons.wand_sparkles}/>"Suggest the rest"
      </button>
    }
    :attempt(remedy_id, next) => {
      <div class="row">
        // The key closes the form if another try takes this one's place.
        <TryButton
          key={(stop.place.replies(), remedy_id)}
          known={known}
          stop={stop}
          tried_id={remedy_id}
          on.choose={await change_to(:attempt(value, next), "The try has been changed.")}
        />
        <button on.click={await change_to(next, "The try has been removed.")}>
          <Icon name={icons.scissors}/>"Remove try"
        </button>
      </div>
      <button on.click={@is_asking = true}>
        <Icon name={icons.git_fork}/>"Ask a question first"
      </button>
    }
    :ask(question, yes, no) => {
      <div class="row">
        // The key closes the form if another question takes this one's place.
        <EditQuestionButton
          key={(stop.place.replies(), question.symptom_id)}
          guide_id={guide_id}
          known={known}
          stop={stop}
          question={question}
        />
        <RemoveMenu yes={yes} no={no} on.keep={await remove(value)}/>
      </div>
      <button on.click={@is_asking = true}>
        <Icon name={icons.git_fork}/>"Ask another question first"
      </button>
    }
  }
  <TryButton
    known={known}
    stop={stop}
    tried_id={none}
    on.choose={await change_to(:attempt(value, stop.place.step), "The try has been added.")}
  />
  if @is_asking {
    <NewQuestionForm
      known={known}
      stop={stop}
      on.add={
        await change_to(value, "The question has been added.")
        @is_asking = false
      }
      on.close={@is_asking = false}
    />
  }
}

fn confirm_removal(count: Int) -> Bool {
  await dialog.confirm(
    "Remove {count} questions?",
    detail: "This question would go, along with {count - 1} more under it. A try counts as one.",
    accept: "Remove {count} questions",
    is_destructive: true,
  )
}

// `on.keep` is given what takes the question's place.
view RemoveMenu(yes: Step, no: Step, on.keep: Step) {
  <menus.Menu>
    view label() { <Icon name={icons.scissors}/>"Remove" }
    <menus.MenuItem on.click={await on.keep(yes)}>"Keep what follows Yes"</menus.MenuItem>
    <menus.MenuItem on.click={await on.keep(no)}>"Keep what follows No"</menus.MenuItem>
    <menus.MenuItem on.click={await on.keep(:end(:unfinished))}>"Keep neither"</menus.MenuItem>
  </menus.Menu>
}

view EndingForm(known: Catalog, stop: Stop, ending: Ending, on.choose: Ending) {
  live needed = stop.fault_ids.filter_map(id => copy known.faults.get(id)?.remedy_id)

  fn choose(remedy_id: Text?) {
    await on.choose(if remedy_id is some(id) { :remedy(id) } else { :referral })
  }

  // allow(unchecked-edit): Whoever is given the choice saves it with a decision on this step.
  <form class="ending-form" on.submit={await choose(form)}>
    <select
      name="remedy_id"
      aria-label="Ending"
      value={if ending is :remedy(id) { id } else { "" }}
    >
      <option value="">"Refer to support"</option>
      <optgroup label="Needed by a fault that gets here">
        for id in known.remedy_ids() if @needed.has(id) {
          <option value={id}>{known.remedy_name(id)}</option>
        }
      </optgroup>
      <optgroup label="Other remedies">
        for id in known.remedy_ids() if not @needed.has(id) {
          <option value={id}>{known.remedy_name(id)}</option>
        }
      </optgroup>
    </select>
    <button>"End here"</button>
  </form>
}
