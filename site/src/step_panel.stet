// The step that's selected in the chart: which faults reach it, and what a writer can do to it.
import icons
import ../../share/catalog { Catalog }
import ../../share/fault { Fault }
import ../../share/review { Stop, Verdict }
import ../../share/tree { Step }
import ../../share/walk
import ./layout { IconButton }
import ./phrases
import ./step_actions { StepActions }

// `room` is how many more questions the guide can have.
pub view StepPanel(
  guide_id: Text,
  known: Catalog,
  stop: Stop,
  room: Int,
  may_edit: Bool,
  on.close,
) {
  <section class="card stack step-panel" aria-label="Selected step">
    <header>
      <hgroup>
        <small class="muted">{phrases.whereabouts(stop.place.path())}</small>
        <h2>{phrases.step(known, stop.place.step)}</h2>
      </hgroup>
      <IconButton icon={icons.x} label="Close this step" on.click={on.close()}/>
    </header>
    if stop.place.step is :ask(question, _, _) {
      <p class="muted">"Asks about “{known.symptom_name(question.symptom_id)}”."</p>
    }
    if stop.place.step is :attempt(id, _) {
      <p class="muted">
        if walk.is_safe(id, known.remedies) {
          "It's marked as safe to try."
        } else {
          "It isn't marked as safe to try."
        }
      </p>
    }
    if stop.finding is some(:pointless(why)) {
      <p class="alert warning">{phrases.pointless(why)}</p>
    }
    if may_edit {
      <StepActions guide_id={guide_id} known={known} stop={stop} room={room}/>
    }
    <h3>"Faults that get here"</h3>
    if stop.fault_ids.is_empty() {
      <p class="muted">"None that's recorded, so nothing tests this step."</p>
    }
    <ul class="arrivals">
      for id in stop.fault_ids {
        fault = known.faults.get(id) else continue
        <li>
          <div><a href="/faults/{id}">{fault.name}</a><small>{known.cure_for(fault)}</small></div>
          <Outcome known={known} step={stop.place.step} fault={fault}/>
        </li>
      }
    </ul>
  </section>
}

// What becomes of a fault at this step.
view Outcome(known: Catalog, step: Step, fault: Fault) {
  match step {
    :ask(question, _, _) => <span class="badge">
      {phrases.answer(fault.frequency(question.symptom_id))}
    </span>
    :attempt(id, _) => match review.try_effect(id, fault, known.remedies) {
      :cures => <span class="badge {Verdict.cured.tone}">{Verdict.cured.label}</span>
      :lets_go_on => <span class="badge">"Goes on"</span>
      :wrong => <span class="badge danger">"Wrong try"</span>
    }
    :end(_) => {
      verdict = review.verdict(step, fault, known.remedies)
      <span class="badge {verdict.tone}">{verdict.label}</span>
    }
  }
}
