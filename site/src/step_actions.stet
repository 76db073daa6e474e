// What a writer can do to the step that's selected in the chart.
import icons { Icon }
import widgets/dialog
import widgets/menus
import widgets/toasts
import ../../share/catalog { Catalog }
import ../../share/review { Stop }
import ../../share/suggest
import ../../share/tree { Ending, Question, Step }
import ./question_forms { EditQuestionButton, NewQuestionButton }
import ./step_changes { replace_step, step_editor }
import ./try_forms { TryButton }

// `room` is how many more questions the guide can have.
pub view StepActions(guide_id: Text, known: Catalog, stop: Stop, room: Int) {
  // They all share this, so it notices when another writer puts another kind of step here.
  live editor = step_editor(guide_id, stop.place)

  match stop.place.step {
    :end(ending) => <EndingForm
      known={known}
      stop={stop}
      ending={ending}
      on.choose={await @editor.change_to(:end(value), "The ending has been changed.")}
    />
    :attempt(remedy_id, next) => <TryActions
      known={known}
      stop={stop}
      remedy_id={remedy_id}
      next={next}
      editor={@editor}
    />
    :ask(question, yes, no) => <QuestionActions
      guide_id={guide_id}
      known={known}
      stop={stop}
      question={question}
      yes={yes}
      no={no}
      editor={@editor}
    />
  }
  <NewQuestionButton
    known={known}
    stop={stop}
    on.add={await @editor.change_to(value, "The question has been added.")}
  />
  if stop.place.step is :end(_) {
    <SuggestButton known={known} stop={stop} room={room} editor={@editor}/>
  }
  <TryButton
    known={known}
    stop={stop}
    tried_id={none}
    on.choose={await @editor.change_to(:attempt(value, stop.place.step), "The try has been added.")}
  />
}

// ## An ending

view EndingForm(known: Catalog, stop: Stop, ending: Ending, on.choose: Ending) {
  live needed = stop.fault_ids.filter_map(id => copy known.faults.get(id)?.remedy_id)

  fn choose(remedy_id: Text?) {
    await on.choose(if remedy_id is some(id) { :remedy(id) } else { :referral })
  }

  // allow(unchecked-edit): Whoever is given the choice saves it with a decision on this step.
  <form class="ending-form" on.submit={await choose(form)}>
    <select
      name="remedy_id"
      aria-label="Ending"
      value={if ending is :remedy(id) { id } else { "" }}
    >
      <option value="">"Refer to support"</option>
      <optgroup label="Needed by a fault that gets here">
        for id in known.remedy_ids() if @needed.has(id) {
          <option value={id}>{known.remedy_name(id)}</option>
        }
      </optgroup>
      <optgroup label="Other remedies">
        for id in known.remedy_ids() if not @needed.has(id) {
          <option value={id}>{known.remedy_name(id)}</option>
        }
      </optgroup>
    </select>
    <button>"End here"</button>
  </form>
}

view SuggestButton(known: Catalog, stop: Stop, room: Int, editor: step_editor) {
  fn fill_in() {
    suggested = suggest.for_stop(known, stop, room)
    if suggested == stop.place.step {
      toasts.show("There's nothing better to suggest for this ending.")
    } else {
      await editor.change_to(suggested, "A suggestion has been filled in.")
    }
  }

  <button on.click={await fill_in()}><Icon name={icons.wand_sparkles}/>"Suggest the rest"</button>
}

// ## A try

view TryActions(known: Catalog, stop: Stop, remedy_id: Text, next: Step, editor: step_editor) {
  <div class="row">
    // The key closes the form if another try takes this one's place.
    <TryButton
      key={(stop.place.replies(), remedy_id)}
      known={known}
      stop={stop}
      tried_id={remedy_id}
      on.choose={await editor.change_to(:attempt(value, next), "The try has been changed.")}
    />
    <button on.click={await editor.change_to(next, "The try has been removed.")}>
      <Icon name={icons.scissors}/>"Remove try"
    </button>
  </div>
}

// ## A question

view QuestionActions(
  guide_id: Text,
  known: Catalog,
  stop: Stop,
  question: Question,
  yes: Step,
  no: Step,
  editor: step_editor,
) {
  // `kept` takes the question's place.
  fn remove(kept: Step) {
    // The count and `kept` are of the step as it is now, so it mustn't change while they answer.
    seen = editor.seen
    count = seen.value.step.question_count() - kept.question_count()
    if count == 1 or await confirm_removal(count) {
      done = if count == 1 { "The question has" } else { "{count} questions have" }
      await replace_step(guide_id, seen, kept, "{done} been removed.")
    }
  }

  <div class="row">
    // The key closes the form if another question takes this one's place.
    <EditQuestionButton
      key={(stop.place.replies(), question.symptom_id)}
      guide_id={guide_id}
      known={known}
      stop={stop}
      question={question}
    />
    <RemoveMenu yes={yes} no={no} on.keep={await remove(value)}/>
  </div>
}

// `on.keep` is given what takes the question's place.
view RemoveMenu(yes: Step, no: Step, on.keep: Step) {
  <menus.Menu>
    view label() { <Icon name={icons.scissors}/>"Remove" }
    <menus.MenuItem on.click={await on.keep(yes)}>"Keep what follows Yes"</menus.MenuItem>
    <menus.MenuItem on.click={await on.keep(no)}>"Keep what follows No"</menus.MenuItem>
    <menus.MenuItem on.click={await on.keep(:end(:unfinished))}>"Keep neither"</menus.MenuItem>
  </menus.Menu>
}

fn confirm_removal(count: Int) -> Bool {
  await dialog.confirm(
    "Remove {count} questions?",
    detail: "This question would go, along with {count - 1} more under it. A try counts as one.",
    accept: "Remove {count} questions",
    is_destructive: true,
  )
}
