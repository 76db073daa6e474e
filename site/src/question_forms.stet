// The dialogs in which a writer adds a question, or edits one.
import editing { Draft }
import icons { Icon }
import widgets/dialog
import ../../share/catalog { Catalog }
import ../../share/review { Stop }
import ../../share/tree { Answer, Question, Step }
import ../../src/drafts
import ./layout { Field, LongField, SaveOrCancel }
import ./phrases

// The form stays open, with what's been typed, if another writer changes the step.
pub view NewQuestionButton(known: Catalog, stop: Stop, on.add: Step) {
  live label = label_before(stop.place.step)
  var is_open = false

  // With another label it's another button, which doesn't inherit the focus.
  <button key={@label} on.click={@is_open = true}><Icon name={icons.git_fork}/>{@label}</button>
  if @is_open {
    <NewQuestionForm
      known={known}
      stop={stop}
      on.add={
        await on.add(value)
        @is_open = false
      }
      on.close={@is_open = false}
    />
  }
}

table label_before(step: Step) -> Str {
  :end(_)        => "Ask a question here"
  :attempt(_, _) => "Ask a question first"
  :ask(_, _, _)  => "Ask another question first"
}

// The step that's there now moves under one of the new question's answers.
view NewQuestionForm(known: Catalog, stop: Stop, on.add: Step, on.close) {
  var draft = Draft<Question>.blank()
  var moves_under = Answer.yes

  fn add(question: Question) {
    (kept, unfinished) = (stop.place.step, Step.end(:unfinished))
    await on.add(
      if @moves_under is :yes {
        :ask(question, kept, unfinished)
      } else {
        :ask(question, unfinished, kept)
      }
    )
  }

  <dialog.Dialog aria-label="Add a question" on.close={on.close()}>
    <form edits={edit @draft} key={stop.id} on.submit={await add(form)}>
      <h2>"Add a question"</h2>
      <QuestionFields known={known} stop={stop} question={edit @draft}/>
      if stop.place.step is not :end(:unfinished) {
        <label>
          "Move “{phrases.step(known, stop.place.step)}” under"
          <select value={edit @moves_under}>
            for answer in tree.yes_and_no key answer {
              <option value={answer.name}>{answer.label}</option>
            }
          </select>
        </label>
      }
      <SaveOrCancel save="Add question" on.cancel={on.close()}/>
    </form>
  </dialog.Dialog>
}

pub view EditQuestionButton(guide_id: Text, known: Catalog, stop: Stop, question: Question) {
  var is_open = false

  <button on.click={@is_open = true}><Icon name={icons.pencil}/>"Edit question"</button>
  if @is_open {
    <EditQuestionForm
      guide_id={guide_id}
      known={known}
      stop={stop}
      question={question}
      on.close={@is_open = false}
    />
  }
}

view EditQuestionForm(guide_id: Text, known: Catalog, stop: Stop, question: Question, on.close) {
  var draft = Draft.of(question)

  <dialog.Dialog aria-label="Edit this question" on.close={on.close()}>
    <form
      edits={edit @draft}
      key={stop.id}
      on.submit={
        await Server.drafts.reword(guide_id, stop.place.replies(), form)
        on.close()
      }
    >
      <h2>"Edit this question"</h2>
      <QuestionFields known={known} stop={stop} question={edit @draft}/>
      <SaveOrCancel on.cancel={on.close()}/>
    </form>
  </dialog.Dialog>
}

view QuestionFields(known: Catalog, stop: Stop, edit question: Draft<Question>) {
  var keeps_wording = false
  var keeps_hint = false

  // Words that were written for another symptom would be wrong, so a choice replaces those.
  fn is_kept(typed: Str) -> Bool {
    @question.symptom_id.text().is_empty() and not typed.is_blank()
  }

  fn use_usual_words() {
    symptom = known.symptoms.get(@question.symptom_id.text()) else return
    if not @keeps_wording { @question.wording.set(symptom.wording) }
    if not @keeps_hint { @question.hint.set(symptom.hint) }
  }

  <div>
    <label>
      "Symptom"
      <select value={edit @question.symptom_id} on.change={use_usual_words()} required autofocus>
        <option value="">"Choose one…"</option>
        for id in known.symptom_ids() {
          <option value={id}>"{known.symptom_name(id)} ({split(known, stop, id)})"</option>
        }
      </select>
    </label>
  </div>
  <Field
    label="Question"
    value={edit @question.wording}
    on.input={@keeps_wording = is_kept(value)}
    required
  />
  <LongField
    label="How to check (optional)"
    value={edit @question.hint}
    on.input={@keeps_hint = is_kept(value)}
  />
  <p class="muted">
    "Word it so that “Yes” means the customer has the symptom. The test takes that on trust."
  </p>
}

// How the faults that get here would answer, as in "2 yes, 1 no".
fn split(known: Catalog, stop: Stop, symptom_id: Str) -> Text {
  frequencies = stop.fault_ids.filter_map(id => known.faults.get(id)?.frequency(symptom_id))
  (yes, no) = (frequencies.count(it => it is :always), frequencies.count(it => it is :never_shown))
  either = frequencies.size - yes - no
  if either > 0 { "{yes} yes, {no} no, {either} either" } else { "{yes} yes, {no} no" }
}
