// One step of a guide, as a customer sees it. A writer's preview is drawn by this too.
import icons { Icon }
import ../../share/catalog { Directions }
import ../../share/help_page { HelpPage }
import ../../share/tree { Answer }
import ../../src/contact

// `on.go` is given all the answers that lead to the step that's wanted. While `is_waiting`, the
// step is held back.
pub view Walkthrough(page: HelpPage, is_waiting: Bool = false, on.go: List<Answer>) {
  live path = page.path()
  live saved_contact = Server.contact.get()
  live contact = if @saved_contact?.is_blank() == false { @saved_contact } else { none }

  <div class="stack walkthrough">
    // The key gives each step a card of its own, so a double click can't answer two questions, and
    // a question that replaces another gets the focus.
    <section class="card stack now" key={(@path, page.screen)} aria-label="This step">
      if is_waiting {
        <h2 tabindex="-1" autofocus>"Checking this step…"</h2>
      } else {
        <CurrentStep page={page} contact={@contact} on.answer={on.go(@path + [value])}/>
      }
    </section>
    if not @path.is_empty() { <AnswersSoFar page={page} on.go={on.go(value)}/> }
  </div>
}

// `contact` is how to reach support, or none if there's nothing to show.
view CurrentStep(page: HelpPage, contact: Text?, on.answer: Answer) {
  match page.screen {
    :question(wording, hint) => {
      <Progress page={page}/>
      <h2 tabindex="-1" autofocus>{wording}</h2>
      if not hint.is_blank() { <p class="muted hint">{hint}</p> }
      <Answers on.answer={on.answer(value)}/>
    }
    :attempt(remedy) => {
      <Progress page={page}/>
      <h2 tabindex="-1" autofocus>"Try this: {remedy.name}"</h2>
      if page.has_caution {
        <Caution risk="may not be safe" contact={contact}/>
      }
      <Steps remedy={remedy}/>
      <h3 class="outcome">"Did that fix it?"</h3>
      <Answers on.answer={on.answer(value)}/>
      <button type="button" class="ghost skip" on.click={on.answer(:skip)}>
        {Answer.skip.label}
      </button>
    }
    :fixed => {
      <p class="kicker"><Icon name={icons.circle_check}/>"All done"</p>
      <h2 tabindex="-1" autofocus>"We're glad that fixed it"</h2>
      <p>"Thank you for working through this with us."</p>
    }
    :remedy(remedy) => {
      <p class="kicker"><Icon name={icons.wrench}/>"Try this"</p>
      <h2 tabindex="-1" autofocus>{remedy.name}</h2>
      if page.has_caution {
        <Caution risk="may not help and may not be safe" contact={contact}/>
      }
      <Steps remedy={remedy}/>
      <Contact heading="Still not working?" contact={contact}/>
    }
    :referral => {
      <p class="kicker"><Icon name={icons.headset}/>"One for our team"</p>
      <h2 tabindex="-1" autofocus>"Please contact support"</h2>
      <p>
        "We'd like to look at this with you. Have your answers to hand, and we won't need to ask again."
      </p>
      <Contact heading="How to reach us" contact={contact}/>
    }
    :unfinished => <h2 tabindex="-1" autofocus>"This branch hasn't been written yet."</h2>
  }
}

view Progress(page: HelpPage) {
  (number, most) = (page.answered.size + 1, page.answered.size + page.most_questions_left)

  <p class="kicker">
    if number == most { "Last question" } else { "Question {number} of at most {most}" }
  </p>
}

view Answers(on.answer: Answer) {
  <div class="answers">
    for answer in tree.yes_and_no key answer {
      <button type="button" on.click={on.answer(answer)}>{answer.label}</button>
    }
  </div>
}

// Any caution may be for a dangerous fault, and customers mustn't learn which are.
view Caution(risk: Str, contact: Text?) {
  <div class="alert warning caution" role="alert">
    <Icon name={icons.triangle_alert}/>
    <div>
      <strong>"Caution: contact support before you try this"</strong>
      <p>
        "Our engineers have found a fault that gives the same answers, and for which these steps {risk}."
      </p>
      if contact is some(words) { <p class="words">{words}</p> }
    </div>
  </div>
}

view Contact(heading: Str, contact: Text?) {
  if contact is some(words) {
    <div class="contact"><strong>{heading}</strong><p>{words}</p></div>
  }
}

view Steps(remedy: Directions) {
  <ol class="steps">
    for i, step in remedy.steps() key i { <li>{step}</li> }
  </ol>
}

view AnswersSoFar(page: HelpPage, on.go: List<Answer>) {
  <h3>"Your answers"</h3>
  <ol class="list so-far">
    for i, answered in page.answered key i {
      <li>
        match answered.asked {
          :question(wording) => {
            <div>{wording}</div>
            <strong>{answered.answer.label}</strong>
          }
          :attempt(name) => {
            (done, outcome) = words_for_try(answered.answer)
            <div>"{done}: {name}"</div>
            <strong>{outcome}</strong>
          }
        }
        <button
          type="button"
          class="link"
          aria-label="Change answer {i + 1}"
          on.click={on.go(page.path()[..i])}
        >
          "Change"
        </button>
      </li>
    }
  </ol>
}

table words_for_try(answer: Answer) -> (Str, Str) {
  :yes  => ("Tried", "Fixed it")
  :no   => ("Tried", "Didn't help")
  :skip => ("Skipped", "Not tried")
}
