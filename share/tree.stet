// A guide's questions, tries and endings. A step is named by its path: the answers that lead to it.
import ./catalog { Note, Wording }

// Only a try can be skipped. That leads where "no" does, so a step's own path has no skip in it.
pub table Answer | label: Str             | letter: Str {
  yes            | "Yes"                  | "y"
  no             | "No"                   | "n"
  skip           | "I can't try this now" | "s"
}

pub const yes_and_no: [Answer] = [:yes, :no]

// A path as it's written in an address, such as "yny".
pub fn letters(path: [Answer]) -> Text {
  claim read_letters(result) == path

  path.map(answer => answer.letter).join("")
}

pub spec fn spells(text: Str, path: [Answer]) -> Bool {
  text.size == path.size
    and every i, answer in path { (answer, text[i]) is (:yes, 'y') | (:no, 'n') | (:skip, 's') }
}

pub fn read_letters(text: Str) -> List<Answer>? {
  claim if result is some(path) { spells(text, path) }
  claim (result is none) == any letter in text.bytes { letter is not 'y' | 'n' | 's' }

  var path = List<Answer>()
  for at, letter in text.bytes {
    invariant path.size == at
    invariant every i, answer in path {
      (answer, text[i]) is (:yes, 'y') | (:no, 'n') | (:skip, 's')
    }

    match letter {
      'y' => path.push(:yes)
      'n' => path.push(:no)
      's' => path.push(:skip)
      else => return none
    }
  }

  path
}

// "Yes" means that the customer has the symptom.
pub data Question { symptom_id: Text, wording: Wording, hint: Note = "" }

pub type Ending = remedy(id: Text) | referral | unfinished

// An `attempt` is what people call a try, which is a reserved word. It offers a remedy, and asks if
// that fixed it. "No" or a skip leads to `next`, and "yes" ends the guide, so it leads to no step.
pub type Step =
  | ask(question: Question, yes: Step, no: Step)
  | end(Ending)
  | attempt(remedy_id: Text, next: Step)

// Returns the step that these answers lead to, or none if the guide ends first or they skip a
// question.
pub fn Step.at(self, path: [Answer]) -> read Step? {
  from self

  [answer, ..] = path else return self
  match self {
    :ask(_, yes, _) if answer is :yes => yes.at(path[1..])
    :ask(_, _, no) if answer is :no => no.at(path[1..])
    :attempt(_, next) if answer is not :yes => next.at(path[1..])
    else => none
  }
}

// Whether the last of these answers is a "yes" to a try.
pub spec fn Step.is_fixed_by(self, path: [Answer]) -> Bool {
  [answer, ..] = path else return false
  match self {
    :ask(_, yes, no) => match answer {
      :yes => yes.is_fixed_by(path[1..])
      :no => no.is_fixed_by(path[1..])
      :skip => false
    }
    :attempt(_, next) => if answer is :yes { path.size == 1 } else { next.is_fixed_by(path[1..]) }
    :end(_) => false
  }
}

// Whether a customer can give all of these answers before the guide ends.
pub spec fn Step.accepts(self, path: [Answer]) -> Bool {
  @at(path) is not none or @is_fixed_by(path)
}

// The remedy that this step itself offers, as a try or as an ending.
pub fn Step.remedy_id(self) -> Text? {
  match self {
    :attempt(id, _) | :end(:remedy(id)) => id
    else => none
  }
}

pub fn Step.is_finished(self) -> Bool {
  match self {
    :ask(_, yes, no) => yes.is_finished() and no.is_finished()
    :attempt(_, next) => next.is_finished()
    :end(ending) => ending is not :unfinished
  }
}

// What a customer gives an answer to.
pub type Prompt = question(Question) | attempt(remedy_id: Text)

pub fn Step.prompt(self) -> Prompt? {
  match self {
    :ask(question, _, _) => :question(question)
    :attempt(remedy_id, _) => :attempt(remedy_id)
    :end(_) => none
  }
}

// What's asked after these answers, if they lead to a question or a try.
pub spec fn Step.prompt_at(self, path: [Answer]) -> Prompt? {
  match @at(path) {
    some(:ask(question, _, _)) => :question(question)
    some(:attempt(remedy_id, _)) => :attempt(remedy_id)
    else => none
  }
}

// The id of its symptom or its remedy. No symptom has the same id as a remedy.
pub fn Prompt.subject_id(self) -> Text {
  match self {
    :question(question) => question.symptom_id
    :attempt(remedy_id) => remedy_id
  }
}

pub data Turn { prompt: Prompt, answer: Answer }

pub spec fn Turn.is_possible(self) -> Bool { @answer is not :skip or @prompt is :attempt(_) }

// Puts each answer beside what it was given to. Returns none if they run past the guide's end, or
// skip a question.
pub fn Step.trail(self, path: [Answer]) -> List<Turn>? {
  claim (result is not none) == @accepts(path)
  claim if result is some(turns) {
    turns.size == path.size and every i, turn in turns {
      turn.answer == path[i] and @prompt_at(path[..i]) == turn.prompt and turn.is_possible()
    }
  }

  [answer, ..] = path else return []
  var turns: List<Turn> = match self {
    :ask(_, yes, _) if answer is :yes => try yes.trail(path[1..])
    :ask(_, _, no) if answer is :no => try no.trail(path[1..])
    :attempt(_, next) if answer is not :yes => try next.trail(path[1..])
    :attempt(_, _) if path.size == 1 => []
    else => return none
  }

  turns.insert(0, Turn { prompt: try @prompt(), answer })
  turns
}

// A step, with the questions, tries and answers that lead to it. That's all that an edit of it
// depends on, so writers who work on different branches don't get in each other's way.
pub data Place { trail: List<Turn>, step: Step }

pub fn Place.path(self) -> List<Answer> { @trail.map(turn => turn.answer) }

// What a customer has said of one symptom or remedy, whatever the question's words were.
pub data Reply { subject_id: Text, answer: Answer }

// A path can come to mean another branch when a step is added or removed, but these can't.
pub fn Place.replies(self) -> List<Reply> {
  @trail.map(turn => Reply { subject_id: turn.prompt.subject_id(), answer: turn.answer })
}

pub fn Step.place(self, path: [Answer]) -> Place? {
  claim result?.step == @at(path)
  claim if result is some(place) {
    place.trail.size == path.size and every i, turn in place.trail {
      turn.answer == path[i] and @prompt_at(path[..i]) == turn.prompt
    }
  }

  Place { trail: try @trail(path), step: try @at(path) }
}

// It has `new_step` at the path. The steps on the way, and their other branches, are as before.
pub spec fn Step.has_only_changed(self, before: Step, path: [Answer], new_step: Step) -> Bool {
  [answer, ..] = path else return self == new_step
  match (self, before) {
    (:ask(question, yes, no), :ask(old_question, old_yes, old_no)) => {
      question == old_question and match answer {
        :yes => no == old_no and yes.has_only_changed(old_yes, path[1..], new_step)
        :no => yes == old_yes and no.has_only_changed(old_no, path[1..], new_step)
        :skip => false
      }
    }
    (:attempt(id, next), :attempt(old_id, old_next)) => {
      id == old_id and answer is not :yes and next.has_only_changed(old_next, path[1..], new_step)
    }
    else => false
  }
}

// Changes nothing if the path leads to no step.
pub fn Step.replaced(self, path: [Answer], new_step: Step) -> Step {
  claim if @at(path) is not none { result.has_only_changed(self, path, new_step) }

  [answer, ..] = path else return copy new_step
  match self {
    :ask(question, yes, no) => match answer {
      :yes => :ask(question, yes.replaced(path[1..], new_step), no)
      :no => :ask(question, yes, no.replaced(path[1..], new_step))
      :skip => copy self
    }
    :attempt(id, next) if answer is not :yes => :attempt(id, next.replaced(path[1..], new_step))
    else => copy self
  }
}

// The path to every step, with each before those that follow it, and "yes" before "no".
pub fn Step.paths(self) -> List<List<Answer>> {
  claim every path: List<Answer> {
    if @at(path) is not none and not path.has(:skip) { result.has(path) }
  }

  claim every path in result { not path.has(:skip) }

  var all: List<List<Answer>> = [[]]
  if self is :ask(_, yes, _) {
    for path in yes.paths() { all.push([Answer.yes] + path) }
  }

  if self is :ask(_, _, no) | :attempt(_, no) {
    for path in no.paths() { all.push([Answer.no] + path) }
  }

  all
}

// A try counts as a question, here and in `depth`.
pub fn Step.question_count(self) -> Int {
  match self {
    :ask(_, yes, no) => 1 + yes.question_count() + no.question_count()
    :attempt(_, next) => 1 + next.question_count()
    :end(_) => 0
  }
}

// The most questions that one customer can be asked.
pub fn Step.depth(self) -> Int {
  match self {
    :ask(_, yes, no) => 1 + max(yes.depth(), no.depth())
    :attempt(_, next) => 1 + next.depth()
    :end(_) => 0
  }
}

pub fn Step.symptom_ids(self) -> List<Text> {
  claim every id: Text { result.has(id) == @asks_about(id) }

  match self {
    :ask(question, yes, no) => [question.symptom_id] + yes.symptom_ids() + no.symptom_ids()
    :attempt(_, next) => next.symptom_ids()
    :end(_) => []
  }
}

pub fn Step.remedy_ids(self) -> List<Text> {
  claim every id: Text { result.has(id) == @offers(id) }

  match self {
    :ask(_, yes, no) => yes.remedy_ids() + no.remedy_ids()
    :attempt(id, next) => [id] + next.remedy_ids()
    :end(:remedy(id)) => [id]
    :end(_) => []
  }
}

pub fn Step.refers_to(self, id: Str) -> Bool {
  claim result == (@asks_about(id) or @offers(id))

  @symptom_ids().has(id) or @remedy_ids().has(id)
}

pub spec fn Step.asks_about(self, symptom_id: Str) -> Bool {
  match self {
    :ask(question, yes, no) => {
      question.symptom_id == symptom_id or yes.asks_about(symptom_id) or no.asks_about(symptom_id)
    }
    :attempt(_, next) => next.asks_about(symptom_id)
    :end(_) => false
  }
}

pub spec fn Step.offers(self, remedy_id: Str) -> Bool {
  match self {
    :ask(_, yes, no) => yes.offers(remedy_id) or no.offers(remedy_id)
    :attempt(id, next) => id == remedy_id or next.offers(remedy_id)
    :end(ending) => ending == :remedy(remedy_id)
  }
}
