// A guide's questions and endings. A step is named by its path: the answers that lead to it.
import ./catalog { Note, Wording }

pub table Answer | label: Str | letter: Str {
  yes            | "Yes"      | "y"
  no             | "No"       | "n"
}

// A path as it's written in an address, such as "yny".
pub fn letters(path: [Answer]) -> Text {
  claim read_letters(result) == path

  path.map(answer => answer.letter).join("")
}

pub spec fn spells(text: Str, path: [Answer]) -> Bool {
  text.size == path.size and every i, answer in path {
    text[i] == if answer is :yes { 'y' } else { 'n' }
  }
}

pub fn read_letters(text: Str) -> List<Answer>? {
  claim if result is some(path) { spells(text, path) }
  claim (result is none) == any letter in text.bytes { letter != 'y' and letter != 'n' }

  var path = List<Answer>()
  for at, letter in text.bytes {
    invariant path.size == at
    invariant every i, answer in path {
      text[i] == if answer is :yes { 'y' } else { 'n' }
    }

    match letter {
      'y' => path.push(:yes)
      'n' => path.push(:no)
      else => return none
    }
  }

  path
}

// "Yes" means that the customer has the symptom.
pub data Question { symptom_id: Text, wording: Wording, hint: Note = "" }

pub type Ending = remedy(id: Text) | referral | unfinished
pub type Step = ask(question: Question, yes: Step, no: Step) | end(Ending)

// Returns the step that these answers lead to, or none if they run past an ending.
pub fn Step.at(self, path: [Answer]) -> read Step? {
  from self

  [answer, ..] = path else return self
  :ask(_, yes, no) = self else return none
  if answer is :yes { yes.at(path[1..]) } else { no.at(path[1..]) }
}

pub fn Step.is_finished(self) -> Bool {
  match self {
    :ask(_, yes, no) => yes.is_finished() and no.is_finished()
    :end(ending) => ending is not :unfinished
  }
}

pub data Turn { question: Question, answer: Answer }

// A step, with the questions and answers that lead to it. That's all that an edit of it depends on,
// so writers who work on different branches don't get in each other's way.
pub data Place { trail: List<Turn>, step: Step }

pub fn Place.path(self) -> List<Answer> { @trail.map(turn => turn.answer) }

// What a customer has said of one symptom, whatever the question's words were.
pub data Reply { symptom_id: Text, answer: Answer }

// A path can come to mean another branch when a question is added or removed, but these can't.
pub fn Place.replies(self) -> List<Reply> {
  @trail.map(turn => Reply { symptom_id: turn.question.symptom_id, answer: turn.answer })
}

// The question that's asked after these answers, if they lead to one.
pub spec fn Step.question_at(self, path: [Answer]) -> Question? {
  if @at(path) is some(:ask(question, _, _)) { question } else { none }
}

pub fn Step.place(self, path: [Answer]) -> Place? {
  claim result?.step == @at(path)
  claim if result is some(place) {
    place.trail.size == path.size and every i, turn in place.trail {
      turn.answer == path[i] and @question_at(path[..i]) == turn.question
    }
  }

  [answer, ..] = path else return Place { trail: [], step: self }
  :ask(question, yes, no) = self else return none
  var found = try if answer is :yes { yes.place(path[1..]) } else { no.place(path[1..]) }
  found.trail.insert(0, Turn { question, answer })
  found
}

// It has `new_step` at the path. The questions on the way, and their other branches, are as before.
pub spec fn Step.has_only_changed(self, before: Step, path: [Answer], new_step: Step) -> Bool {
  [answer, ..] = path else return self == new_step
  (:ask(question, yes, no), :ask(old_question, old_yes, old_no)) = (self, before) else return false
  question == old_question and match answer {
    :yes => no == old_no and yes.has_only_changed(old_yes, path[1..], new_step)
    :no => yes == old_yes and no.has_only_changed(old_no, path[1..], new_step)
  }
}

// Changes nothing if the path runs past an ending.
pub fn Step.replaced(self, path: [Answer], new_step: Step) -> Step {
  claim if @at(path) is not none { result.has_only_changed(self, path, new_step) }

  [answer, ..] = path else return copy new_step
  :ask(question, yes, no) = self else return copy self
  match answer {
    :yes => :ask(question, yes.replaced(path[1..], new_step), no)
    :no => :ask(question, yes, no.replaced(path[1..], new_step))
  }
}

// The path to every step, with each before those that follow it, and "yes" before "no".
pub fn Step.paths(self) -> List<List<Answer>> {
  claim every path: List<Answer> {
    if @at(path) is not none { result.has(path) }
  }

  var all: List<List<Answer>> = [[]]
  :ask(_, yes, no) = self else return all
  for path in yes.paths() { all.push([Answer.yes] + path) }
  for path in no.paths() { all.push([Answer.no] + path) }
  all
}

pub fn Step.questions(self) -> List<Question> {
  claim every id: Text {
    (any it in result { it.symptom_id == id }) == @asks_about(id)
  }

  :ask(question, yes, no) = self else return []
  var all: List<Question> = [question]
  all + yes.questions() + no.questions()
}

pub fn Step.symptom_ids(self) -> List<Text> {
  claim every id: Text { result.has(id) == @asks_about(id) }

  @questions().map(question => question.symptom_id)
}

pub fn Step.remedy_ids(self) -> List<Text> {
  claim every id: Text { result.has(id) == @offers(id) }

  match self {
    :ask(_, yes, no) => yes.remedy_ids() + no.remedy_ids()
    :end(:remedy(id)) => [id]
    :end(_) => []
  }
}

pub fn Step.refers_to(self, id: Str) -> Bool {
  claim result == (@asks_about(id) or @offers(id))

  @symptom_ids().has(id) or @remedy_ids().has(id)
}

pub spec fn Step.asks_about(self, symptom_id: Str) -> Bool {
  :ask(question, yes, no) = self else return false
  question.symptom_id == symptom_id or yes.asks_about(symptom_id) or no.asks_about(symptom_id)
}

pub spec fn Step.offers(self, remedy_id: Str) -> Bool {
  match self {
    :ask(_, yes, no) => yes.offers(remedy_id) or no.offers(remedy_id)
    :end(ending) => ending == :remedy(remedy_id)
  }
}

// The most questions that one customer can be asked.
pub fn Step.depth(self) -> Int {
  :ask(_, yes, no) = self else return 0
  1 + max(yes.depth(), no.depth())
}
