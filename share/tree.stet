// A guide's questions and endings. A step is named by its path: the answers that lead to it.
import ./catalog { Note, Wording }

pub table Answer | label: Str | letter: Str {
  yes            | "Yes"      | "y"
  no             | "No"       | "n"
}

// "Yes" means that the customer has the symptom.
pub data Question { symptom_id: Text, wording: Wording, hint: Note = "" }

pub type Ending = remedy(id: Text) | referral | unfinished
pub type Step = ask(question: Question, yes: Step, no: Step) | end(Ending)

// Returns the step that these answers lead to, or none if they run past an ending.
pub fn Step.at(self, path: [Answer]) -> Step? {
  [answer, ..] = path else return copy self
  :ask(_, yes, no) = self else return none
  if answer is :yes { yes.at(path[1..]) } else { no.at(path[1..]) }
}

pub fn Step.is_finished(self) -> Bool {
  match self {
    :ask(_, yes, no) => yes.is_finished() and no.is_finished()
    :end(ending) => ending is not :unfinished
  }
}
