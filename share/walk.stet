// Walks a fault through a guide. This decides what may be published, and where customers are
// cautioned. promises.stet proves what that means for a customer.
import ./fault { Fault }
import ./tree { Answer, Step }

// Whether a customer who has the fault could give this answer about the symptom.
pub fn may_answer(fault: Fault, symptom_id: Str, answer: Answer) -> Bool {
  match fault.frequency(symptom_id) {
    :always => answer is :yes
    :sometimes => true
    :never_shown => answer is :no
  }
}

// Whether this step itself does no harm to a customer who has the fault.
pub fn suits(step: Step, fault: Fault) -> Bool {
  match step {
    :attempt(id, _) | :end(:remedy(id)) => fault.remedy_id == id
    :ask(_, _, _) | :end(:referral) => true
    :end(:unfinished) => false
  }
}

// Whether every step that the fault can reach suits it.
pub fn passes(step: Step, fault: Fault) -> Bool {
  suits(step, fault) and match step {
    :end(_) => true
    :attempt(id, next) => fault.remedy_id == id or passes(next, fault)
    :ask(question, yes, no) => {
      (not may_answer(fault, question.symptom_id, :yes) or passes(yes, fault))
        and (not may_answer(fault, question.symptom_id, :no) or passes(no, fault))
    }
  }
}

pub fn can_publish(root: Step, faults: [Fault]) -> Bool {
  root.is_finished()
    and faults.all(fault => passes(root, fault))
    and untested_paths(root, faults).is_empty()
}

// Whether a customer who has the fault could give all of these answers.
pub fn reaches(step: Step, path: [Answer], fault: Fault) -> Bool {
  [answer, ..] = path else return true
  match step {
    :ask(question, yes, no) => may_answer(fault, question.symptom_id, answer)
      and if answer is :yes {
        reaches(yes, path[1..], fault)
      } else {
        reaches(no, path[1..], fault)
      }
    :attempt(id, _) if fault.remedy_id == id => answer is :yes and path.size == 1
    :attempt(_, next) => answer is :no and reaches(next, path[1..], fault)
    :end(_) => false
  }
}

// Whether the path leads to an ending or a try that the fault would wrongly reach.
pub fn misleads(root: Step, path: [Answer], fault: Fault) -> Bool {
  root.at(path) is some(step) and not suits(step, fault) and reaches(root, path, fault)
}

pub fn needs_caution(root: Step, path: [Answer], faults: [Fault]) -> Bool {
  faults.any(fault => misleads(root, path, fault))
}

// Whether the path leads to a remedy that none of the faults can reach.
pub fn is_untested(root: Step, path: [Answer], faults: [Fault]) -> Bool {
  root.at(path)?.remedy_id() is not none and not faults.any(fault => reaches(root, path, fault))
}

pub fn untested_paths(root: Step, faults: [Fault]) -> List<List<Answer>> {
  claim every path: List<Answer> { result.has(path) == is_untested(root, path, faults) }

  root.paths().filter(path => is_untested(root, path, faults))
}
