// Walks a fault through a guide. This decides what may be published, and where customers are
// cautioned. promises.stet proves what that means for a customer.
import ./catalog { Remedies }
import ./fault { Fault }
import ./tree { Answer, Step }

// Whether a customer who has the fault could give this answer about the symptom.
pub fn may_answer(fault: Fault, symptom_id: Str, answer: Answer) -> Bool {
  match fault.frequency(symptom_id) {
    :always => answer is :yes
    :sometimes => answer is not :skip
    :never_shown => answer is :no
  }
}

// Whether the remedy is the fault's own, or else is harmless to a customer who has the fault.
pub fn may_try(remedy_id: Str, fault: Fault, remedies: Remedies) -> Bool {
  fault.remedy_id == remedy_id or (is_safe(remedy_id, remedies) and not fault.is_dangerous)
}

pub fn is_safe(remedy_id: Str, remedies: Remedies) -> Bool {
  remedies.get(remedy_id)?.is_safe_to_try == true
}

// Whether it's all right for the fault to get to this step, whatever follows.
pub fn suits(step: Step, fault: Fault, remedies: Remedies) -> Bool {
  match step {
    :ask(_, _, _) | :end(:referral) => true
    :attempt(id, _) => may_try(id, fault, remedies)
    :end(:remedy(id)) => fault.remedy_id == id
    :end(:unfinished) => false
  }
}

// Whether every step that the fault can reach, with no try skipped, suits it.
pub fn passes(step: Step, fault: Fault, remedies: Remedies) -> Bool {
  suits(step, fault, remedies) and match step {
    :end(_) => true
    :attempt(id, next) => fault.remedy_id == id or passes(next, fault, remedies)
    :ask(question, yes, no) => {
      (not may_answer(fault, question.symptom_id, :yes) or passes(yes, fault, remedies))
        and (not may_answer(fault, question.symptom_id, :no) or passes(no, fault, remedies))
    }
  }
}

pub fn can_publish(root: Step, faults: [Fault], remedies: Remedies) -> Bool {
  root.is_finished()
    and faults.all(fault => passes(root, fault, remedies))
    and untested_paths(root, faults, remedies).is_empty()
}

// Whether a customer who has the fault could give all of these answers. Anyone can skip a try, even
// if it would have cured them.
pub fn reaches(step: Step, path: [Answer], fault: Fault) -> Bool {
  [answer, ..] = path else return true
  match step {
    :ask(question, yes, no) => may_answer(fault, question.symptom_id, answer)
      and if answer is :yes {
        reaches(yes, path[1..], fault)
      } else {
        reaches(no, path[1..], fault)
      }
    :attempt(_, next) if answer is :skip => reaches(next, path[1..], fault)
    :attempt(id, _) if fault.remedy_id == id => answer is :yes and path.size == 1
    :attempt(_, next) => answer is :no and reaches(next, path[1..], fault)
    :end(_) => false
  }
}

// Whether the path leads to an ending or a try that the fault would wrongly reach.
pub fn misleads(root: Step, path: [Answer], fault: Fault, remedies: Remedies) -> Bool {
  root.at(path) is some(step) and not suits(step, fault, remedies) and reaches(root, path, fault)
}

pub fn needs_caution(root: Step, path: [Answer], faults: [Fault], remedies: Remedies) -> Bool {
  faults.any(fault => misleads(root, path, fault, remedies))
}

// Whether the path leads to a remedy that neither cures a fault that gets there, nor is wrong for
// one. For an ending, that means that none gets there.
pub fn is_untested(root: Step, path: [Answer], faults: [Fault], remedies: Remedies) -> Bool {
  step = root.at(path) else return false
  id = step.remedy_id() else return false
  not faults.any(fault => {
    reaches(root, path, fault) and (fault.remedy_id == id or not suits(step, fault, remedies))
  })
}

pub fn untested_paths(root: Step, faults: [Fault], remedies: Remedies) -> List<List<Answer>> {
  claim every path: List<Answer> {
    result.has(path) == (not path.has(:skip) and is_untested(root, path, faults, remedies))
  }

  root.paths().filter(path => is_untested(root, path, faults, remedies))
}
