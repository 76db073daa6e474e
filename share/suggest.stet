// Proposes the steps that would take some faults to their remedies, for a writer to start from.
import ./catalog { Catalog, Remedies, Symptom }
import ./fault { Fault }
import ./guide { max_in_a_row }
import ./review { Stop }
import ./tree { Answer, Question, Step }
import ./walk { is_untested, may_answer, passes }

// More questions than this would be too much for a writer to check at once.
const most_suggested = 40

// The steps to put in this one's place. `room` is how many more questions its guide can have.
pub fn for_stop(known: Catalog, stop: Stop, room: Int) -> Step {
  faults = stop.fault_ids.filter_map(id => copy known.faults.get(id))
  (budget, depth) = (min(most_suggested, room), max_in_a_row - stop.place.trail.size)
  branch(faults, known.symptoms, known.remedies, budget, depth)
}

// Uses at most `budget` questions and tries, and `depth` in a row. Faults that it can't cure within
// those limits are referred to support.
pub fn branch(
  faults: [Fault],
  symptoms: Map<Text, Symptom>,
  remedies: Remedies,
  budget: Int,
  depth: Int,
) -> Step {
  claim every fault in faults { passes(result, fault, remedies) }
  claim result.is_finished()
  claim every path: List<Answer> { not is_untested(result, path, faults, remedies) }

  first = faults.first() else return :end(:referral)
  if first.remedy_id is some(id) and faults.all(fault => fault.remedy_id == id) {
    return :end(:remedy(id))
  }

  if budget <= 0 or depth <= 0 { return :end(:referral) }
  question = best_question(faults, symptoms) else {
    id = best_try(faults, remedies) else return :end(:referral)
    left = faults.filter(fault => fault.remedy_id != id)
    return :attempt(id, branch(left, symptoms, remedies, budget - 1, depth - 1))
  }

  saying_yes = faults.filter(fault => may_answer(fault, question.symptom_id, :yes))
  saying_no = faults.filter(fault => may_answer(fault, question.symptom_id, :no))

  // The answer with fewer faults may use half of the budget, and the other gets whatever is left.
  is_yes_rarer = saying_yes.size <= saying_no.size
  (fewer, more) = if is_yes_rarer { (saying_yes, saying_no) } else { (saying_no, saying_yes) }
  rare = branch(fewer, symptoms, remedies, budget / 2, depth - 1)
  common = branch(more, symptoms, remedies, budget - 1 - rare.question_count(), depth - 1)
  if rare is :end(:referral) and common is :end(:referral) { return :end(:referral) }
  (yes, no) = if is_yes_rarer { (rare, common) } else { (common, rare) }
  prove every path: List<Answer> {
    not is_untested(:ask(question, yes, no), path, faults, remedies)
  } by {
    tested_branches_stay_tested(question, yes, no, path, faults, remedies)
  }

  :ask(question, yes, no)
}

// A step under a question is tested if the faults that give that answer test it.
proof fn tested_branches_stay_tested(
  question: Question,
  yes: Step,
  no: Step,
  path: [Answer],
  faults: [Fault],
  remedies: Remedies,
) {
  spec saying_yes = faults.filter(fault => may_answer(fault, question.symptom_id, :yes))
  spec saying_no = faults.filter(fault => may_answer(fault, question.symptom_id, :no))
  claim if is_untested(:ask(question, yes, no), path, faults, remedies) {
    path.size > 0 and match path[0] {
      :yes => is_untested(yes, path[1..], saying_yes, remedies)
      :no => is_untested(no, path[1..], saying_no, remedies)
      :skip => false
    }
  }
}

// The one that separates the most pairs of faults that need different things.
fn best_question(faults: [Fault], symptoms: Map<Text, Symptom>) -> Question? {
  var best: Question? = none, most = 0
  for symptom_id, symptom in symptoms {
    count = pairs_separated(faults, symptom_id)
    if count > most {
      most = count
      best = Question { symptom_id, wording: symptom.wording, hint: symptom.hint }
    }
  }

  best
}

// The safe remedy that cures most of the faults, unless one of them is dangerous. Ties go by name.
fn best_try(faults: [Fault], remedies: Remedies) -> Text? {
  if faults.any(fault => fault.is_dangerous) { return none }
  safe = faults.filter_map(fault => {
    id = try fault.remedy_id
    remedy = try remedies.get(id)
    if remedy.is_safe_to_try { (copy id, remedy.name.lower_ascii()) } else { none }
  })

  safe.min_by(((id, name)) => (-safe.count(other => other.0 == id), copy name))?.0
}

fn pairs_separated(faults: [Fault], symptom_id: Str) -> Int {
  showing = faults.filter(fault => fault.frequency(symptom_id) is :always)
  lacking = faults.filter(fault => fault.frequency(symptom_id) is :never_shown)
  showing.sum(fault => lacking.count(other => other.remedy_id != fault.remedy_id))
}
