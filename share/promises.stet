// What the walk promises, from a customer's side. A customer here is just the list of symptoms that
// they can see, and answers each question truthfully. None of this runs: `stet prove` checks it for
// every guide, fault and customer.
import ./fault { Fault }
import ./look_alikes { can_tell_apart }
import ./tree { Answer, Step }
import ./walk { can_publish, misleads, needs_caution, passes, reaches }

// They see all that the fault always shows, and nothing that it never does.
spec fn could_have(seen: [Text], fault: Fault) -> Bool {
  (every id in fault.always { seen.has(id) })
    and (every id in seen { fault.always.has(id) or fault.sometimes.has(id) })
}

spec fn are_truthful(step: Step, answers: [Answer], seen: [Text]) -> Bool {
  [answer, ..] = answers else return true
  :ask(question, yes, no) = step else return false
  if seen.has(question.symptom_id) {
    answer is :yes and are_truthful(yes, answers[1..], seen)
  } else {
    answer is :no and are_truthful(no, answers[1..], seen)
  }
}

// These answers end at something other than the fault's own remedy or a referral.
spec fn end_badly(root: Step, answers: [Answer], fault: Fault) -> Bool {
  match root.at(answers) {
    some(:end(:remedy(id))) => fault.remedy_id != id
    some(:end(:unfinished)) => true
    else => false
  }
}

// A guide that can be published takes everyone who has a recorded fault to its remedy or to
// support.
pub proof fn published_guides_help(
  root: Step,
  faults: [Fault],
  fault: Fault,
  seen: [Text],
  answers: [Answer],
) {
  require can_publish(root, faults) and faults.has(fault)
  require could_have(seen, fault) and are_truthful(root, answers, seen)
  claim not end_badly(root, answers, fault)

  walk_follows_customer(root, fault, seen, answers)
  passing_never_misleads(root, answers, fault)
}

// Whatever the guide and the faults have become, nobody who has a recorded fault is given the wrong
// remedy without a caution.
pub proof fn nobody_is_misled_unwarned(
  root: Step,
  faults: [Fault],
  fault: Fault,
  seen: [Text],
  answers: [Answer],
) {
  require faults.has(fault) and could_have(seen, fault) and are_truthful(root, answers, seen)
  claim if end_badly(root, answers, fault) { needs_caution(root, answers, faults) }

  walk_follows_customer(root, fault, seen, answers)
}

// There are no false alarms: a guide has no caution anywhere while it could still be published.
pub proof fn passing_guides_have_no_caution(root: Step, faults: [Fault], path: [Answer]) {
  require can_publish(root, faults)
  claim not needs_caution(root, path, faults)

  prove every fault in faults { not misleads(root, path, fault) } by {
    passing_never_misleads(root, path, fault)
  }
}

// A fault only fails a guide if there's an ending to show for it.
pub proof fn failures_have_an_ending(step: Step, fault: Fault) {
  require not passes(step, fault)

  // No guide that fits in memory is deeper.
  require wrong_path(step, fault).size <= Size.max_items()
  claim misleads(step, wrong_path(step, fault), fault)

  if step is :ask(question, yes, no) {
    if walk.may_answer(fault, question.symptom_id, :yes) and not passes(yes, fault) {
      failures_have_an_ending(yes, fault)
    } else {
      failures_have_an_ending(no, fault)
    }
  }
}

// Even a customer whose fault isn't recorded never comes to a dead end.
pub proof fn finished_guides_always_end(step: Step, path: [Answer]) {
  require step.is_finished()
  claim step.at(path) is not some(:end(:unfinished))

  if step is :ask(_, yes, no) and path.size > 0 {
    finished_guides_always_end(yes, path[1..])
    finished_guides_always_end(no, path[1..])
  }
}

// Two faults are reported as look-alikes exactly when one customer could have either.
pub proof fn look_alikes_are_alike(first: Fault, second: Fault, seen: [Text]) {
  claim if could_have(seen, first) and could_have(seen, second) {
    not can_tell_apart(first, second)
  }

  spec both = first.always + second.always
  claim if not can_tell_apart(first, second) {
    could_have(both, first) and could_have(both, second)
  }
}

// ## Lemmas

spec fn wrong_path(step: Step, fault: Fault) -> [Answer] {
  :ask(question, yes, no) = step else return []
  if walk.may_answer(fault, question.symptom_id, :yes) and not passes(yes, fault) {
    [Answer.yes] + wrong_path(yes, fault)
  } else {
    [Answer.no] + wrong_path(no, fault)
  }
}

proof fn walk_follows_customer(step: Step, fault: Fault, seen: [Text], answers: [Answer]) {
  require could_have(seen, fault)
  claim if are_truthful(step, answers, seen) { reaches(step, answers, fault) }

  if step is :ask(_, yes, no) and answers.size > 0 {
    walk_follows_customer(yes, fault, seen, answers[1..])
    walk_follows_customer(no, fault, seen, answers[1..])
  }
}

proof fn passing_never_misleads(step: Step, path: [Answer], fault: Fault) {
  claim not (passes(step, fault) and misleads(step, path, fault))

  if step is :ask(_, yes, no) and path.size > 0 {
    passing_never_misleads(yes, path[1..], fault)
    passing_never_misleads(no, path[1..], fault)
  }
}
