// What the walk promises, from a customer's side. A customer here is just the symptoms that they
// can see. They answer each question truthfully, and may skip any try. None of this runs:
// `stet prove` checks it for every guide, fault and customer.
//
// A symptom that a fault only shows sometimes may come or go between two questions. So a customer
// has `looks`, with what they could see at each. A steady customer sees the same at all of them.
import ./catalog { Remedies }
import ./fault { Fault }
import ./look_alikes { can_tell_apart }
import ./tree { Answer, Step }
import ./walk { can_publish, is_untested, misleads, needs_caution, passes, reaches }

// They see all that the fault always shows, and nothing that it never does.
spec fn could_have(seen: [Text], fault: Fault) -> Bool {
  (every id in fault.always { seen.has(id) })
    and (every id in seen { fault.always.has(id) or fault.sometimes.has(id) })
}

spec data Look { seen: [Text] }
spec data Customer { looks: [Look] }

// Someone who has the fault gives these answers, by what they see at each question. A try works for
// them exactly if it's their fault's remedy, and then they stop. If they skip it, they go on.
spec fn are_truthful(step: Step, answers: [Answer], fault: Fault, looks: [Look]) -> Bool {
  [answer, ..] = answers else return true
  [look, ..] = looks else return false
  could_have(look.seen, fault) and match step {
    :ask(question, yes, no) => if look.seen.has(question.symptom_id) {
      answer is :yes and are_truthful(yes, answers[1..], fault, looks[1..])
    } else {
      answer is :no and are_truthful(no, answers[1..], fault, looks[1..])
    }
    :attempt(_, next) if answer is :skip => are_truthful(next, answers[1..], fault, looks[1..])
    :attempt(id, next) => if fault.remedy_id == id {
      answer is :yes and answers.size == 1
    } else {
      answer is :no and are_truthful(next, answers[1..], fault, looks[1..])
    }
    :end(_) => false
  }
}

// Someone who sees just these symptoms throughout, and needs this cure, gives these answers.
spec fn are_steady(step: Step, answers: [Answer], seen: [Text], cure: Text?) -> Bool {
  [answer, ..] = answers else return true
  match step {
    :ask(question, yes, no) => if seen.has(question.symptom_id) {
      answer is :yes and are_steady(yes, answers[1..], seen, cure)
    } else {
      answer is :no and are_steady(no, answers[1..], seen, cure)
    }
    :attempt(_, next) if answer is :skip => are_steady(next, answers[1..], seen, cure)
    :attempt(id, next) => if cure == id {
      answer is :yes and answers.size == 1
    } else {
      answer is :no and are_steady(next, answers[1..], seen, cure)
    }
    :end(_) => false
  }
}

// One of these answers skips a try of the fault's own remedy.
spec fn skip_the_cure(step: Step, answers: [Answer], fault: Fault) -> Bool {
  claim if result { answers.has(:skip) }

  [answer, ..] = answers else return false
  match step {
    :ask(_, yes, no) => if answer is :yes {
      skip_the_cure(yes, answers[1..], fault)
    } else {
      skip_the_cure(no, answers[1..], fault)
    }
    :attempt(id, next) => {
      (answer is :skip and fault.remedy_id == id) or skip_the_cure(next, answers[1..], fault)
    }
    :end(_) => false
  }
}

// These answers lead to a try of the remedy, or end at it.
spec fn lead_to(root: Step, answers: [Answer], remedy_id: Text) -> Bool {
  root.at(answers) is some(:attempt(id, _) | :end(:remedy(id))) and id == remedy_id
}

// The remedy is safe to try, and the fault isn't dangerous.
spec fn is_harmless(remedy_id: Text, fault: Fault, remedies: Remedies) -> Bool {
  remedies.get(remedy_id) is some(remedy) and remedy.is_safe_to_try and not fault.is_dangerous
}

// These answers end at something other than the fault's own remedy or a referral, or lead to a try
// that could do harm.
spec fn end_badly(root: Step, answers: [Answer], fault: Fault, remedies: Remedies) -> Bool {
  match root.at(answers) {
    some(:end(:remedy(id))) => fault.remedy_id != id
    some(:attempt(id, _)) => fault.remedy_id != id and not is_harmless(id, fault, remedies)
    some(:end(:unfinished)) => true
    else => false
  }
}

// Some truthful customer who has the fault gives these answers, and ends badly.
spec fn harms(root: Step, answers: [Answer], fault: Fault, remedies: Remedies) -> Bool {
  end_badly(root, answers, fault, remedies)
    and any customer: Customer { are_truthful(root, answers, fault, customer.looks) }
}

// The same, for a customer whose symptoms neither come nor go.
spec fn harms_steady(root: Step, answers: [Answer], fault: Fault, remedies: Remedies) -> Bool {
  end_badly(root, answers, fault, remedies) and any look: Look {
    could_have(look.seen, fault) and are_steady(root, answers, look.seen, fault.remedy_id)
  }
}

// Some truthful customer who has the fault gives these answers.
spec fn could_give(root: Step, answers: [Answer], fault: Fault) -> Bool {
  any customer: Customer { are_truthful(root, answers, fault, customer.looks) }
}

// These answers end at a remedy, and nobody who has a recorded fault would give them. Or they lead
// to a try that would neither cure nor harm any such person.
spec fn lead_to_a_guess(
  root: Step,
  answers: [Answer],
  faults: [Fault],
  remedies: Remedies,
) -> Bool {
  match root.at(answers) {
    some(:end(:remedy(_))) => every fault in faults { not could_give(root, answers, fault) }
    some(:attempt(id, _)) => every fault in faults {
      if could_give(root, answers, fault) {
        fault.remedy_id != id and is_harmless(id, fault, remedies)
      }
    }
    else => false
  }
}

// Some path asks about one symptom twice.
spec fn asks_twice(step: Step) -> Bool {
  match step {
    :ask(question, yes, no) => yes.asks_about(question.symptom_id)
      or no.asks_about(question.symptom_id)
      or asks_twice(yes)
      or asks_twice(no)
    :attempt(_, next) => asks_twice(next)
    :end(_) => false
  }
}

// Whatever the guide, the faults and the marks have become, a remedy that someone who has a
// recorded fault is shown with no caution is their own, or else is a harmless try. That's so
// whatever they skip.
pub proof fn nobody_is_put_at_risk_unwarned(
  root: Step,
  faults: [Fault],
  fault: Fault,
  answers: [Answer],
  remedy_id: Text,
  remedies: Remedies,
) {
  require faults.has(fault) and could_give(root, answers, fault)
  require lead_to(root, answers, remedy_id) and not needs_caution(root, answers, faults, remedies)

  claim fault.remedy_id == remedy_id
    or (root.at(answers) is some(:attempt(_, _)) and is_harmless(remedy_id, fault, remedies))

  reaching_is_answering(root, answers, fault)
}

// A guide that can be published takes everyone who has a recorded fault to its remedy or to
// support, by no try that could harm them, unless they skip that very remedy.
pub proof fn published_guides_help(
  root: Step,
  faults: [Fault],
  fault: Fault,
  answers: [Answer],
  remedies: Remedies,
) {
  require can_publish(root, faults, remedies) and faults.has(fault)
  require not skip_the_cure(root, answers, fault)
  claim not harms(root, answers, fault, remedies)
    and not harms_steady(root, answers, fault, remedies)

  misleading_is_harm(root, answers, fault, remedies)
  passing_never_misleads(root, answers, fault, remedies)
}

// Each remedy that's offered by a guide that can be published cures someone with a recorded fault
// who could get there without a skip. If it's an ending, it cures every such person.
pub proof fn published_remedies_are_tested(
  root: Step,
  faults: [Fault],
  answers: List<Answer>,
  remedy_id: Text,
  remedies: Remedies,
) {
  require can_publish(root, faults, remedies) and lead_to(root, answers, remedy_id)
  require not answers.has(:skip)

  claim any fault in faults {
    could_give(root, answers, fault) and fault.remedy_id == remedy_id
  }

  claim every fault in faults {
    if could_give(root, answers, fault) and root.at(answers) is some(:end(_)) {
      fault.remedy_id == remedy_id
    }
  }

  untested_steps_are_guesses(root, faults, answers, remedies)
  prove every fault in faults { not harms(root, answers, fault, remedies) } by {
    published_guides_help(root, faults, fault, answers, remedies)
  }
}

// A step is untested exactly when it's such a guess. So it's never wrong too, and has no caution.
pub proof fn untested_steps_are_guesses(
  root: Step,
  faults: [Fault],
  answers: [Answer],
  remedies: Remedies,
) {
  claim is_untested(root, answers, faults, remedies)
    == lead_to_a_guess(root, answers, faults, remedies)
  claim not (is_untested(root, answers, faults, remedies)
    and needs_caution(root, answers, faults, remedies))

  prove every fault in faults {
    reaches(root, answers, fault) == could_give(root, answers, fault)
  } by {
    reaching_is_answering(root, answers, fault)
  }
}

// Whatever the guide, the faults and the marks have become, an ending or a try has a caution
// exactly when somebody who has a recorded fault would be given the wrong thing there.
pub proof fn cautions_are_exact(
  root: Step,
  faults: [Fault],
  answers: [Answer],
  remedies: Remedies,
) {
  claim needs_caution(root, answers, faults, remedies)
    == any fault in faults { harms(root, answers, fault, remedies) }

  prove every fault in faults {
    misleads(root, answers, fault, remedies) == harms(root, answers, fault, remedies)
  } by {
    misleading_is_harm(root, answers, fault, remedies)
  }
}

// That doesn't rest on symptoms that come and go, unless the answers contradict each other. Where a
// steady customer gets to, whatever their fault, there's a caution exactly when one could be
// misled.
pub proof fn cautions_are_exact_for_the_steady(
  root: Step,
  faults: [Fault],
  answers: [Answer],
  seen: [Text],
  cure: Text?,
  remedies: Remedies,
) {
  require are_steady(root, answers, seen, cure)
  claim needs_caution(root, answers, faults, remedies)
    == any fault in faults { harms_steady(root, answers, fault, remedies) }

  prove every fault in faults {
    misleads(root, answers, fault, remedies) == harms_steady(root, answers, fault, remedies)
  } by {
    misleading_is_steady_harm(root, answers, fault, seen, cure, remedies)
  }
}

// A guide is only refused for a branch that's unfinished, for a remedy that's a guess, or because
// somebody who has a recorded fault would be given the wrong thing. Unless it asks about a symptom
// twice, that's so even for steady customers. It's never refused for what follows a skip.
pub proof fn refusals_are_deserved(root: Step, faults: [Fault], remedies: Remedies) {
  require not can_publish(root, faults, remedies)

  // No guide that fits in memory is deeper.
  require every fault in faults { wrong_path(root, fault, remedies).size <= Size.max_items() }
  require unfinished_path(root).size <= Size.max_items()

  spec has_dead_end = root.at(unfinished_path(root)) is some(:end(:unfinished))
  spec has_guess = any answers: List<Answer> {
    not answers.has(:skip) and lead_to_a_guess(root, answers, faults, remedies)
  }

  claim every fault in faults { not wrong_path(root, fault, remedies).has(:skip) }
  claim has_dead_end or has_guess or any fault in faults {
    harms(root, wrong_path(root, fault, remedies), fault, remedies)
  }

  claim has_dead_end or has_guess or asks_twice(root) or any fault in faults {
    harms_steady(root, wrong_path(root, fault, remedies), fault, remedies)
  }

  unfinished_guides_have_a_dead_end(root)
  if walk.untested_paths(root, faults, remedies).first() is some(path) {
    untested_steps_are_guesses(root, faults, path, remedies)
  }

  prove every fault in faults {
    if not passes(root, fault, remedies) {
      harms(root, wrong_path(root, fault, remedies), fault, remedies)
        and (asks_twice(root)
          or harms_steady(root, wrong_path(root, fault, remedies), fault, remedies))
    }
  } by {
    failing_is_harm(root, fault, remedies)
  }
}

// There are no false alarms: while every fault still passes, a guide has no caution for anyone who
// hasn't skipped a recorded fault's remedy, even if it has untested endings or tries.
pub proof fn passing_guides_have_no_caution(
  root: Step,
  faults: [Fault],
  path: [Answer],
  remedies: Remedies,
) {
  require every fault in faults { passes(root, fault, remedies) }
  require every fault in faults { not skip_the_cure(root, path, fault) }
  claim not needs_caution(root, path, faults, remedies)

  prove every fault in faults { not misleads(root, path, fault, remedies) } by {
    passing_never_misleads(root, path, fault, remedies)
  }
}

// A fault only fails a guide if there's an ending or a try to show for it.
pub proof fn failures_have_a_step(step: Step, fault: Fault, remedies: Remedies) {
  require not passes(step, fault, remedies)

  // No guide that fits in memory is deeper.
  require wrong_path(step, fault, remedies).size <= Size.max_items()
  claim misleads(step, wrong_path(step, fault, remedies), fault, remedies)

  if step is :ask(question, yes, no) {
    if walk.may_answer(fault, question.symptom_id, :yes) and not passes(yes, fault, remedies) {
      failures_have_a_step(yes, fault, remedies)
    } else {
      failures_have_a_step(no, fault, remedies)
    }
  } else if step is :attempt(id, next) and walk.may_try(id, fault, remedies) {
    failures_have_a_step(next, fault, remedies)
  }
}

// Even a customer whose fault isn't recorded never comes to a dead end.
pub proof fn finished_guides_always_end(step: Step, path: [Answer]) {
  require step.is_finished()
  claim step.at(path) is not some(:end(:unfinished))

  if step is :ask(_, yes, no) and path.size > 0 {
    finished_guides_always_end(yes, path[1..])
    finished_guides_always_end(no, path[1..])
  } else if step is :attempt(_, next) and path.size > 0 {
    finished_guides_always_end(next, path[1..])
  }
}

// Whatever was skipped before it, a try can be skipped, and that leads to the step that follows it.
// Nothing else can be.
pub proof fn only_tries_can_be_skipped(step: Step, path: [Answer]) {
  require path.size > 0 and path[path.size - 1] is :skip
  claim match step.at(path[..path.size - 1]) {
    some(:attempt(_, next)) => step.at(path) == next
    else => not step.accepts(path)
  }

  if step is :ask(_, yes, no) and path.size > 1 {
    only_tries_can_be_skipped(yes, path[1..])
    only_tries_can_be_skipped(no, path[1..])
  } else if step is :attempt(_, next) and path.size > 1 {
    only_tries_can_be_skipped(next, path[1..])
  }
}

// Two faults are reported as look-alikes exactly when one customer could have either.
pub proof fn look_alikes_are_alike(first: Fault, second: Fault, seen: [Text]) {
  claim if could_have(seen, first) and could_have(seen, second) {
    not can_tell_apart(first, second)
  }

  spec both = first.always + second.always
  claim if not can_tell_apart(first, second) {
    could_have(both, first) and could_have(both, second)
  }
}

// ## Lemmas

spec fn wrong_path(step: Step, fault: Fault, remedies: Remedies) -> [Answer] {
  claim not result.has(:skip)

  if step is :attempt(id, next) and walk.may_try(id, fault, remedies) {
    return [Answer.no] + wrong_path(next, fault, remedies)
  }

  :ask(question, yes, no) = step else return []
  if walk.may_answer(fault, question.symptom_id, :yes) and not passes(yes, fault, remedies) {
    [Answer.yes] + wrong_path(yes, fault, remedies)
  } else {
    [Answer.no] + wrong_path(no, fault, remedies)
  }
}

spec fn unfinished_path(step: Step) -> [Answer] {
  if step is :attempt(_, next) { return [Answer.no] + unfinished_path(next) }
  :ask(_, yes, no) = step else return []
  if yes.is_finished() {
    [Answer.no] + unfinished_path(no)
  } else {
    [Answer.yes] + unfinished_path(yes)
  }
}

proof fn unfinished_guides_have_a_dead_end(step: Step) {
  require unfinished_path(step).size <= Size.max_items()
  claim step.is_finished() or step.at(unfinished_path(step)) is some(:end(:unfinished))

  if step is :ask(_, yes, no) {
    if yes.is_finished() {
      unfinished_guides_have_a_dead_end(no)
    } else {
      unfinished_guides_have_a_dead_end(yes)
    }
  } else if step is :attempt(_, next) {
    unfinished_guides_have_a_dead_end(next)
  }
}

proof fn failing_is_harm(root: Step, fault: Fault, remedies: Remedies) {
  spec answers = wrong_path(root, fault, remedies)

  require not passes(root, fault, remedies) and answers.size <= Size.max_items()

  claim harms(root, answers, fault, remedies)
  claim asks_twice(root) or harms_steady(root, answers, fault, remedies)

  failures_have_a_step(root, fault, remedies)
  misleading_is_harm(root, answers, fault, remedies)
  if not asks_twice(root) {
    single_questions_suit_the_steady(root, answers, [])
    misleading_is_steady_harm(root, answers, fault, affirmed(root, answers, []), none, remedies)
  }
}

proof fn misleading_is_harm(root: Step, answers: [Answer], fault: Fault, remedies: Remedies) {
  claim misleads(root, answers, fault, remedies) == harms(root, answers, fault, remedies)
  claim if harms_steady(root, answers, fault, remedies) { misleads(root, answers, fault, remedies) }

  reaching_is_answering(root, answers, fault)
  prove every look: Look {
    if could_have(look.seen, fault) and are_steady(root, answers, look.seen, fault.remedy_id) {
      reaches(root, answers, fault)
    }
  } by {
    walk_follows_steady_customer(root, answers, fault, look.seen)
  }
}

proof fn reaching_is_answering(root: Step, answers: [Answer], fault: Fault) {
  claim reaches(root, answers, fault) == could_give(root, answers, fault)

  prove every customer: Customer {
    if are_truthful(root, answers, fault, customer.looks) { reaches(root, answers, fault) }
  } by {
    walk_follows_customer(root, answers, fault, customer.looks)
  }

  customer_follows_walk(root, answers, fault)
  spec customer = Customer { looks: looks_for(answers, fault) }
  prove if reaches(root, answers, fault) { are_truthful(root, answers, fault, customer.looks) }
}

proof fn misleading_is_steady_harm(
  root: Step,
  answers: [Answer],
  fault: Fault,
  seen: [Text],
  cure: Text?,
  remedies: Remedies,
) {
  require are_steady(root, answers, seen, cure)
  claim misleads(root, answers, fault, remedies) == harms_steady(root, answers, fault, remedies)

  misleading_is_harm(root, answers, fault, remedies)
  steady_customer_follows_walk(root, answers, fault, seen, cure)
  spec look = Look { seen: nearest(seen, fault) }
  prove if reaches(root, answers, fault) {
    could_have(look.seen, fault) and are_steady(root, answers, look.seen, fault.remedy_id)
  }
}

proof fn walk_follows_customer(step: Step, answers: [Answer], fault: Fault, looks: [Look]) {
  claim if are_truthful(step, answers, fault, looks) { reaches(step, answers, fault) }

  if step is :ask(_, yes, no) and answers.size > 0 and looks.size > 0 {
    walk_follows_customer(yes, answers[1..], fault, looks[1..])
    walk_follows_customer(no, answers[1..], fault, looks[1..])
  } else if step is :attempt(_, next) and answers.size > 0 and looks.size > 0 {
    walk_follows_customer(next, answers[1..], fault, looks[1..])
  }
}

proof fn walk_follows_steady_customer(step: Step, answers: [Answer], fault: Fault, seen: [Text]) {
  require could_have(seen, fault)
  claim if are_steady(step, answers, seen, fault.remedy_id) { reaches(step, answers, fault) }

  if step is :ask(_, yes, no) and answers.size > 0 {
    walk_follows_steady_customer(yes, answers[1..], fault, seen)
    walk_follows_steady_customer(no, answers[1..], fault, seen)
  } else if step is :attempt(_, next) and answers.size > 0 {
    walk_follows_steady_customer(next, answers[1..], fault, seen)
  }
}

// All that the fault can show is there for each "yes", and as little as it can for each "no".
spec fn looks_for(answers: [Answer], fault: Fault) -> [Look] {
  [answer, ..] = answers else return []
  seen = if answer is :yes { fault.always + fault.sometimes } else { fault.always }
  [Look { seen }] + looks_for(answers[1..], fault)
}

proof fn customer_follows_walk(step: Step, answers: [Answer], fault: Fault) {
  claim if reaches(step, answers, fault) {
    are_truthful(step, answers, fault, looks_for(answers, fault))
  }

  if step is :ask(_, yes, no) and answers.size > 0 {
    customer_follows_walk(yes, answers[1..], fault)
    customer_follows_walk(no, answers[1..], fault)
  } else if step is :attempt(_, next) and answers.size > 0 {
    customer_follows_walk(next, answers[1..], fault)
  }
}

// As near to `seen` as the fault can look.
spec fn nearest(seen: [Text], fault: Fault) -> [Text] {
  fault.always + fault.sometimes.filter(id => seen.has(id))
}

proof fn steady_customer_follows_walk(
  step: Step,
  answers: [Answer],
  fault: Fault,
  seen: [Text],
  cure: Text?,
) {
  claim could_have(nearest(seen, fault), fault)
  claim if reaches(step, answers, fault) and are_steady(step, answers, seen, cure) {
    are_steady(step, answers, nearest(seen, fault), fault.remedy_id)
  }

  if step is :ask(_, yes, no) and answers.size > 0 {
    steady_customer_follows_walk(yes, answers[1..], fault, seen, cure)
    steady_customer_follows_walk(no, answers[1..], fault, seen, cure)
  } else if step is :attempt(_, next) and answers.size > 0 {
    steady_customer_follows_walk(next, answers[1..], fault, seen, cure)
  }
}

// Adds to `earlier` the symptoms that these answers say yes to.
spec fn affirmed(step: Step, answers: [Answer], earlier: [Text]) -> [Text] {
  claim every id: Text { step.asks_about(id) or result.has(id) == earlier.has(id) }

  [answer, ..] = answers else return earlier
  if step is :attempt(_, next) { return affirmed(next, answers[1..], earlier) }
  :ask(question, yes, no) = step else return earlier
  if answer is :yes {
    affirmed(yes, answers[1..], earlier + [question.symptom_id])
  } else {
    affirmed(no, answers[1..], earlier)
  }
}

proof fn single_questions_suit_the_steady(step: Step, answers: [Answer], earlier: [Text]) {
  require not asks_twice(step) and step.at(answers) is not none
  require every id in earlier { not step.asks_about(id) }
  claim are_steady(step, answers, affirmed(step, answers, earlier), none)

  if step is :ask(question, yes, no) and answers.size > 0 {
    if answers[0] is :yes {
      single_questions_suit_the_steady(yes, answers[1..], earlier + [question.symptom_id])
    } else {
      single_questions_suit_the_steady(no, answers[1..], earlier)
    }
  } else if step is :attempt(_, next) and answers.size > 0 {
    single_questions_suit_the_steady(next, answers[1..], earlier)
  }
}

proof fn passing_never_misleads(step: Step, path: [Answer], fault: Fault, remedies: Remedies) {
  claim if passes(step, fault, remedies) and misleads(step, path, fault, remedies) {
    skip_the_cure(step, path, fault)
  }

  if step is :ask(_, yes, no) and path.size > 0 {
    passing_never_misleads(yes, path[1..], fault, remedies)
    passing_never_misleads(no, path[1..], fault, remedies)
  } else if step is :attempt(_, next) and path.size > 0 {
    passing_never_misleads(next, path[1..], fault, remedies)
  }
}
