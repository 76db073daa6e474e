// What a writer is told about each step of a guide, once every fault has been walked through it.
import ./catalog { Remedies }
import ./fault { Fault }
import ./tree { Answer, Place, Step }
import ./walk

// Why a question doesn't help to find the remedy.
pub type Pointless =
  | already_asked
  | same_either_way      // Both answers lead to the same thing.
  | same_answer(Answer)  // Every fault that gets here gives this answer.
  | same_cure            // Every fault that gets here needs the same thing.
  | all_go_both_ways

pub type Finding = wrong(fault_ids: List<Text>) | untested | unfinished | pointless(Pointless)

// The rest are only advice.
pub fn Finding.stops_publishing(self) -> Bool { self is not :pointless(_) }

// One step, with the faults that can reach it. Its `id` is its path, as in "yny".
pub data Stop { key id: Text, place: Place, fault_ids: List<Text>, finding: Finding? }

// Those of the step's faults that this remedy would cure.
pub fn Stop.cured_ids(self, remedy_id: Str, faults: Map<Text, Fault>) -> List<Text> {
  @fault_ids.filter(id => faults.get(id)?.remedy_id == remedy_id)
}

// Gives each step before those that follow it, and "yes" before "no".
pub fn stops(root: Step, faults: Map<Text, Fault>, remedies: Remedies) -> List<Stop> {
  root.paths().map(path => stop_at(root, path, faults, remedies))
}

fn stop_at(root: Step, path: [Answer], faults: Map<Text, Fault>, remedies: Remedies) -> Stop {
  place = root.place(path) else panic("the path came from this guide")
  arrivals = faults.filter((_, fault) => walk.reaches(root, path, fault))
  finding: Finding? = match place.step {
    :end(:unfinished) => :unfinished
    :end(:referral) => none
    _ if walk.is_untested(root, path, arrivals.values(), remedies) => :untested
    :end(:remedy(_)) | :attempt(_, _) => {
      misled = misled_ids(root, path, arrivals, remedies)
      if misled.is_empty() { none } else { :wrong(misled) }
    }
    :ask(_, _, _) => why_pointless(place, arrivals.values()).map(why => Finding.pointless(why))
  }

  Stop { id: tree.letters(path), place, fault_ids: arrivals.keys(), finding }
}

// The faults that would wrongly reach the ending or the try at this path.
pub fn misled_ids(
  root: Step,
  path: [Answer],
  faults: Map<Text, Fault>,
  remedies: Remedies,
) -> List<Text> {
  var ids = List<Text>()
  for id, fault in faults {
    if walk.misleads(root, path, fault, remedies) { ids.push(id) }
  }

  ids
}

// `faults` are those that reach the question.
fn why_pointless(place: Place, faults: [Fault]) -> Pointless? {
  :ask(question, yes, no) = place.step else return none
  symptom_id = question.symptom_id
  if place.trail.any(turn => turn.prompt.subject_id() == symptom_id) { return :already_asked }
  if yes == no and yes.is_finished() { return :same_either_way }

  // If no fault gets here, a try has cured them all, or a question above has been reported.
  first = try faults.first()
  if faults.all(fault => fault.frequency(symptom_id) == first.frequency(symptom_id)) {
    return match first.frequency(symptom_id) {
      :always => :same_answer(:yes)
      :never_shown => :same_answer(:no)
      :sometimes => :all_go_both_ways
    }
  }

  if faults.all(fault => fault.remedy_id == first.remedy_id) { :same_cure } else { none }
}

// The paths to the endings and tries where customers would see a caution, if this guide were live.
pub fn cautioned_paths(root: Step, faults: [Fault], remedies: Remedies) -> List<List<Answer>> {
  // Most faults pass, and finding that out is far quicker than trying every path.
  failing = faults.filter(fault => not walk.passes(root, fault, remedies))
  root.paths().filter(path => walk.needs_caution(root, path, failing, remedies))
}

// A count of endings and tries together, and how many of those are tries.
pub data Tally { total: Int = 0, tries: Int = 0 }

pub fn tally(root: Step, paths: [List<Answer>]) -> Tally {
  Tally { total: paths.size, tries: paths.count(path => root.at(path) is some(:attempt(_, _))) }
}

// What a try does to a fault that gets to it. One that it's wrong for goes on by No as well.
pub type TryEffect = cures | lets_go_on | wrong

pub fn try_effect(remedy_id: Str, fault: Fault, remedies: Remedies) -> TryEffect {
  // What staff are told agrees with the walk.
  spec tried = Step.attempt(remedy_id, :end(:referral))
  claim (result is :cures) == walk.reaches(tried, [:yes], fault)
  claim (result is :wrong) == not walk.suits(tried, fault, remedies)

  if fault.remedy_id == remedy_id { return :cures }
  if walk.may_try(remedy_id, fault, remedies) { :lets_go_on } else { :wrong }
}

// How one fault fares. It gets the first of these that any of its endings deserves, and a
// wrong try counts as a wrong ending.
pub table Verdict | label: Str        | tone: Literal {
  misled          | "Wrong ending"    | "danger"
  stranded        | "Unfinished"      | "warning"
  referred        | "Sent to support" | "primary"
  cured           | "Right remedy"    | "success"
}

pub fn verdict(step: Step, fault: Fault, remedies: Remedies) -> Verdict {
  // What the writer is shown agrees with what decides whether they can publish.
  claim (result is :cured | :referred) == walk.passes(step, fault, remedies)

  match step {
    :end(:unfinished) => :stranded
    :end(:referral) => :referred
    :end(:remedy(id)) => if fault.remedy_id == id { :cured } else { :misled }
    :attempt(id, next) => match try_effect(id, fault, remedies) {
      :cures => :cured
      :lets_go_on => verdict(next, fault, remedies)
      :wrong => :misled
    }
    :ask(question, yes, no) => match fault.frequency(question.symptom_id) {
      :always => verdict(yes, fault, remedies)
      :never_shown => verdict(no, fault, remedies)
      :sometimes => worse(verdict(yes, fault, remedies), verdict(no, fault, remedies))
    }
  }
}

fn worse(first: Verdict, second: Verdict) -> Verdict {
  if Int(first) <= Int(second) { first } else { second }
}

// Whether the fault can get to its own remedy at all, even if it's referred at other times.
pub fn may_be_cured(step: Step, fault: Fault) -> Bool {
  match step {
    :end(:remedy(id)) | :attempt(id, _) if fault.remedy_id == id => true
    :end(_) => false
    :attempt(_, next) => may_be_cured(next, fault)
    :ask(question, yes, no) => {
      (walk.may_answer(fault, question.symptom_id, :yes) and may_be_cured(yes, fault))
        or (walk.may_answer(fault, question.symptom_id, :no) and may_be_cured(no, fault))
    }
  }
}
