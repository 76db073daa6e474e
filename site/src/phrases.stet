// The words that the workshop's screens use for steps, faults and findings.
import ../../share/catalog { Catalog }
import ../../share/fault { Fault, Frequency }
import ../../share/look_alikes
import ../../share/review { Pointless, Tally }
import ../../share/tree { Answer, Ending, Prompt, Step }

pub fn ending(known: Catalog, end: Ending) -> Text {
  match end {
    :remedy(id) => known.remedy_name(id)
    :referral => "Refer to support"
    :unfinished => "Unfinished"
  }
}

pub fn step(known: Catalog, shown: Step) -> Text {
  match shown {
    :ask(question, _, _) => question.wording
    :attempt(id, _) => attempt(known, id)
    :end(end) => ending(known, end)
  }
}

pub fn prompt(known: Catalog, shown: Prompt) -> Text {
  match shown {
    :question(question) => question.wording
    :attempt(id) => attempt(known, id)
  }
}

fn attempt(known: Catalog, remedy_id: Str) -> Text { "Try: {known.remedy_name(remedy_id)}" }

pub fn whereabouts(path: [Answer]) -> Text {
  if path.is_empty() { "First step" } else { "After {path.map(it => it.name).join(", ")}" }
}

pub fn fault_count(count: Int) -> Text {
  if count == 0 { "No known fault" } else { count.with_noun("fault", "faults") }
}

// As in "2 untested endings", where `kind` is "untested ".
pub fn tally(counted: Tally, kind: Str = "") -> Text {
  if counted.tries == 0 {
    return counted.total.with_noun("{kind}ending", "{kind}endings")
  }

  if counted.tries == counted.total { return counted.total.with_noun("{kind}try", "{kind}tries") }
  "{counted.total} {kind}endings and tries"
}

// Why a try is wrong for a fault that needs something else.
pub table why_wrong(is_safe_to_try: Bool, is_dangerous: Bool) -> Str {
  true  | _     => "The fault is dangerous."
  false | false => "This remedy isn't safe to try."
  false | true  => "The fault is dangerous, and this remedy isn't safe to try."
}

pub table pointless(why: Pointless) -> Text {
  :already_asked      => "The customer has already been asked about this symptom."
  :same_either_way    => "Both answers lead to the same thing."
  :same_answer(given) => "Every fault that gets here answers {given.name}."
  :same_cure          => "Every fault that gets here needs the same remedy."
  :all_go_both_ways   => "Every fault that gets here could answer either way."
}

// How a customer answers, if their fault shows the symptom this often.
pub table answer(frequency: Frequency) -> Str {
  :always      => "Yes"
  :sometimes   => "Either"
  :never_shown => "No"
}

pub fn look_alike_advice(known: Catalog, first: Fault, second: Fault) -> Text {
  if first.remedy_id == second.remedy_id {
    return "They need the same remedy, so that does no harm."
  }

  names =
    look_alikes.helpful_tries(first, second, known.remedies).map(id => "“{known.remedy_name(id)}”")
  way_out = if names.is_empty() {
    "guides must refer to support"
  } else {
    "a guide could try {names.join(" or ")} first"
  }

  "Where they look the same, {way_out}. A new symptom could separate them."
}
