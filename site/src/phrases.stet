// The words that the workshop's screens use for steps, faults and findings.
import ../../share/catalog { Catalog }
import ../../share/fault { Frequency }
import ../../share/review { Pointless }
import ../../share/tree { Answer, Ending, Prompt, Step }

pub fn ending(known: Catalog, end: Ending) -> Text {
  match end {
    :remedy(id) => known.remedy_name(id)
    :referral => "Refer to support"
    :unfinished => "Unfinished"
  }
}

pub fn step(known: Catalog, shown: Step) -> Text {
  match shown {
    :ask(question, _, _) => question.wording
    :attempt(id, _) => attempt(known, id)
    :end(end) => ending(known, end)
  }
}

pub fn prompt(known: Catalog, shown: Prompt) -> Text {
  match shown {
    :question(question) => question.wording
    :attempt(id) => attempt(known, id)
  }
}

fn attempt(known: Catalog, remedy_id: Str) -> Text { "Try: {known.remedy_name(remedy_id)}" }

pub fn whereabouts(path: [Answer]) -> Text {
  if path.is_empty() { "First step" } else { "After {path.map(it => it.name).join(", ")}" }
}

pub fn fault_count(count: Int) -> Text {
  if count == 0 { "No known fault" } else { count.with_noun("fault", "faults") }
}

pub table pointless(why: Pointless) -> Str {
  :already_asked     => "The customer has already been asked about this symptom."
  :same_either_way   => "Both answers lead to the same thing."
  :same_answer(:yes) => "Every fault that gets here answers yes."
  :same_answer(:no)  => "Every fault that gets here answers no."
  :same_cure         => "Every fault that gets here needs the same remedy."
  :all_go_both_ways  => "Every fault that gets here could answer either way."
}

// How a customer answers, if their fault shows the symptom this often.
pub table answer(frequency: Frequency) -> Str {
  :always      => "Yes"
  :sometimes   => "Either"
  :never_shown => "No"
}

pub table look_alike_advice(have_same_cure: Bool) -> Str {
  true  => "They need the same remedy, so that does no harm."
  false => "Where they look the same, guides must refer to support. A new symptom could separate them."
}
