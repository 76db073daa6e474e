// Short ways to write guides and faults, for the tests in this folder.
import ./fault { Fault }
import ./tree { Question, Step }

pub fn ask(symptom_id: Str, yes: Step, no: Step) -> Step {
  :ask(Question { symptom_id, wording: "{symptom_id}?" }, yes, no)
}

pub fn cure(id: Str) -> Step { :end(:remedy(id)) }
pub const support = Step.end(:referral)
pub const unfinished = Step.end(:unfinished)

pub const flat = Fault {
  name: "flat",
  remedy_id: "batteries",
  always: ["blank", "icon"],
  sometimes: ["cold"],
}

pub const tripped = Fault { name: "tripped", remedy_id: "breaker", always: ["blank", "cold"] }
pub const wrong_mode = Fault { name: "wrong mode", remedy_id: "heat", always: ["cold"] }

pub fn good_guide() -> Step {
  ask("blank", ask("icon", cure("batteries"), cure("breaker")), cure("heat"))
}
