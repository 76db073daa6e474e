// Short ways to write guides and faults, and small random ones, for the tests in this folder.
import ./catalog { Remedies, Remedy }
import ./fault { Fault, Frequency }
import ./tree { Question, Step }

pub fn ask(symptom_id: Str, yes: Step, no: Step) -> Step {
  :ask(Question { symptom_id, wording: "{symptom_id}?" }, yes, no)
}

pub fn cure(id: Str) -> Step { :end(:remedy(id)) }
pub fn attempt(remedy_id: Str, next: Step) -> Step { :attempt(remedy_id, next) }
pub const support = Step.end(:referral)
pub const unfinished = Step.end(:unfinished)

pub const flat = Fault {
  name: "flat",
  remedy_id: "batteries",
  always: ["blank", "icon"],
  sometimes: ["cold"],
}

pub const tripped = Fault { name: "tripped", remedy_id: "breaker", always: ["blank", "cold"] }
pub const wrong_mode = Fault { name: "wrong mode", remedy_id: "heat", always: ["cold"] }

pub fn by_name(faults: [Fault]) -> Map<Text, Fault> { Map.of(faults, it => (Text(it.name), it)) }

pub fn good_guide() -> Step {
  ask("blank", ask("icon", cure("batteries"), cure("breaker")), cure("heat"))
}

// With so few symptoms and remedies, random guides and faults have much to do with each other.
pub type Sign = blank | icon | cold
pub type Cure = batteries | breaker | heat

pub type SmallGuide =
  | asks(Sign, SmallGuide, SmallGuide)
  | cures(Cure)
  | refers
  | stops
  | tries(Cure, SmallGuide)

pub data SmallFault {
  cure: Cure?,
  blank: Frequency,
  icon: Frequency,
  cold: Frequency,
  is_dangerous: Bool,
}

pub fn SmallGuide.step(self) -> Step {
  match self {
    :asks(sign, yes, no) => ask(sign.name, yes.step(), no.step())
    :cures(remedy) => cure(remedy.name)
    :tries(remedy, next) => attempt(remedy.name, next.step())
    :refers => support
    :stops => unfinished
  }
}

pub fn SmallFault.fault(self) -> Fault {
  Fault { name: "random", remedy_id: @cure.map(it => Text(it.name)), is_dangerous: @is_dangerous }
    .with_frequency("blank", @blank)
    .with_frequency("icon", @icon)
    .with_frequency("cold", @cold)
}

pub fn numbered(faults: [SmallFault]) -> Map<Text, Fault> {
  var by_id = Map<Text, Fault>()
  for i, small in faults { by_id["{i}"] = small.fault() }
  by_id
}

// Every remedy, of which just these are safe to try.
pub fn marking(safe: [Cure]) -> Remedies {
  Map.of(Cure.all, it => {
    (Text(it.name), Remedy { name: it.name, instructions: "Do it.", is_safe_to_try: safe.has(it) })
  })
}

pub const unmarked = marking([])
pub const all_safe = marking(Cure.all)
