// What the engineers record, which guides are built from and tested against.
import ./fault { Fault }

// A form shows the message that follows each `where`.
pub type Name = Text
  where not it.is_blank() and it.char_count() <= 80, "Enter a name of up to 80 characters."

pub type Wording = Text
  where not it.is_blank() and it.char_count() <= 160, "Enter a question of up to 160 characters."

pub type Note = Text where it.char_count() <= 400, "Keep this to 400 characters."

pub type Instructions = Text
  where not it.is_blank() and it.char_count() <= 2_000, "Enter steps of up to 2,000 characters."

// Something that a customer can check, and say yes or no to. A writer's question about it starts
// from `wording` and `hint`.
pub data Symptom { name: Name, wording: Wording, hint: Note = "" }

// `instructions` has a step on each line. A remedy is safe to try if it's harmless when it isn't
// the cure.
pub data Remedy { name: Name, instructions: Instructions, is_safe_to_try: Bool = false }

pub type Remedies = Map<Text, Remedy>  // by id

// All that a customer may be shown of a remedy, so it has no mark.
pub data Directions { name: Name, instructions: Instructions }

pub fn Remedy.directions(self) -> Directions {
  // A page and its claim both call this, so only this claim would notice a mistake in it.
  claim result.name == @name and result.instructions == @instructions

  Directions { name: @name, instructions: @instructions }
}

pub fn Directions.steps(self) -> List<Text> {
  @instructions.lines().filter(line => not line.is_blank()).map(line => Text(line.trim()))
}

// Each map is by id.
pub data Catalog {
  symptoms: Map<Text, Symptom> = Map(),
  remedies: Remedies = Map(),
  faults: Map<Text, Fault> = Map(),
}

// A screen can hold an id for a moment after its row has gone, so these don't panic.
pub fn Catalog.symptom_name(self, id: Str) -> Text {
  @symptoms.get(id)?.name else "A deleted symptom"
}

pub fn Catalog.remedy_name(self, id: Str) -> Text {
  @remedies.get(id)?.name else "A deleted remedy"
}

pub fn Catalog.fault_name(self, id: Str) -> Text { @faults.get(id)?.name else "A deleted fault" }

pub fn Catalog.cure_for(self, fault: Fault) -> Text {
  if fault.remedy_id is some(id) { @remedy_name(id) } else { "Refer to support" }
}

// These are in the order of their names, for people to choose from.
pub fn Catalog.symptom_ids(self) -> List<Text> {
  @symptoms.keys().sorted_by(id => @symptom_name(id).lower_ascii())
}

pub fn Catalog.remedy_ids(self) -> List<Text> {
  @remedies.keys().sorted_by(id => @remedy_name(id).lower_ascii())
}

pub fn Catalog.fault_ids(self) -> List<Text> {
  @faults.keys().sorted_by(id => @fault_name(id).lower_ascii())
}
