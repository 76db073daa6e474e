// A known fault, and how a customer who has it would answer a question.
import ./catalog { Name, Note }

// `always` and `sometimes` have symptoms' ids, and the fault never shows any other. One that has no
// remedy can only be put right by support. If it's dangerous, nothing else may be tried for it.
pub data Fault {
  name: Name,
  note: Note = "",
  remedy_id: Text? = none,
  always: List<Text> = [],
  sometimes: List<Text> = [],
  is_dangerous: Bool = false,
}

pub table Frequency | label: Str {
  never_shown       | "Never"
  sometimes         | "Sometimes"
  always            | "Always"
}

pub fn Fault.frequency(self, symptom_id: Str) -> Frequency {
  if @always.has(symptom_id) { return :always }
  if @sometimes.has(symptom_id) { :sometimes } else { :never_shown }
}

// They differ at most in the order of their symptoms, or in listing one twice.
pub spec fn Fault.means_the_same(self, other: Fault) -> Bool {
  @name == other.name
    and @note == other.note
    and @remedy_id == other.remedy_id
    and @is_dangerous == other.is_dangerous
    and every id: Text { @frequency(id) == other.frequency(id) }
}

pub fn Fault.with_frequency(self, symptom_id: Str, frequency: Frequency) -> Fault {
  var changed = copy self
  changed.always.retain(id => id != symptom_id)
  changed.sometimes.retain(id => id != symptom_id)
  if frequency is :always { changed.always.push(symptom_id) }
  if frequency is :sometimes { changed.sometimes.push(symptom_id) }
  changed
}

pub fn Fault.symptom_ids(self) -> List<Text> { @always + @sometimes }

pub fn Fault.remedy_ids(self) -> List<Text> {
  if @remedy_id is some(id) { [id] } else { [] }
}
