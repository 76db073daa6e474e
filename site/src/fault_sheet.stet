// A fault as its form holds it. Stet merges two people's changes row by row, so there's a row for
// every symptom, even one that the fault never shows.
import calls
import ../../share/catalog { Catalog, Name, Note }
import ../../share/fault { Fault, Frequency }

pub data SymptomRow { key id: Text, frequency: Frequency }

// A new fault has no name at first.
pub data Sheet {
  name: Name?,
  note: Note,
  remedy_id: Text?,
  is_dangerous: Bool,
  symptoms: List<SymptomRow>,
}

pub fn Sheet.of(known: Catalog, fault: Fault?) -> Sheet {
  Sheet {
    name: fault?.name,
    note: fault?.note else "",
    remedy_id: fault?.remedy_id,
    is_dangerous: fault?.is_dangerous == true,
    symptoms: known.symptom_ids()
      .map(id => SymptomRow { id, frequency: fault?.frequency(id) else :never_shown }),
  }
}

pub fn Sheet.fault(self) -> Fault {
  name = @name else fail calls.invalid("Enter a name.", field: "name")
  fault = Fault { name, note: @note, remedy_id: @remedy_id, is_dangerous: @is_dangerous }
  with_symptoms(fault, @symptoms)
}

pub fn with_symptoms(take fault: Fault, rows: [SymptomRow]) -> Fault {
  var filled = fault
  for row in rows { filled = filled.with_frequency(row.id, row.frequency) }
  filled
}
