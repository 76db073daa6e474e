// Finds the faults that no question can be relied on to tell apart.
import ./catalog { Remedies }
import ./fault { Fault }
import ./walk

pub data LookAlikes { first_id: Text, second_id: Text }

// There has to be a symptom that one always shows, and the other never does.
pub fn can_tell_apart(first: Fault, second: Fault) -> Bool {
  first.always.any(id => second.frequency(id) is :never_shown)
    or second.always.any(id => first.frequency(id) is :never_shown)
}

// The remedies that cure just one of the two, and that it isn't wrong to try for the other.
pub fn helpful_tries(first: Fault, second: Fault, remedies: Remedies) -> List<Text> {
  if first.remedy_id == second.remedy_id { return [] }
  first.remedy_ids().filter(id => walk.may_try(id, second, remedies))
    + second.remedy_ids().filter(id => walk.may_try(id, first, remedies))
}

// Gives each pair once.
pub fn pairs(faults: Map<Text, Fault>) -> List<LookAlikes> {
  (ids, all) = (faults.keys(), faults.values())
  var found = List<LookAlikes>()
  for i, first in all {
    for j in i + 1..all.size {
      if can_tell_apart(first, all[j]) { continue }
      found.push(LookAlikes { first_id: ids[i], second_id: ids[j] })
    }
  }

  found
}
