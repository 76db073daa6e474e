// Finds the faults that no question can be relied on to tell apart.
import ./fault { Fault }

pub data LookAlikes { first_id: Text, second_id: Text, have_same_cure: Bool }

// There has to be a symptom that one always shows, and the other never does.
pub fn can_tell_apart(first: Fault, second: Fault) -> Bool {
  first.always.any(id => second.frequency(id) is :never_shown)
    or second.always.any(id => first.frequency(id) is :never_shown)
}

// Gives each pair once.
pub fn pairs(faults: Map<Text, Fault>) -> List<LookAlikes> {
  (ids, all) = (faults.keys(), faults.values())
  var found = List<LookAlikes>()
  for i, first in all {
    for j in i + 1..all.size {
      if can_tell_apart(first, all[j]) { continue }
      have_same_cure = first.remedy_id == all[j].remedy_id
      found.push(LookAlikes { first_id: ids[i], second_id: ids[j], have_same_cure })
    }
  }

  found
}
