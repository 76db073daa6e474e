// Keeps anything from referring to a symptom or a remedy that isn't there, and says why.
import calls
import ../share/catalog { Catalog }

pub fn check_exist(known: Catalog, symptom_ids: [Text], remedy_ids: [Text]) {
  if not symptom_ids.all(id => known.symptoms.has(id)) {
    fail calls.invalid("An engineer has deleted a symptom that this uses.")
  }

  if not remedy_ids.all(id => known.remedies.has(id)) {
    fail calls.invalid("An engineer has deleted a remedy that this uses.")
  }
}

// `users` has the names of whatever refers to the row that's being deleted.
pub fn check_is_unused(users: [Text]) {
  first = users.first() else return
  others = if users.size > 1 { " and {users.size - 1} more" } else { "" }
  fail calls.invalid("That can't be deleted, since it's used by “{first}”{others}.")
}
