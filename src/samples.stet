// Lets an admin fill an empty workshop with a sample.
import calls
import server/backend { Tx, User }
import ../share/support_contact
import ./sample_data
import ./state { permit, stamp, State }

export query can_load(user: User, db: State) -> Bool {
  is_empty(user, db) and state.permissions(user).has(:administer)
}

// The sample's guides go live only if they pass, like any other.
export mutation load(user: User, edit db: State, edit tx: Tx) {
  permit(tx, :administer)
  if not is_empty(user, db) {
    fail calls.invalid("The sample can only be loaded before anything else has been recorded.")
  }

  for (id, symptom) in sample_data.symptoms() { db.symptoms.put(id, stamp(tx, symptom)) }
  for (id, remedy) in sample_data.remedies() { db.remedies.put(id, stamp(tx, remedy)) }
  for fault in sample_data.faults() { db.put_fault(tx.new_id(), stamp(tx, fault)) }
  if db.support_contact.is_empty() { db.support_contact = support_contact.sample }
  db.add_guides(edit tx, sample_data.guides())
}

// There can be no fault without a symptom.
fn is_empty(user: User, db: State) -> Bool {
  known = db.catalog(user)
  known.symptoms.is_empty() and known.remedies.is_empty() and db.all_drafts(user).is_empty()
}
