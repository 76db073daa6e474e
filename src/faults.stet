// The table of known faults. Engineers keep it, and no guide can hold them up.
import calls { Edit, Seen }
import server/backend { Tx, User }
import ../share/catalog { Catalog }
import ../share/fault { Fault }
import ./account
import ./naming
import ./references
import ./state { permit, stamp, State }

// A fault as someone saw it when they chose to delete it.
pub data ShownFault { key id: Text, fault: Fault }

pub data FaultPage { shown: ShownFault, changed_by: Text, changed_at: Moment }

export query whole_catalog(user: User, db: State) -> Catalog { db.catalog(user) }

export query one(user: User, db: State, id: Text) -> FaultPage {
  saved = db.fault(user, id)
  FaultPage {
    shown: ShownFault { id, fault: saved.value },
    changed_by: account.name_of(db, saved.by_id),
    changed_at: saved.at,
  }
}

export mutation add(user: User, edit db: State, edit tx: Tx, fault: Fault) -> Text {
  claim if succeeds { db.saved_fault(result)?.means_the_same(fault) == true }
  claim if succeeds { db.only_changes_fault(old db, result) }

  permit(tx, :keep_faults)
  id = tx.new_id()
  db.put_fault(id, stamp(tx, checked(db.catalog(user), id, fault)))
  id
}

export mutation update(
  user: User,
  edit db: State,
  edit tx: Tx,
  id: Text,
  change: Edit<Fault>,
) -> Fault {
  claim if succeeds {
    (old db).saved_fault(id) is some(was)
      and db.saved_fault(id) == result
      and result.means_the_same(change.over(was))
      and db.only_changes_fault(old db, id)
  }

  permit(tx, :keep_faults)
  fault = checked(db.catalog(user), id, change.over(db.fault(user, id).value))
  db.put_fault(id, stamp(tx, fault))
  fault
}

export mutation delete(user: User, edit db: State, edit tx: Tx, seen: Seen<ShownFault>) {
  claim if succeeds { (old db).saved_fault(seen.value.id) == seen.value.fault }
  claim if succeeds {
    db.saved_fault(seen.value.id) is none and db.only_changes_fault(old db, seen.value.id)
  }

  permit(tx, :keep_faults)
  id = seen.value.id
  seen.check_unchanged(ShownFault { id, fault: db.fault(user, id).value })
  db.remove_fault(id)
}

// Returns the fault with each of its symptoms listed just once.
fn checked(known: Catalog, id: Str, fault: Fault) -> Fault {
  claim if succeeds { result.means_the_same(fault) }

  naming.check_is_free(fault.name, id, known.faults, other => other.name)
  if fault.symptom_ids().is_empty() {
    fail calls.invalid("Choose at least one symptom that this fault shows.")
  }

  references.check_exist(known, fault.symptom_ids(), fault.remedy_ids())
  symptom_ids = known.symptoms.keys()
  Fault {
    ..fault,
    always: symptom_ids.filter(it => fault.frequency(it) is :always),
    sometimes: symptom_ids.filter(it => fault.frequency(it) is :sometimes),
  }
}
