// The things that a customer can check. Engineers keep them.
import calls { Edit, Seen }
import server/backend { Tx, User }
import ../share/catalog { Symptom }
import ./naming
import ./references
import ./state { permit, stamp, State }

// A symptom as someone saw it when they chose to delete it.
pub data ShownSymptom { key id: Text, symptom: Symptom }

export query list(user: User, db: State) -> List<ShownSymptom> {
  db.catalog(user).symptoms.map((id, symptom) => ShownSymptom { id, symptom })
}

export mutation add(user: User, edit db: State, edit tx: Tx, symptom: Symptom) -> Text {
  claim if succeeds { db.only_changes_symptom(old db, result) }

  permit(tx, :keep_faults)
  id = tx.new_id()
  check_name(db, user, id, symptom)
  db.symptoms.insert(id, stamp(tx, symptom))
  id
}

export mutation update(
  user: User,
  edit db: State,
  edit tx: Tx,
  id: Text,
  change: Edit<Symptom>,
) -> Symptom {
  claim if succeeds {
    (old db.symptoms).row(id) is some(was) and db.symptoms.row(id)?.value == change.over(was.value)
  }

  claim if succeeds { db.only_changes_symptom(old db, id) }

  permit(tx, :keep_faults)
  symptom = change.over(db.symptom(user, id))
  check_name(db, user, id, symptom)
  db.symptoms.put(id, stamp(tx, symptom))
  symptom
}

export mutation delete(user: User, edit db: State, edit tx: Tx, seen: Seen<ShownSymptom>) {
  claim if succeeds {
    (old db.symptoms).row(seen.value.id)?.value == seen.value.symptom
      and db.symptoms.row(seen.value.id) is none
      and db.only_changes_symptom(old db, seen.value.id)
  }

  claim if succeeds { not (old db).is_using(seen.value.id) }

  permit(tx, :keep_faults)
  id = seen.value.id
  seen.check_unchanged(ShownSymptom { id, symptom: db.symptom(user, id) })
  references.check_is_unused(db.users_of(user, id))
  db.symptoms.remove(id)
}

fn check_name(db: State, user: User, id: Str, symptom: Symptom) {
  naming.check_is_free(symptom.name, id, db.catalog(user).symptoms, other => other.name)
}
