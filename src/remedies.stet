// The cures that a guide can try or end at. Engineers keep them, and several faults may share one.
import calls { Edit, Seen }
import server/backend { Tx, User }
import ../share/catalog { Remedy }
import ./naming
import ./references
import ./state { permit, stamp, State }

// A remedy as someone saw it when they chose to delete it.
pub data ShownRemedy { key id: Text, remedy: Remedy }

export query list(user: User, db: State) -> List<ShownRemedy> {
  db.catalog(user).remedies.map((id, remedy) => ShownRemedy { id, remedy })
}

export mutation add(user: User, edit db: State, edit tx: Tx, remedy: Remedy) -> Text {
  claim if succeeds { db.only_changes_remedy(old db, result) }

  permit(tx, :keep_faults)
  id = tx.new_id()
  check_name(db, user, id, remedy)
  db.remedies.insert(id, stamp(tx, remedy))
  id
}

// Guides refer to a remedy by its id, so customers get the corrected steps at once.
export mutation update(
  user: User,
  edit db: State,
  edit tx: Tx,
  id: Text,
  change: Edit<Remedy>,
) -> Remedy {
  claim if succeeds {
    (old db.remedies).row(id) is some(was) and db.remedies.row(id)?.value == change.over(was.value)
  }

  claim if succeeds { db.only_changes_remedy(old db, id) }

  permit(tx, :keep_faults)
  remedy = change.over(db.remedy(user, id))
  check_name(db, user, id, remedy)
  db.remedies.put(id, stamp(tx, remedy))
  remedy
}

export mutation delete(user: User, edit db: State, edit tx: Tx, seen: Seen<ShownRemedy>) {
  claim if succeeds {
    (old db.remedies).row(seen.value.id)?.value == seen.value.remedy
      and db.remedies.row(seen.value.id) is none
      and db.only_changes_remedy(old db, seen.value.id)
  }

  claim if succeeds { not (old db).is_using(seen.value.id) }

  permit(tx, :keep_faults)
  id = seen.value.id
  seen.check_unchanged(ShownRemedy { id, remedy: db.remedy(user, id) })
  references.check_is_unused(db.users_of(user, id))
  db.remedies.remove(id)
}

fn check_name(db: State, user: User, id: Str, remedy: Remedy) {
  naming.check_is_free(remedy.name, id, db.catalog(user).remedies, other => other.name)
}
