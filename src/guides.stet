// What writers and engineers see of the guides.
import calls { Seen }
import server/backend { Tx, User }
import ../share/guide { Guide }
import ./account
import ./state { permit, State }

// A draft as a writer saw it when they made a decision about it.
pub data ShownDraft { key id: Text, guide: Guide }

pub data Workbench { draft: ShownDraft, changed_by: Text, changed_at: Moment }

export query one(user: User, db: State, id: Text) -> Workbench {
  saved = db.draft(user, id)
  Workbench {
    draft: ShownDraft { id, guide: saved.value },
    changed_by: account.name_of(db, saved.by_id),
    changed_at: saved.at,
  }
}

export mutation delete(user: User, edit db: State, edit tx: Tx, seen: Seen<ShownDraft>) {
  permit(tx, :write_guides)
  id = seen.value.id
  seen.check_unchanged(ShownDraft { id, guide: db.draft(user, id).value })
  db.remove_guide(id)
}
