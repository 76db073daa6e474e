// What writers and engineers see of the guides.
import calls { Seen }
import server/backend { Tx, User }
import ../share/guide { About, Guide }
import ../share/review
import ../share/walk
import ./account
import ./state { permit, State }

// A draft as a writer saw it when they made a decision about it.
pub data ShownDraft { key id: Text, guide: Guide }

pub data LiveEdition { key id: Text, number: Int, guide: Guide }

pub data Workbench { draft: ShownDraft, live: LiveEdition?, changed_by: Text, changed_at: Moment }

pub data Summary {
  key id: Text,
  about: About,
  question_count: Int,
  misled_count: Int,
  can_publish: Bool,
  live_number: Int?,
  has_unpublished_changes: Bool,
  changed_by: Text,
  changed_at: Moment,
}

export query list(user: User, db: State) -> List<Summary> {
  faults = db.catalog(user).faults.values()
  summaries = db.all_drafts(user).map((id, saved) => Summary {
    id,
    about: saved.value.about,
    question_count: saved.value.root.questions().size,
    misled_count: faults.count(fault => review.verdict(saved.value.root, fault) is :misled),
    can_publish: walk.can_publish(saved.value.root, faults),
    live_number: db.live.get(id)?.number,
    has_unpublished_changes: db.live.get(id) is some(edition) and edition.guide != saved.value,
    changed_by: account.name_of(db, saved.by_id),
    changed_at: saved.at,
  })

  summaries.sorted_by(summary => summary.about.title.lower_ascii())
}

export query one(user: User, db: State, id: Text) -> Workbench {
  saved = db.draft(user, id)
  Workbench {
    draft: ShownDraft { id, guide: saved.value },
    live: db.live.get(id).map(it => LiveEdition { id, number: it.number, guide: it.guide }),
    changed_by: account.name_of(db, saved.by_id),
    changed_at: saved.at,
  }
}

export mutation delete(user: User, edit db: State, edit tx: Tx, seen: Seen<ShownDraft>) {
  permit(tx, :write_guides)
  id = seen.value.id
  seen.check_unchanged(ShownDraft { id, guide: db.draft(user, id).value })
  if db.live.has(id) {
    fail calls.invalid("This guide is live. Withdraw it before you delete it.")
  }

  db.remove_guide(id)
}
