// What writers and engineers see of the guides.
import calls { Seen }
import server/backend { Tx, User }
import ../share/catalog { Remedies }
import ../share/fault { Fault }
import ../share/guide { About, Guide }
import ../share/review { Tally }
import ../share/tree { Step }
import ../share/walk
import ./account
import ./state { Edition, permit, Stamped, State }

// A draft as a writer saw it when they made a decision about it. The last two fields tell if the
// guide has been published or withdrawn since.
pub data ShownDraft { key id: Text, guide: Guide, last_edition: Int, is_live: Bool }

pub spec fn ShownDraft.is_current(self, db: State) -> Bool {
  db.saved_draft(@id) == @guide
    and @last_edition == db.last_number(@id)
    and @is_live == (db.live.row(@id) is not none)
}

pub fn shown_draft(user: User, db: State, id: Str) -> ShownDraft {
  guide = db.draft(user, id).value
  ShownDraft { id, guide, last_edition: db.last_number(id), is_live: db.live.has(id) }
}

pub data LiveEdition { key id: Text, number: Int, guide: Guide }

pub data Workbench { draft: ShownDraft, live: LiveEdition?, changed_by: Text, changed_at: Moment }

pub data Summary {
  key id: Text,
  about: About,
  question_count: Int,
  misled_count: Int,
  untested: Tally,
  can_publish: Bool,
  live_number: Int?,
  caution_count: Int,
  live_untested: Tally,
  has_unpublished_changes: Bool,
  changed_by: Text,
  changed_at: Moment,
}

export query list(user: User, db: State) -> List<Summary> {
  known = db.catalog(user)
  faults = known.faults.values()
  summaries =
    db.all_drafts(user).map((id, saved) => summarize(db, id, saved, faults, known.remedies))
  summaries.sorted_by(summary => summary.about.title.lower_ascii())
}

fn summarize(
  db: State,
  id: Str,
  saved: Stamped<Guide>,
  faults: [Fault],
  remedies: Remedies,
) -> Summary {
  (draft, edition) = (saved.value, db.live.get(id))
  Summary {
    id,
    about: draft.about,
    question_count: draft.root.question_count(),
    misled_count: faults.count(fault => review.verdict(draft.root, fault, remedies) is :misled),
    untested: untested(draft.root, faults, remedies),
    can_publish: walk.can_publish(draft.root, faults, remedies),
    live_number: edition?.number,
    caution_count: edition.map(it => review.cautioned_paths(it.guide.root, faults, remedies).size)
      else 0,
    live_untested: edition.map(it => untested(it.guide.root, faults, remedies)) else Tally {},
    has_unpublished_changes: edition is some(it) and it.guide != draft,
    changed_by: account.name_of(db, saved.by_id),
    changed_at: saved.at,
  }
}

fn untested(root: Step, faults: [Fault], remedies: Remedies) -> Tally {
  review.tally(root, walk.untested_paths(root, faults, remedies))
}

pub fn shown_live(id: Str, edition: Edition) -> LiveEdition {
  LiveEdition { id, number: edition.number, guide: edition.guide }
}

export query live_editions(user: User, db: State) -> List<LiveEdition> {
  db.all_live(user).map((id, edition) => shown_live(id, edition))
}

export query one(user: User, db: State, id: Text) -> Workbench {
  saved = db.draft(user, id)
  Workbench {
    draft: shown_draft(user, db, id),
    live: db.live.get(id).map(edition => shown_live(id, edition)),
    changed_by: account.name_of(db, saved.by_id),
    changed_at: saved.at,
  }
}

pub data PastEdition { key number: Int, guide: Guide, published_by: Text, published_at: Moment }

export query history(user: User, db: State, id: Text) -> List<PastEdition> {
  db.editions_of(user, id).map(edition => PastEdition {
    number: edition.number,
    guide: edition.guide,
    published_by: account.name_of(db, edition.by_id),
    published_at: edition.at,
  })
}

export mutation delete(user: User, edit db: State, edit tx: Tx, seen: Seen<ShownDraft>) {
  claim if succeeds {
    seen.value.is_current(old db) and db.only_loses_guide(old db, seen.value.id)
  }

  permit(tx, :write_guides)
  id = seen.value.id
  seen.check_unchanged(shown_draft(user, db, id))
  if db.live.has(id) {
    fail calls.invalid("This guide is live. Withdraw it before you delete it.")
  }

  db.remove_guide(id)
}
