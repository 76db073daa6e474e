// Putting a guide in front of customers, and taking it away again.
import calls { Seen }
import server/backend { Tx, User }
import ../share/catalog { Catalog }
import ../share/tree { Step }
import ../share/walk
import ./guides { LiveEdition, ShownDraft }
import ./state { permit, State }

// The faults are read in this transaction, so one that an engineer has only just saved counts too.
export mutation publish(user: User, edit db: State, edit tx: Tx, seen: Seen<ShownDraft>) {
  // What goes live is what the writer saw, and a draft that passes is never refused.
  spec shown = seen.value
  claim succeeds
    == (state.has_permission(user, old tx, :write_guides)
      and shown.is_current(old db)
      and (old db).lets_publish(shown.guide.root))
  claim if succeeds { db.live.row(shown.id)?.guide == shown.guide }
  claim db.live.differs_only_at(old db.live, shown.id) and db.only_changes_editions(old db)

  permit(tx, :write_guides)
  id = seen.value.id
  seen.check_unchanged(guides.shown_draft(user, db, id))
  draft = seen.value.guide
  if not db.lets_publish(draft.root) { fail calls.invalid(why_not(db.catalog(user), draft.root)) }

  // Publishing what's live already makes no new edition.
  if db.live.get(id)?.guide != draft { db.add_edition(tx, id, draft) }
}

// This names the remedies of any untested endings and tries, whatever else is wrong.
fn why_not(known: Catalog, root: Step) -> Text {
  faults = known.faults.values()
  var endings = Set<Text>(), tries = Set<Text>()
  for path in walk.untested_paths(root, faults, known.remedies) {
    match root.at(path) {
      some(:end(:remedy(id))) => { endings.add("“{known.remedy_name(id)}”") }
      some(:attempt(id, _)) => { tries.add("“{known.remedy_name(id)}”") }
      else => {}
    }
  }

  var reason: Text = if not root.is_finished() {
    "This can't be published while a branch is unfinished."
  } else if faults.first_where(fault => not walk.passes(root, fault, known.remedies))
      is some(first) {
    "This can't be published, since “{first.name}” would reach the wrong remedy."
  } else if endings.is_empty() {
    "This can't be published while a try is untested."
  } else {
    "This can't be published while an ending is untested."
  }

  if not endings.is_empty() {
    reason.add(" It offers {endings.keys().join(", ")} where no recorded fault leads.")
  }

  if not tries.is_empty() {
    reason.add(" It tries {tries.keys().join(", ")} where that cures no recorded fault.")
  }

  reason
}

export mutation withdraw(edit db: State, edit tx: Tx, seen: Seen<LiveEdition>) {
  spec shown = seen.value
  claim if succeeds {
    db.live.row(shown.id) is none
      and if (old db.live).row(shown.id) is some(edition) { edition.number == shown.number }
  }

  claim db.live.differs_only_at(old db.live, shown.id) and db.only_changes_editions(old db)

  permit(tx, :write_guides)
  id = seen.value.id
  edition = db.live.get(id) else return
  seen.check_unchanged(guides.shown_live(id, edition))
  db.live.remove(id)
}
