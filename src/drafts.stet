// Writing guides. Any writer may edit any draft, and nothing here changes what customers see.
import calls { Edit, Seen }
import server/backend { Tx, User }
import ../share/guide { About, Guide, max_in_a_row, max_questions }
import ../share/tree { Place, Question, Reply, Step }
import ./guides { ShownDraft }
import ./references
import ./state { permit, stamp, State }

export mutation create(edit db: State, edit tx: Tx, about: About) -> Text {
  claim if succeeds { db.only_changes_draft(old db, result) }

  permit(tx, :write_guides)
  id = tx.new_id()
  db.put_draft(id, stamp(tx, Guide { about }))
  id
}

export mutation describe(
  user: User,
  edit db: State,
  edit tx: Tx,
  id: Text,
  change: Edit<About>,
) -> About {
  claim if succeeds {
    (old db).saved_draft(id) is some(was)
      and db.saved_draft(id) == Guide { ..was, about: change.over(was.about) }
      and db.only_changes_draft(old db, id)
  }

  permit(tx, :write_guides)
  draft = db.draft(user, id).value
  about = change.over(draft.about)
  db.put_draft(id, stamp(tx, Guide { ..draft, about }))
  about
}

// Puts `step` in the place of the one that the writer saw, and of all that follows it.
export mutation replace(
  user: User,
  edit db: State,
  edit tx: Tx,
  id: Text,
  seen: Seen<Place>,
  step: Step,
) {
  spec path_seen = seen.value.path()
  claim if succeeds {
    (old db).saved_draft(id) is some(was)
      and was.root.place(path_seen) == seen.value
      and db.saved_draft(id)?.root.has_only_changed(was.root, path_seen, step) == true
      and db.saved_draft(id)?.about == was.about
      and db.only_changes_draft(old db, id)
  }

  permit(tx, :write_guides)
  draft = db.draft(user, id).value
  path = seen.value.path()
  seen.check_unchanged(draft.root.place(path) else fail step_has_gone())
  save_root(user, edit db, tx, id, draft.about, draft.root.replaced(path, step))
}

// Changes the question that follows these replies, and keeps whatever its answers lead to by now.
export mutation reword(
  user: User,
  edit db: State,
  edit tx: Tx,
  id: Text,
  replies: List<Reply>,
  change: Edit<Question>,
) -> Question {
  spec path_seen = replies.map(reply => reply.answer)
  claim if succeeds {
    (old db).saved_draft(id) is some(was)
      and (every i, reply in replies {
        match was.root.at(path_seen[..i]) {
          some(:ask(question, _, _)) => question.symptom_id == reply.subject_id
          some(:attempt(remedy_id, _)) => remedy_id == reply.subject_id
          else => false
        }
      })
      and was.root.at(path_seen) is some(:ask(saved, yes, no))
      and result == change.over(saved)
      and db.saved_draft(id)?.root.has_only_changed(was.root, path_seen, :ask(result, yes, no))
        == true
      and db.saved_draft(id)?.about == was.about
      and db.only_changes_draft(old db, id)
  }

  permit(tx, :write_guides)
  draft = db.draft(user, id).value
  path = replies.map(reply => reply.answer)
  place = draft.root.place(path) else fail step_has_gone()
  if place.replies() != replies { fail step_has_gone() }
  :ask(saved, yes, no) = place.step else fail step_has_gone()
  question = change.over(saved)
  save_root(user, edit db, tx, id, draft.about, draft.root.replaced(path, :ask(question, yes, no)))
  question
}

// Makes the draft a copy of an earlier edition. To go live again, it has to pass today's faults.
export mutation restore(
  user: User,
  edit db: State,
  edit tx: Tx,
  seen: Seen<ShownDraft>,
  number: Int,
) {
  spec shown = seen.value
  claim if succeeds {
    shown.is_current(old db)
      and db.editions.row((shown.id, number)) is some(edition)
      and db.saved_draft(shown.id) == edition.guide
      and db.only_changes_draft(old db, shown.id)
  }

  permit(tx, :write_guides)
  id = seen.value.id
  seen.check_unchanged(guides.shown_draft(user, db, id))
  edition = db.editions.get((id, number)) else fail calls.not_found("There's no such edition.")
  save_root(user, edit db, tx, id, edition.guide.about, edition.guide.root)
}

fn step_has_gone() -> calls.CallError {
  calls.invalid("Another writer has removed that step, or moved it.")
}

fn save_root(user: User, edit db: State, tx: Tx, id: Str, about: About, root: Step) {
  if not guide.fits(root) {
    fail calls.invalid(
      "A guide can have {max_questions} questions, and ask {max_in_a_row} in a row."
    )
  }

  references.check_exist(db.catalog(user), root.symptom_ids(), root.remedy_ids())
  db.put_draft(id, stamp(tx, Guide { about, root }))
}
