// Proves that customers learn nothing of the workshop, apart from the cautions. Nothing calls this
// code. Each function puts one query to two servers, whose secrets may differ in any way at all.
import server/backend { User }
import ../share/help_page { HelpPage }
import ../share/tree { Answer }
import ./account
import ./contact
import ./faults
import ./guides
import ./help
import ./remedies
import ./roles { Role }
import ./samples
import ./state { State }
import ./symptoms

type Outcome<T, E> = replied(T) | refused(E)

fn outcome<T, E>(query: fn() -> T fails E) -> Outcome<T, E> {
  :replied(query() catch refusal { return :refused(refusal) })
}

// They agree on what's been published. This says nothing of their faults, drafts and symptoms, of
// which remedies are safe to try, or of any remedy that no live guide uses.
spec fn publish_the_same(db: State, other: State) -> Bool {
  identical(db.live, other.live)
    and identical(db.editions, other.editions)
    and db.support_contact == other.support_contact
    and every id: Text {
      every path: List<Answer> {
        if db.live.row(id)?.guide.root.at(path)?.remedy_id() is some(remedy_id) {
          db.remedies.row(remedy_id)?.value.name == other.remedies.row(remedy_id)?.value.name
            and db.remedies.row(remedy_id)?.value.instructions
              == other.remedies.row(remedy_id)?.value.instructions
        }
      }
    }
}

// A step differs by its caution at most. The claim on `help.step` says when it has one.
pub fn a_step_tells_only_its_caution(
  db: State,
  other: State,
  id: Text,
  edition: Int?,
  answers: Text,
) -> ProofOnly<Bool> fails nothing {
  proved require publish_the_same(db, other)
  claim result

  here = outcome(() => help.step(db, id, edition, answers))
  there = outcome(() => help.step(other, id, edition, answers))
  if here is :replied(first) and there is :replied(second) {
    prove first.page.path() == second.page.path()
  }

  proof_only(
    match (here, there) {
      (:replied(first), :replied(second)) => {
        first.edition == second.edition
          and first.was_updated == second.was_updated
          and first.page == HelpPage { ..second.page, has_caution: first.page.has_caution }
      }
      else => identical(here, there)
    }
  )
}

pub fn other_public_queries_tell_nothing(db: State, other: State, user: User?) -> ProofOnly<Bool>
    fails nothing {
  proved require publish_the_same(db, other)
  proved require if user is some(member) { db.names.row(member.id) == other.names.row(member.id) }
  claim result

  here = outcome(() => (help.list(db), contact.get(db), account.me(user, db)))
  there = outcome(() => (help.list(other), contact.get(other), account.me(user, other)))
  proof_only(identical(here, there))
}

// Every query that reads the workshop. Add a case for each new one.
pub type Query =
  | catalog
  | fault(id: Text)
  | symptom_list
  | remedy_list
  | guide_list
  | live_editions
  | guide(id: Text)
  | history(id: Text)
  | can_load_sample

fn run(user: User, db: State, query: Query) {
  match query {
    :catalog => { _ = faults.whole_catalog(user, db) }
    :fault(id) => { _ = faults.one(user, db, id) }
    :symptom_list => { _ = symptoms.list(user, db) }
    :remedy_list => { _ = remedies.list(user, db) }
    :guide_list => { _ = guides.list(user, db) }
    :live_editions => { _ = guides.live_editions(user, db) }
    :guide(id) => { _ = guides.one(user, db, id) }
    :history(id) => { _ = guides.history(user, db, id) }
    :can_load_sample => { _ = samples.can_load(user, db) }
  }
}

// A customer is refused, and in the same words whatever is saved.
pub fn the_workshop_refuses_customers(
  user: User,
  db: State,
  other: State,
  query: Query,
) -> ProofOnly<Bool> fails nothing {
  proved require every role in [Role.writer, :engineer, :admin] { user.role != role.rank() }
  claim result

  here = outcome(() => run(user, db, query))
  there = outcome(() => run(user, other, query))
  proof_only(here is :refused(_) and identical(here, there))
}
