// How customers reach support, which every ending shows. An admin sets it.
import calls { Edit }
import server/backend { Tx }
import ../share/catalog { Note }
import ./state { permit, State }

export query get(db: State) -> Note by anyone { db.support_contact }

export mutation update(edit db: State, edit tx: Tx, change: Edit<Note>) -> Note {
  claim if succeeds { db.support_contact == change.over(old db.support_contact) }

  permit(tx, :administer)
  db.support_contact = change.over(db.support_contact)
  db.support_contact
}
