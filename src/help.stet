// The help site. Anyone can follow a live guide, with no account.
import ../share/guide { About }
import ../share/help_page { HelpPage }
import ../share/tree { Answer, Step, Turn }
import ./state { State }

pub data Listing { key id: Text, about: About, most_questions: Int }

export query list(db: State) -> List<Listing> by anyone {
  listings = db.live.all().to_list().map(((id, edition)) => Listing {
    id,
    about: edition.guide.about,
    most_questions: edition.guide.root.depth(),
  })

  listings.sorted_by(listing => listing.about.title.lower_ascii())
}

// `was_updated` says that the customer's answers were to an earlier edition.
pub data Visit { edition: Int, was_updated: Bool, page: HelpPage }

// `answers` is a path such as "yny", in the edition that the customer was following.
export query step(db: State, id: Text, edition: Int?, answers: Text) -> Visit by anyone {
  current = db.live_edition(id)
  followed = edition else 0
  trail = trail_in(db, id, followed, answers)
  Visit {
    edition: current.number,
    was_updated: followed != current.number and not trail.is_empty(),
    page: db.help_page(current.guide, still_apply(trail, current.guide.root)),
  }
}

// An address that makes no sense leads to the first question.
fn trail_in(db: State, id: Str, number: Int, answers: Str) -> List<Turn> {
  edition = db.editions.get((id, number)) else return []
  path = tree.read_letters(answers) else return []
  edition.guide.root.place(path)?.trail else []
}

// An answer only carries over to the very question that it was given to.
fn still_apply(trail: [Turn], step: Step) -> List<Answer> {
  [turn, ..] = trail else return []
  :ask(question, yes, no) = step else return []
  if question != turn.question { return [] }
  [turn.answer]
    + if turn.answer is :yes { still_apply(trail[1..], yes) } else { still_apply(trail[1..], no) }
}
