// The help site. Anyone can follow a live guide, with no account.
import ../share/guide { About }
import ../share/help_page { HelpPage }
import ../share/tree { Answer, Step, Turn }
import ./state { State }

pub data Listing { key id: Text, about: About, most_questions: Int }

export query list(db: State) -> List<Listing> by anyone {
  claim succeeds and result.size == db.live.entries().size
  claim succeeds
    and every listing in result { db.live.row(listing.id)?.guide.about == listing.about }

  listings = db.live.all().to_list().map(((id, edition)) => Listing {
    id,
    about: edition.guide.about,
    most_questions: edition.guide.root.depth(),
  })

  listings.sorted_by(listing => listing.about.title.lower_ascii())
}

// `was_updated` says that the customer's answers were to an earlier edition.
pub data Visit { edition: Int, was_updated: Bool, page: HelpPage }

// `answers` is a path such as "yns", in the edition that the customer was following.
export query step(db: State, id: Text, edition: Int?, answers: Text) -> Visit by anyone {
  claim succeeds == (db.live.row(id) is not none)
  claim if succeeds and db.live.row(id) is some(live) {
    path = result.page.path()
    result.edition == live.number
      and db.is_true_page(result.page, live.guide, path)
      and match given_in(db, id, edition, answers) {
        some((followed, given)) => carries_over(followed, given, live.guide.root, path)
          and result.was_updated == (edition != live.number and given.size > 0)
        none => path.size == 0 and not result.was_updated
      }
  }

  // Unless a new edition has gone live, the customer keeps every answer.
  claim if succeeds and db.has_newest_live(id) and edition == result.edition {
    if given_in(db, id, edition, answers) is some((_, given)) { result.page.path() == given }
  }

  current = db.live_edition(id)
  trail = trail_in(db, id, edition, answers)
  Visit {
    edition: current.number,
    was_updated: edition != current.number and not trail.is_empty(),
    page: db.help_page(current.guide, still_apply(trail, current.guide.root)),
  }
}

// The questions of the edition that the customer was following, and their answers to them.
spec fn given_in(db: State, id: Str, number: Int?, answers: Str) -> (Step, [Answer])? {
  root = (try db.editions.row((id, try number))).guide.root
  given = try tree.read_letters(answers)
  if root.accepts(given) { (root, given) } else { none }
}

// `kept` is all of the answers, up to the first question or try that differs in the live guide.
spec fn carries_over(followed: Step, given: [Answer], live: Step, kept: [Answer]) -> Bool {
  kept.size <= given.size
    and (every i, answer in kept {
      answer == given[i] and live.prompt_at(kept[..i]) == followed.prompt_at(given[..i])
    })
    and (kept.size == given.size or live.prompt_at(kept) != followed.prompt_at(given[..kept.size]))
}

// An address that makes no sense leads to the first question.
fn trail_in(db: State, id: Str, number: Int?, answers: Str) -> List<Turn> {
  edition = db.editions.get((id, number else return [])) else return []
  path = tree.read_letters(answers) else return []
  edition.guide.root.trail(path) else []
}

// An answer only carries over to the very question that it was given to, or a try of its remedy.
fn still_apply(trail: [Turn], step: Step) -> List<Answer> {
  proved require every turn in trail { turn.is_possible() }
  claim result.size <= trail.size and step.accepts(result)
  claim every i, answer in result {
    answer == trail[i].answer and step.prompt_at(result[..i]) == trail[i].prompt
  }

  claim result.size == trail.size or step.prompt_at(result) != trail[result.size].prompt

  [turn, ..] = trail else return []
  if step.prompt() != turn.prompt { return [] }
  [turn.answer] + match (step, turn.answer) {
    (:ask(_, next, _), :yes) | (:ask(_, _, next), :no) | (:attempt(_, next), :no | :skip) =>
      still_apply(trail[1..], next)
    else => []
  }
}
