// What a customer is shown at one step of a guide. It says nothing about any fault.
import ./catalog { Remedy }
import ./guide { About, Guide }
import ./tree { Answer }

pub type Screen = question(wording: Text, hint: Text) | remedy(Remedy) | referral | unfinished

pub data Answered { wording: Text, answer: Answer }

pub data HelpPage {
  about: About,
  answered: List<Answered>,
  screen: Screen,
  most_questions_left: Int,
  has_caution: Bool,
}

pub fn HelpPage.path(self) -> List<Answer> { @answered.map(it => it.answer) }

// Returns none if the path runs past an ending.
pub fn at(
  guide: Guide,
  path: [Answer],
  remedies: Map<Text, Remedy>,
  has_caution: Bool,
) -> HelpPage? {
  place = try guide.root.place(path)
  screen: Screen = match place.step {
    :ask(question, _, _) => :question(question.wording, question.hint)
    :end(:remedy(id)) => :remedy(try remedies.get(id))
    :end(:referral) => :referral
    :end(:unfinished) => :unfinished
  }

  HelpPage {
    about: guide.about,
    answered: place.trail.map(turn => Answered {
      wording: turn.question.wording,
      answer: turn.answer,
    }),
    screen,
    most_questions_left: place.step.depth(),
    has_caution,
  }
}
