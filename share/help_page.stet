// What a customer is shown at one step of a guide. It says nothing about any fault or mark.
import ./catalog { Directions, Remedy }
import ./guide { About, Guide }
import ./tree { Answer }

pub type Screen = question(wording: Text, hint: Text) | remedy(Directions) | referral | unfinished

pub data Answered { wording: Text, answer: Answer }

pub data HelpPage {
  about: About,
  answered: List<Answered>,
  screen: Screen,
  most_questions_left: Int,
  has_caution: Bool,
}

pub fn HelpPage.path(self) -> List<Answer> { @answered.map(it => it.answer) }

// The page lists just these answers, each beside the question that it was given to, and shows what
// they lead to. A remedy's steps are left to the caller.
pub spec fn HelpPage.is_at(self, guide: Guide, path: [Answer]) -> Bool {
  step = guide.root.at(path) else return false
  @about == guide.about
    and @most_questions_left == step.depth()
    and @answered.size == path.size
    and (every i, it in @answered {
      it.answer == path[i] and guide.root.question_at(path[..i])?.wording == it.wording
    })
    and match step {
      :ask(question, _, _) => @screen == :question(question.wording, question.hint)
      :end(:remedy(_)) => @screen is :remedy(_)
      :end(:referral) => @screen is :referral
      :end(:unfinished) => @screen is :unfinished
    }
}

// Returns none if the path runs past an ending, or leads to a remedy that isn't there.
pub fn at(
  guide: Guide,
  path: [Answer],
  remedies: Map<Text, Remedy>,
  has_caution: Bool,
) -> HelpPage? {
  claim if result is some(page) { page.is_at(guide, path) and page.has_caution == has_caution }
  claim match guide.root.at(path) {
    none => result is none
    some(:end(:remedy(id))) =>
      result?.screen == remedies.get(id).map(it => Screen.remedy(it.directions()))
    some(_) => result is not none
  }

  place = try guide.root.place(path)
  screen: Screen = match place.step {
    :ask(question, _, _) => :question(question.wording, question.hint)
    :end(:remedy(id)) => :remedy((try remedies.get(id)).directions())
    :end(:referral) => :referral
    :end(:unfinished) => :unfinished
  }

  HelpPage {
    about: guide.about,
    answered: place.trail.map(turn => Answered {
      wording: turn.question.wording,
      answer: turn.answer,
    }),
    screen,
    most_questions_left: place.step.depth(),
    has_caution,
  }
}
