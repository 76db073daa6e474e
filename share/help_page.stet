// What a customer is shown at one step of a guide. It says nothing about any fault or mark.
import ./catalog { Directions, Remedies }
import ./guide { About, Guide }
import ./tree { Answer }

pub type Screen =
  | question(wording: Text, hint: Text)
  | attempt(Directions)
  | fixed  // A try has worked.
  | remedy(Directions)
  | referral
  | unfinished

pub type Asked = question(wording: Text) | attempt(remedy_name: Text)

pub data Answered { asked: Asked, answer: Answer }

pub data HelpPage {
  about: About,
  answered: List<Answered>,
  screen: Screen,
  most_questions_left: Int,
  has_caution: Bool,
}

pub fn HelpPage.path(self) -> List<Answer> { @answered.map(it => it.answer) }

// The page lists just these answers, each beside the question or the try that it was given to, and
// shows what they lead to.
pub spec fn HelpPage.is_at(self, guide: Guide, path: [Answer], remedies: Remedies) -> Bool {
  @about == guide.about
    and @most_questions_left == (guide.root.at(path)?.depth() else 0)
    and @answered.size == path.size
    and (every i, it in @answered {
      it.answer == path[i] and match guide.root.prompt_at(path[..i]) {
        some(:question(question)) => it.asked == :question(question.wording)
        some(:attempt(id)) => remedies.get(id) is some(tried) and it.asked == :attempt(tried.name)
        none => false
      }
    })
    and match guide.root.at(path) {
      some(:ask(question, _, _)) => @screen == :question(question.wording, question.hint)
      some(:attempt(id, _)) => remedies.get(id) is some(it) and @screen == :attempt(it.directions())
      some(:end(:remedy(id))) =>
        remedies.get(id) is some(it) and @screen == :remedy(it.directions())
      some(:end(:referral)) => @screen is :referral
      some(:end(:unfinished)) => @screen is :unfinished
      none => guide.root.is_fixed_by(path) and @screen is :fixed
    }
}

// Returns none if the path runs past the guide's end, skips a question, or meets a remedy that
// isn't there.
pub fn at(guide: Guide, path: [Answer], remedies: Remedies, has_caution: Bool) -> HelpPage? {
  claim if result is some(page) {
    page.is_at(guide, path, remedies) and page.has_caution == has_caution
  }

  spec has_remedies = every i in 0..=path.size {
    if guide.root.at(path[..i])?.remedy_id() is some(id) { remedies.has(id) }
  }

  claim (result is not none) == (guide.root.accepts(path) and has_remedies)

  var answered = List<Answered>()
  for turn in try guide.root.trail(path) {
    asked: Asked = match turn.prompt {
      :question(question) => :question(question.wording)
      :attempt(id) => :attempt((try remedies.get(id)).name)
    }

    answered.push(Answered { asked, answer: turn.answer })
  }

  step = guide.root.at(path)
  screen: Screen = match step {
    some(:ask(question, _, _)) => :question(question.wording, question.hint)
    some(:attempt(id, _)) => :attempt((try remedies.get(id)).directions())
    some(:end(:remedy(id))) => :remedy((try remedies.get(id)).directions())
    some(:end(:referral)) => :referral
    some(:end(:unfinished)) => :unfinished
    none => :fixed
  }

  HelpPage {
    about: guide.about,
    answered,
    screen,
    most_questions_left: step?.depth() else 0,
    has_caution,
  }
}
