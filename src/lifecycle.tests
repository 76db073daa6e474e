// Runs one guide through random edits, faults, marks, publications and restarts, beside a plain
// model. That's written from NOTES.md, and uses nothing from share/walk.stet or share/review.stet.
import server/scenarios { anonymous, kill, start, TestClient }
import ../share/examples { ask, attempt, cure, support, unfinished }
import ../share/fault { Fault, Frequency }
import ../share/tree { Step }
import ./guides
import ./help
import ./main { play }
import ./team {
  add_fault, add_remedy, add_symptom, change_fault, delete_fault, engineer, live_of, mark_safe,
  new_guide, publish, replace_step, withdraw, writer,
}

type Sign = blank | cold
type Cure = batteries | breaker
type End = batteries | breaker | referral | missing

// The guide asks about `first`, and after a yes about `second`, which may be the same symptom.
// If it has a try, that comes between the two.
data Plan { first: Sign, tried: Cure?, second: Sign, yy: End, yn: End, n: End }

// Every fault also shows a hum, which no guide asks about, since it needs at least one symptom.
data Trouble { needs: Cure, blank: Frequency, cold: Frequency, is_dangerous: Bool = false }

type Action =
  | write(Plan)
  | mend  // Refers each bad ending, drops a bad try and publishes, since few random drafts pass.
  | record(Trouble)
  | revise(Trouble)
  | forget
  | mark(Cure, is_safe: Bool)
  | go_live
  | withdraw
  | crash

type Actions = List<Action> where it.size <= 12

data Model {
  draft: Plan,
  editions: List<Plan> = [],
  is_live: Bool = false,
  troubles: List<(Text, Trouble)> = [],
  safe: List<Cure> = [],
}

fn Trouble.shows(self, sign: Sign) -> Frequency {
  if sign is :blank { @blank } else { @cold }
}

// Each is named by the answers to the questions alone.
fn Plan.endings(self) -> List<(Text, End)> { [("yy", @yy), ("yn", @yn), ("n", @n)] }

// `to_try` is "n" if the try didn't help, or "s" if it was skipped.
fn Plan.address(self, answers: Str, to_try: Str) -> Text {
  if @tried is none or answers == "n" { answers } else { "y{to_try}{answers[1..]}" }
}

fn Trouble.gets_to(self, plan: Plan, answers: Str) -> Bool {
  (first, second) = (@shows(plan.first), @shows(plan.second))
  is_asked_second = first is not :never_shown and plan.tried != @needs
  match answers {
    "y" => first is not :never_shown
    "yy" => is_asked_second and second is not :never_shown
    "yn" => is_asked_second and second is not :always
    else => first is not :always
  }
}

fn Model.is_wrong(self, plan: Plan, answers: Str, end: End) -> Bool {
  @troubles.any(((_, trouble)) => {
    trouble.gets_to(plan, answers)
      and end == if trouble.needs is :batteries { :breaker } else { :batteries }
  })
}

fn Model.is_untested(self, plan: Plan, answers: Str, end: End) -> Bool {
  end is :batteries | :breaker and not @troubles.any(((_, it)) => it.gets_to(plan, answers))
}

fn Model.has_wrong_try(self, plan: Plan) -> Bool {
  tried = plan.tried else return false
  @troubles.any(((_, it)) => {
    it.gets_to(plan, "y") and it.needs != tried and (it.is_dangerous or not @safe.has(tried))
  })
}

fn Model.has_untested_try(self, plan: Plan) -> Bool {
  plan.tried is not none
    and not @has_wrong_try(plan)
    and not @troubles.any(((_, it)) => it.gets_to(plan, "y") and plan.tried == it.needs)
}

fn Model.has_bad_try(self) -> Bool { @has_wrong_try(@draft) or @has_untested_try(@draft) }

fn Model.count_untested(self, plan: Plan) -> Int {
  plan.endings().count(((answers, end)) => @is_untested(plan, answers, end))
    + if @has_untested_try(plan) { 1 } else { 0 }
}

// Whether this ending stops the draft from being published.
fn Model.is_bad(self, answers: Str, end: End) -> Bool {
  end is :missing or @is_wrong(@draft, answers, end) or @is_untested(@draft, answers, end)
}

fn Model.mended(self, answers: Str, end: End) -> End {
  if @is_bad(answers, end) { :referral } else { end }
}

data Team { eric: TestClient, wendy: TestClient, ids: Map<Text, Text> }

fn Team.id(self, name: Str) -> Text { @ids.get(name) else panic("it was recorded") }

fn Team.ending(self, end: End) -> Step {
  match end {
    :referral => support
    :missing => unfinished
    else => cure(@id(end.name))
  }
}

fn Team.root(self, plan: Plan) -> Step {
  second = ask(@id(plan.second.name), @ending(plan.yy), @ending(plan.yn))
  after_yes = if plan.tried is some(it) { attempt(@id(it.name), second) } else { second }
  ask(@id(plan.first.name), after_yes, @ending(plan.n))
}

fn Team.fault(self, name: Str, trouble: Trouble) -> Fault {
  remedy_id = @id(trouble.needs.name)
  Fault { name, remedy_id, always: [@id("hum")], is_dangerous: trouble.is_dangerous }
    .with_frequency(@id("blank"), trouble.blank)
    .with_frequency(@id("cold"), trouble.cold)
}

// A call that's refused fails the test, so this also shows that no guide holds up an engineer.
fn Team.act(self, edit model: Model, id: Str, action: Action, turn: Int) {
  match action {
    :write(plan) => {
      replace_step(@wendy, id, [], @root(plan))
      model.draft = plan
    }
    :mend => {
      if model.has_bad_try() { model.draft.tried = none }
      plan = Plan {
        ..model.draft,
        yy: model.mended("yy", model.draft.yy),
        yn: model.mended("yn", model.draft.yn),
        n: model.mended("n", model.draft.n),
      }

      @act(edit model, id, :write(plan), turn)
      @act(edit model, id, :go_live, turn)
    }
    :record(trouble) => {
      model.troubles.push((add_fault(@eric, @fault("Fault {turn}", trouble)), trouble))
    }
    :revise(trouble) => if model.troubles.pop() is some((fault_id, _)) {
      change_fault(@eric, fault_id, saved => @fault(saved.name, trouble))
      model.troubles.insert(0, (fault_id, trouble))
    }
    :forget => if model.troubles.pop() is some((fault_id, _)) { delete_fault(@eric, fault_id) }
    :mark(remedy, is_safe) => {
      mark_safe(@eric, @id(remedy.name), is_safe)
      model.safe.retain(it => it != remedy)
      if is_safe { model.safe.push(remedy) }
    }
    :go_live => {
      draft = model.draft
      if model.has_bad_try()
          or draft.endings().any(((answers, end)) => model.is_bad(answers, end)) {
        expect publish(@wendy, id) fails e and e.kind is :invalid
        return
      }

      publish(@wendy, id)
      if not model.is_live or model.editions.last() != draft { model.editions.push(draft) }
      model.is_live = true
    }
    :withdraw => if live_of(@wendy, id) is not none {
      withdraw(@wendy, id)
      model.is_live = false
    }
    :crash => {
      kill()
      start([])
    }
  }
}

fn Team.compare(self, model: Model, id: Str) {
  history = @wendy.send(Server.guides.history(id)).reversed()
  expect history.map(it => it.guide.root) == model.editions.map(plan => @root(plan))
  summary = @wendy.send(Server.guides.list())[0]
  expect summary.untested.total == model.count_untested(model.draft)
  expect anonymous().send(Server.help.list()).size == if model.is_live { 1 } else { 0 }
  if not model.is_live {
    expect anonymous().send(Server.help.step(id, 1, "n")) fails e and e.kind is :not_found
    expect summary.live_number is none and summary.caution_count == 0
    expect summary.live_untested.total == 0
    return
  }

  (number, live) = (model.editions.size, model.editions.last() else panic("it was published"))

  // For someone who skips the try, it's as if there were none.
  for (to_try, plan) in [("n", live), ("s", Plan { ..live, tried: none })] {
    for (answers, end) in live.endings() {
      page = anonymous().send(Server.help.step(id, number, live.address(answers, to_try))).page
      expect (if page.screen is :remedy(remedy) { remedy.name } else { "referral" }) == end.name
      expect page.has_caution == model.is_wrong(plan, answers, end)
    }
  }

  after_yes = anonymous().send(Server.help.step(id, number, "y")).page
  expect (after_yes.screen is :attempt(_)) == (live.tried is not none)
  expect after_yes.has_caution == model.has_wrong_try(live)

  expect summary.live_number == number and summary.has_unpublished_changes == (live != model.draft)
  expect summary.caution_count
    == live.endings().count(((answers, end)) => model.is_wrong(live, answers, end))
      + if model.has_wrong_try(live) { 1 } else { 0 }
  expect summary.live_untested.total == model.count_untested(live)

  // Someone who began on the first edition keeps their answers up to the first step that's new.
  began = model.editions[0]
  size = began.address("yn", "n").size
  kept = if began.first != live.first {
    0
  } else if began.tried != live.tried {
    1
  } else if began.second != live.second {
    size - 1
  } else {
    size
  }

  for given in ["n", "s"].map(to_try => began.address("yn", to_try)) {
    page = anonymous().send(Server.help.step(id, 1, given)).page
    expect tree.letters(page.path()) == given[..kept]
  }
}

test "the server agrees with a plain model of a guide's life" (has_try: Bool, actions: Actions)
    with scenarios {
  set_time_limit(2m)
  play(() => {
    var team = Team { eric: engineer(), wendy: writer(), ids: Map() }
    for name in ["blank", "cold", "hum"] {
      team.ids[name] = add_symptom(team.eric, name, "{name}?")
    }

    for name in ["batteries", "breaker"] { team.ids[name] = add_remedy(team.eric, name) }

    // It begins live, since most of the rules are about a guide that is.
    var model = Model {
      draft: Plan {
        first: :blank,
        tried: if has_try { :batteries } else { none },
        second: :cold,
        yy: :breaker,
        yn: if has_try { :referral } else { :batteries },
        n: :referral,
      },
    }

    id = new_guide(team.wendy, team.root(model.draft))
    opening: List<Action> = [
      :record(Trouble { needs: :breaker, blank: :always, cold: :always }),
      :record(Trouble { needs: :batteries, blank: :always, cold: :never_shown }),
      :mark(:batteries, has_try),
      :go_live,
    ]

    for turn, action in opening + actions {
      team.act(edit model, id, action, turn)
      team.compare(model, id)
    }
  })
}
