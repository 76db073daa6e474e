// Taking back a writer's changes to a draft's steps.
import test_tabs { becomes_true, BrowserTab, css, wait }
import server/scenarios
import ../share/examples { ask, attempt, cure, support, unfinished }
import ../share/tree { Answer, Step }
import ./guides
import ./main { play }
import ./screens { add_try, choose_removal }
import ./setups { load_sample, stock }
import ./team { draft_of, engineer, new_guide, place_in, replace_step, writer }

// The message beside each Undo.
fn offers(tab: BrowserTab) -> List<Text> {
  tab.texts(css(".toast", showing: "Undo")).map(it => Text(it.cut_text(" Undo").0))
}

fn remove_three_questions(tab: BrowserTab) {
  choose_removal(tab, "nn", "Keep neither")
  tab.click("Remove 3 questions")
}

test "a removed branch can still be undone after a second change" with scenarios, test_tabs {
  play(() => {
    (id, wendy) = (load_sample(), writer())
    before = draft_of(wendy, id)
    tab = wendy.open_tab("/guides/{id}")
    remove_three_questions(tab)
    wait(2s)
    tab.click("End here")
    wait(9s)
    expect offers(tab) == ["The ending has been changed."]
    tab.click("Undo")
    expect place_in(wendy, id, [:no, :no]).value.step == unfinished
    expect offers(tab) == ["3 questions have been removed."]
    wait(9s)
    tab.click("Undo")
    expect draft_of(wendy, id) == before and before.guide.root.question_count() == 7
    expect offers(tab).is_empty()
  })
}

test "a change whose ten seconds had passed isn't offered again" with scenarios, test_tabs {
  play(() => {
    (id, wendy) = (load_sample(), writer())
    tab = wendy.open_tab("/guides/{id}")
    remove_three_questions(tab)
    wait(11s)
    tab.click("End here")
    tab.click("Undo")
    expect place_in(wendy, id, [:no, :no]).value.step == unfinished and offers(tab).is_empty()
  })
}

fn suggest_the_rest(tab: BrowserTab) {
  tab.click(css("#step-nnnnn"))
  tab.click("Suggest the rest")
}

fn remove_and_suggest(tab: BrowserTab) {
  choose_removal(tab, "ny", "Keep neither")
  tab.click("Remove 2 questions")
  suggest_the_rest(tab)
}

test "changes to two branches are undone, unless another writer has changed one"
    with scenarios, test_tabs {
  play(() => {
    (id, wendy, will) = (load_sample(), writer(), writer("will"))
    before = draft_of(wendy, id)
    tab = wendy.open_tab("/guides/{id}")
    remove_and_suggest(tab)
    for _ in 0..2 { tab.click("Undo") }
    expect draft_of(wendy, id) == before

    wait(1s)
    remove_and_suggest(tab)
    replace_step(will, id, [:no, :yes], support)
    his = before.guide.root.replaced([:no, :yes], support)
    tab.click("Undo")
    expect draft_of(wendy, id).guide.root == his and not tab.has_text(css("body"), "changed since")
    tab.click("Undo")
    expect draft_of(wendy, id).guide.root == his and tab.has_text(css("body"), "changed since")
    expect offers(tab).is_empty()
  })
}

fn refer_instead_of_the_breaker(tab: BrowserTab) {
  tab.click(css("#step-nyy"))
  tab.type("Ending", "Refer to support")
  tab.click("End here")
}

test "changes to two guides are undone, newest first" with scenarios, test_tabs {
  play(() => {
    (id, wendy) = (load_sample(), writer())
    tab = wendy.open_tab("/guides/{id}")
    suggest_the_rest(tab)
    for link in [css("nav a", text: "Guides"), "My screen is blank"] { tab.click(link) }
    refer_instead_of_the_breaker(tab)
    expect offers(tab) == ["The ending has been changed."]
    tab.click("Undo")
    expect tab.texts(css("#step-nyy .ending")) == ["Reset the circuit breaker"]
    expect offers(tab) == ["A suggestion has been filled in."]
    expect wendy.send(Server.guides.list()).map(it => it.has_unpublished_changes)
      == [true, false, false]

    tab.click("Undo")
    tab.click(css("nav a", text: "Guides"))
    expect tab.texts(css(".tile .badge")) == ["Live: edition 1", "Live: edition 1", "Not live"]
  })
}

test "dismissing an offer ends the earlier ones too, and the changes stay"
    with scenarios, test_tabs {
  play(() => {
    (id, wendy) = (load_sample(), writer())
    tab = wendy.open_tab("/guides/{id}")
    suggest_the_rest(tab)
    refer_instead_of_the_breaker(tab)
    tab.click("Dismiss")
    wait(1s)
    expect offers(tab).is_empty()
    root = draft_of(wendy, id).guide.root
    expect root.at([:no, :yes, :yes]) == support and root.refers_to("boiler")
  })
}

// The server can't tell Will's referral from the one that Wendy chose first.
test "a refused Undo ends the earlier offers for its step, and no others"
    with scenarios, test_tabs {
  play(() => {
    (id, wendy, will) = (load_sample(), writer(), writer("will"))
    before = draft_of(wendy, id).guide.root
    tab = wendy.open_tab("/guides/{id}")
    remove_three_questions(tab)
    tab.click(css("#step-nyy"))
    for ending in ["Refer to support", "Cancel the hold"] {
      wait(1s)
      tab.type("Ending", ending)
      tab.click("End here")
    }

    replace_step(will, id, [:no, :yes, :yes], support)
    tab.click("Undo")
    expect tab.has_text(css("#notices"), "changed since")
    expect offers(tab) == ["3 questions have been removed."]
    tab.click("Undo")
    expect draft_of(will, id).guide.root == before.replaced([:no, :yes, :yes], support)
    expect offers(tab).is_empty()
  })
}

test "a change that's slow to save keeps the Undo that was on offer, and goes first"
    with scenarios, test_tabs {
  play(() => {
    (id, wendy) = (load_sample(), writer())
    before = draft_of(wendy, id)
    tab = wendy.open_tab("/guides/{id}")
    remove_three_questions(tab)
    wait(8s)
    tab.set_network(:offline)
    tab.click("End here")
    expect offers(tab).is_empty()
    wait(8s)
    tab.set_network(:ok)
    expect becomes_true(10s, () => offers(tab) == ["The ending has been changed."])
    for _ in 0..2 { tab.click("Undo") }
    expect draft_of(wendy, id) == before
  })
}

test "a change or an Undo that can't reach the server leaves the offer as it was"
    with scenarios, test_tabs {
  press = each("End here", "Undo")
  play(() => {
    (id, wendy) = (load_sample(), writer())
    before = draft_of(wendy, id)
    tab = wendy.open_tab("/guides/{id}")
    remove_three_questions(tab)
    wait(1s)
    tab.set_network(:offline)
    tab.click(press)
    expect offers(tab).is_empty()
    expect becomes_true(1m, () => offers(tab) == ["3 questions have been removed."])
    tab.set_network(:ok)
    tab.click("Undo")
    expect becomes_true(5s, () => draft_of(wendy, id) == before)
  })
}

test "a double click takes back only one change" with scenarios, test_tabs {
  play(() => {
    (id, wendy) = (load_sample(), writer())
    tab = wendy.open_tab("/guides/{id}")
    remove_and_suggest(tab)
    tab.double_click("Undo")
    expect offers(tab) == ["2 questions have been removed."]
  })
}

// ## Against a plain model

// The guide is one question, and each move is at the step after its Yes or its No.
type Side = yes | no
type Move = change(Side) | add_a_try(Side) | undo | short_pause | long_pause | colleague(Side)
type Moves = List<Move> where it.size <= 10

data Made { side: Side, was: Step, now: Step, message: Text }

// `made` is all that can be undone, and its last has been on offer for `shown_for`.
data Model { steps: [Step; 2], made: List<Made> = [], shown_for: Duration = 0s }

fn Model.change(edit self, side: Side, now: Step, message: Str) {
  @made.push(Made { side, was: @steps[Int(side)], now, message })
  @steps[Int(side)] = copy now
  @shown_for = 0s
}

fn Model.pass(edit self, time: Duration) {
  wait(time)
  @shown_for += time
  if @shown_for > 10s { @made.clear() }
}

// Every wait is a multiple of a second and a half, so none ends just as an offer does.
test "Undo takes back what's on offer, newest first, and never another writer's change" (
  moves: Moves,
) with scenarios, test_tabs {
  set_time_limit(5m)
  play(() => {
    (ids, wendy, will) = (stock(engineer()), writer(), writer("will"))
    id = new_guide(wendy, ask(ids.blank, unfinished, unfinished))
    tab = wendy.open_tab("/guides/{id}")
    var model = Model { steps: [unfinished, unfinished] }

    // It begins with two changes to undo, and ends by undoing all that it can.
    for move in [Move.change(:yes), :add_a_try(:no)] + moves + [Move.undo; 12] {
      // A step that's open as it changes would stop her next press.
      tab.click(css("#step-"))
      match move {
        :change(side) => {
          tab.click(css("#step-{side.name[..1]}"))
          if model.steps[Int(side)] is :attempt(_, next) {
            tab.click("Remove try")
            model.change(side, copy next, "The try has been removed.")
          } else {
            tab.type("Ending", "Reset the breaker")
            tab.click("End here")
            model.change(side, cure(ids.breaker), "The ending has been changed.")
          }
        }
        :add_a_try(side) => {
          add_try(tab, side.name[..1], "New batteries (cures {if side is :yes { 1 } else { 0 }})")
          tried = attempt(ids.batteries, model.steps[Int(side)])
          model.change(side, tried, "The try has been added.")
        }
        :undo => {
          last = model.made.pop() else continue
          tab.click("Undo")
          model.shown_for = 0s
          if model.steps[Int(last.side)] == last.now {
            model.steps[Int(last.side)] = last.was
          } else {
            expect tab.has_text(css("#notices"), "changed since")
            model.made.retain(it => it.side != last.side)
          }
        }
        :short_pause => model.pass(3s)
        :long_pause => model.pass(7.5s)
        :colleague(side) => {
          replace_step(will, id, [if side is :yes { Answer.yes } else { :no }], support)
          model.steps[Int(side)] = copy support
        }
      }

      model.pass(1.5s)
      expect draft_of(will, id).guide.root == ask(ids.blank, model.steps[0], model.steps[1])
      expect offers(tab) == if model.made.last() is some(last) { [last.message] } else { [] }
    }
  })
}
