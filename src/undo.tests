// Taking back a writer's changes to a draft's steps.
import test_tabs { BrowserTab, css, wait }
import server/scenarios
import ../share/examples { support, unfinished }
import ./drafts { choose_removal }
import ./main { play }
import ./team { draft_of, load_sample, place_in, writer }

// The message beside each Undo.
fn offers(tab: BrowserTab) -> List<Text> {
  tab.texts(css(".toast", showing: "Undo")).map(it => Text(it.cut_text(" Undo").0))
}

fn remove_three_questions(tab: BrowserTab) {
  choose_removal(tab, "nn", "Keep neither")
  tab.click("Remove 3 questions")
}

test "a removed branch can still be undone after a second change" with scenarios, test_tabs {
  play(() => {
    (id, wendy) = (load_sample(), writer())
    before = draft_of(wendy, id)
    tab = wendy.open_tab("/guides/{id}")
    remove_three_questions(tab)
    wait(2s)
    tab.click("End here")
    wait(9s)
    expect offers(tab) == ["The ending has been changed."]
    tab.click("Undo")
    expect place_in(wendy, id, [:no, :no]).value.step == unfinished
    expect offers(tab) == ["3 questions have been removed."]
    wait(9s)
    tab.click("Undo")
    expect draft_of(wendy, id) == before and before.guide.root.question_count() == 7
    expect offers(tab).is_empty()
  })
}

test "a change whose ten seconds had passed isn't offered again" with scenarios, test_tabs {
  play(() => {
    (id, wendy) = (load_sample(), writer())
    tab = wendy.open_tab("/guides/{id}")
    remove_three_questions(tab)
    wait(11s)
    tab.click("End here")
    tab.click("Undo")
    expect place_in(wendy, id, [:no, :no]).value.step == unfinished and offers(tab).is_empty()
  })
}

fn remove_and_suggest(tab: BrowserTab) {
  choose_removal(tab, "ny", "Keep neither")
  tab.click("Remove 2 questions")
  tab.click(css("#step-nnnnn"))
  tab.click("Suggest the rest")
}

test "changes to two branches are undone, unless another writer has changed one"
    with scenarios, test_tabs {
  play(() => {
    (id, wendy, will) = (load_sample(), writer(), writer("will"))
    before = draft_of(wendy, id)
    tab = wendy.open_tab("/guides/{id}")
    remove_and_suggest(tab)
    for _ in 0..2 { tab.click("Undo") }
    expect draft_of(wendy, id) == before

    wait(1s)
    remove_and_suggest(tab)
    will.send(Server.drafts.replace(id, place_in(will, id, [:no, :yes]), support))
    his = before.guide.root.replaced([:no, :yes], support)
    tab.click("Undo")
    expect draft_of(wendy, id).guide.root == his and not tab.has_text(css("body"), "changed since")
    tab.click("Undo")
    expect draft_of(wendy, id).guide.root == his and tab.has_text(css("body"), "changed since")
    expect offers(tab).is_empty()
  })
}
