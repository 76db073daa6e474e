// Starting, changing and deleting a draft, alone and beside another writer.
import test_tabs { becomes_true, css, wait }
import server/scenarios
import ../share/examples { ask, cure, support, unfinished }
import ./main { play }
import ./screens { score }
import ./setups { stock, trying_heat_mode }
import ./team { draft_of, engineer, new_guide, place_in, replace_step, writer }

test "two writers who work on different branches keep both changes" with scenarios {
  play(() => {
    (ids, wendy, will) = (stock(engineer()), writer(), writer("will"))
    id = new_guide(wendy, ask(ids.blank, unfinished, unfinished))
    (hers, his) = (place_in(wendy, id, [:yes]), place_in(will, id, [:no]))
    wendy.send(Server.drafts.replace(id, hers, support))
    will.send(Server.drafts.replace(id, his, cure(ids.heat_mode)))
    expect draft_of(wendy, id).guide.root == ask(ids.blank, support, cure(ids.heat_mode))
  })
}

test "a step isn't replaced if it, or the way to it, has changed" with scenarios {
  play(() => {
    (ids, wendy, will) = (stock(engineer()), writer(), writer("will"))
    id = new_guide(wendy, ask(ids.blank, unfinished, unfinished))
    hers = place_in(wendy, id, [:yes])
    his = each(ask(ids.blank, support, unfinished), ask(ids.cold, unfinished, unfinished), support)
    replace_step(will, id, [], his)
    expect wendy.send(Server.drafts.replace(id, hers, cure(ids.breaker))) fails e
      and (e.message.contains("changed since you saw it") or e.message.contains("has removed"))
    expect draft_of(wendy, id).guide.root == his
  })
}

test "an engineer can read a draft, but can't change it" with scenarios {
  play(() => {
    eric = engineer()
    id = new_guide(writer(), support)
    expect replace_step(eric, id, [], unfinished) fails e
      and e.message == "Only a writer can change a guide."
    expect eric.send(Server.guides.delete(Seen.of(draft_of(eric, id)))) fails e
      and e.kind is :forbidden
  })
}

// ## Through the page

test "a writer builds a guide from nothing" with scenarios, test_tabs {
  play(() => {
    _ = stock(engineer())
    tab = writer().open_tab("/guides")
    tab.click("New guide")
    tab.type("Title", "No heat")
    tab.click("Start writing")
    tab.click("Ask a question here")
    tab.type("Symptom", "No heat (2 yes, 0 no, 1 either)")
    tab.type("Symptom", "Blank screen (2 yes, 1 no)")
    expect tab.value("Question") == "Is the screen blank?"
    tab.click("Add question")
    tab.click(css("#step-n"))
    tab.type("Ending", "Switch to Heat")
    tab.click("End here")
    tab.click(css("#step-y"))
    tab.click("End here")
    expect tab.texts(css(".node .words"))
      == ["Is the screen blank?", "Refer to support", "Switch to Heat"]
    expect score(tab) == ["1 fault", "2 faults", "0 faults", "0 faults"]
  })
}

test "a writer is stopped once if a step changes while it's open" with scenarios, test_tabs {
  play(() => {
    (ids, wendy, will) = (stock(engineer()), writer(), writer("will"))
    id = new_guide(wendy, unfinished)
    tab = wendy.open_tab("/guides/{id}")
    replace_step(will, id, [], cure(ids.breaker))
    expect becomes_true(2s, () => tab.is_visible(css(".node.wrong")))
    wait(1s)
    tab.type("Ending", "Refer to support")
    tab.click("End here")
    expect tab.has_text(css("body"), "has changed since")
    expect draft_of(wendy, id).guide.root == cure(ids.breaker)
    tab.click("End here")
    expect draft_of(wendy, id).guide.root == support
  })
}

test "each kind of step has its own buttons" with scenarios, test_tabs {
  play(() => {
    (ids, wendy) = (stock(engineer()), writer())
    tab = wendy.open_tab("/guides/{new_guide(wendy, trying_heat_mode(ids))}")
    for (step_id, labels) in [
      ("", "Edit question, Remove, Ask another question first"),
      ("n", "Change remedy, Remove try, Ask a question first"),
      ("y", "End here, Ask a question here, Suggest the rest"),
    ] {
      tab.click(css("#step-{step_id}"))
      expect tab.texts(css(".step-panel button:not(.icon)")).join(", ")
        == "{labels}, Try a remedy first"
    }
  })
}

test "a writer renames a guide and deletes it, which an engineer isn't offered"
    with scenarios, test_tabs {
  play(() => {
    wendy = writer()
    id = new_guide(wendy, unfinished)
    his = engineer().open_tab("/guides/{id}")
    expect not his.is_visible("More for this guide") and not his.is_visible("End here")

    tab = wendy.open_tab("/guides/{id}")
    tab.click("More for this guide")
    tab.click("Edit title and summary")
    tab.type("Title", "Cold house")
    tab.click("Save")
    expect tab.texts(css("h1")) == ["Cold house"]
    tab.click("More for this guide")
    tab.click("Delete guide")
    tab.click("Delete")
    expect tab.is_visible("Nobody has written a guide yet.")
  })
}
