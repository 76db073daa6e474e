// Removing a question from a draft, and asking first if others would go with it.
import test_tabs { css, wait }
import server/scenarios
import ../share/examples { ask, cure, support }
import ../share/tree { Answer, Step }
import ./main { play }
import ./screens { choose_removal }
import ./setups { good_root, load_sample, stock }
import ./team { draft_of, engineer, new_guide, replace_step, writer }

test "a question is removed, and that can be undone" with scenarios, test_tabs {
  play(() => {
    (ids, wendy) = (stock(engineer()), writer())
    id = new_guide(wendy, good_root(ids))
    tab = wendy.open_tab("/guides/{id}")
    (choice, kept) = each(
      ("Keep what follows Yes", "New batteries"),
      ("Keep what follows No", "Reset the breaker"),
      ("Keep neither", "Unfinished"),
    )
    choose_removal(tab, "y", choice)
    expect tab.texts(css(".node .ending")) == [kept, "Switch to Heat"]
    tab.click("Undo")
    expect draft_of(wendy, id).guide.root == good_root(ids)
  })
}

// The sample's guide has 7 questions. The second has 2 under its Yes, and 3 under its No.
test "a writer is asked first exactly if other questions would go too" with scenarios, test_tabs {
  (step_id, choice, going) = each(
    ("", "Keep neither", 7),
    ("", "Keep what follows No", 1),
    ("n", "Keep what follows No", 3),
    ("n", "Keep what follows Yes", 4),
    ("ny", "Keep neither", 2),
  )
  play(() => {
    (id, wendy) = (load_sample(), writer())
    before = draft_of(wendy, id)
    tab = wendy.open_tab("/guides/{id}")
    choose_removal(tab, step_id, choice)
    if going > 1 {
      expect tab.texts(css("dialog h2")) == ["Remove {going} questions?"]
      tab.click("Cancel")
      expect draft_of(wendy, id) == before and not tab.is_visible("Undo")
      choose_removal(tab, step_id, choice)
      tab.click("Remove {going} questions")
    }

    expect draft_of(wendy, id).guide.root.question_count() == 7 - going
    tab.click("Undo")
    expect draft_of(wendy, id) == before
  })
}

// Will adds a question under Wendy's or above it, or removes hers or the whole draft. Her page may
// or may not have heard by the time that she confirms.
test "confirming removes nothing if another writer has changed the step" with scenarios, test_tabs {
  has_heard = each(true, false)
  play(() => {
    (id, wendy, will) = (load_sample(), writer(), writer("will"))
    tab = wendy.open_tab("/guides/{id}")
    choose_removal(tab, "n", "Keep neither")
    if not has_heard {
      tab.set_network(:late_request(5s))
      tab.click("Remove 6 questions")
    }

    (path, step): (List<Answer>, Step) = each(
      ([:no, :yes, :yes], ask("cold", cure("breaker"), support)),
      ([], ask("wifi", support, draft_of(will, id).guide.root)),
      ([:no], support),
      ([], support),
    )
    replace_step(will, id, path, step)
    his = draft_of(will, id)
    tab.set_network(:ok)
    wait(6s)
    if has_heard { tab.click("Remove 6 questions") }
    expect draft_of(will, id) == his
    is_gone = his.guide.root.at([:no]) is none
    expect tab.has_text(
      css("body"),
      if is_gone { "has removed that step" } else { "changed since" },
    )
  })
}

test "confirming removes nothing if the writer's own Undo has changed the step"
    with scenarios, test_tabs {
  play(() => {
    (id, wendy) = (load_sample(), writer())
    before = draft_of(wendy, id)
    tab = wendy.open_tab("/guides/{id}")
    choose_removal(tab, "nyn", "Keep what follows No")
    choose_removal(tab, "n", "Keep neither")
    tab.click("Undo")
    tab.click("Remove 5 questions")
    expect draft_of(wendy, id) == before and tab.has_text(css("body"), "changed since")
  })
}
