// What customers see. The faults are those of `stock`, in setups.tests.
import test_tabs { becomes_true, css, open_tab, wait }
import server/scenarios { anonymous }
import ../share/examples { ask, attempt, cure, support }
import ../share/tree { Question }
import ./main { play }
import ./screens { cannot, caution, updated }
import ./setups { good_root, stock, trying_heat_mode }
import ./team { engineer, live_guide, new_guide, publish, replace_step, withdraw, writer }

test "a customer follows a guide one question at a time, with no account"
    with scenarios, test_tabs {
  play(() => {
    ids = stock(engineer())
    _ = live_guide(writer(), good_root(ids))
    tab = open_tab("/")
    expect tab.is_visible("At most 2 questions")
    tab.click("No heat")
    expect tab.is_visible("Question 1 of at most 2") and tab.texts(css("h2")) == ["{ids.blank}?"]
    tab.click("Yes")
    expect tab.is_visible("Last question") and tab.texts(css("h2")) == ["{ids.icon}?"]
    tab.click("No")
    tab.reload()
    expect tab.texts(css(".steps li")) == ["Get ready.", "Reset the breaker, please."]
    expect tab.texts(css(".so-far strong")) == ["Yes", "No"] and not tab.is_visible(caution)

    tab.back()
    tab.click("Yes")
    expect tab.texts(css("h2")) == ["New batteries"]
    tab.click("Change answer 1")
    tab.click("No")
    expect tab.texts(css("h2")) == ["Switch to Heat"]
  })
}

test "customers find only live guides, as they were published" with scenarios, test_tabs {
  play(() => {
    (ids, wendy) = (stock(engineer()), writer())
    hidden = new_guide(wendy, support, title: "A draft")
    id = live_guide(wendy, support, title: "No heat")
    _ = live_guide(wendy, support, title: "Blank screen")
    replace_step(wendy, id, [], cure(ids.breaker))
    tab = open_tab("/")
    expect tab.texts(css(".tile h2")) == ["Blank screen", "No heat"]
    tab.type("Search the guides", "HEAT no")
    expect tab.texts(css(".tile h2")) == ["No heat"]
    tab.click("No heat")
    expect tab.is_visible("Please contact support")
    expect anonymous().send(Server.help.step(hidden, none, "")) fails e and e.kind is :not_found

    withdraw(wendy, id)
    expect becomes_true(2s, () => tab.is_visible("That guide isn't available."))
  })
}

test "a customer's answers never count for a new edition's other questions"
    with scenarios, test_tabs {
  play(() => {
    (ids, wendy) = (stock(engineer()), writer())
    id = live_guide(wendy, good_root(ids))
    tab = open_tab("/help/{id}")
    tab.click("Yes")
    tab.click("No")
    other = ask(ids.cold, support, cure(ids.batteries))
    replace_step(wendy, id, [:yes], other)
    publish(wendy, id)
    expect becomes_true(2s, () => tab.texts(css("h2")) == ["{ids.cold}?"])
    expect tab.texts(css(".so-far strong")) == ["Yes"]
    expect tab.is_visible(updated)

    // The next answer is to the new edition's question.
    tab.click("No")
    expect tab.texts(css("h2")) == ["New batteries"] and tab.count(css("main .alert")) == 0
  })
}

test "a customer is told if the first question changes while they're checking it"
    with scenarios, test_tabs {
  play(() => {
    (ids, wendy) = (stock(engineer()), writer())
    id = live_guide(wendy, good_root(ids))
    tab = open_tab("/help/{id}")
    replace_step(wendy, id, [], ask(ids.cold, support, support))
    publish(wendy, id)
    expect becomes_true(2s, () => tab.texts(css("h2")) == ["{ids.cold}?"])
    expect tab.is_visible(updated)
  })
}

test "however a customer got to a question, it isn't replaced unnoticed" with scenarios, test_tabs {
  (presses, path) = each(
    (List<Text>(), List<Answer>()),
    (["Yes"], [:yes]),
    (["Yes", "Change answer 1"], []),
    (["Yes", "No", "Change answer 2"], [:yes]),
  )
  play(() => {
    (ids, wendy) = (stock(engineer()), writer())
    id = live_guide(wendy, good_root(ids))
    tab = open_tab("/help/{id}")
    for label in presses { tab.click(label) }
    for wording in ["Second edition?", "Third edition?"] {
      tab.focus("Yes")
      question = Question { symptom_id: ids.cold, wording }
      replace_step(wendy, id, path, :ask(question, support, support))
      publish(wendy, id)
      expect becomes_true(2s, () => tab.texts(css("h2")) == [wording])

      // So a screen reader reads it out, and Enter doesn't answer it.
      expect tab.is_focused(css("h2")) and tab.is_visible(updated)
    }

    wait(1s)
    tab.click("Yes")
    tab.click("Change answer 1")
    expect not tab.is_visible(updated)
  })
}

test "an address that makes no sense leads to the first question" with scenarios {
  play(() => {
    id = live_guide(writer(), good_root(stock(engineer())))
    for (edition, answers) in [(some(1), "nn"), (some(1), "y?"), (some(-7), "y"), (none, "y")] {
      visit = anonymous().send(Server.help.step(id, edition, answers))
      expect visit.page.answered.is_empty() and not visit.was_updated
    }
  })
}

test "a double click answers only one question" with scenarios, test_tabs {
  play(() => {
    id = live_guide(writer(), good_root(stock(engineer())))
    tab = open_tab("/help/{id}")
    tab.double_click("Yes")
    expect tab.texts(css(".so-far strong")) == ["Yes"]
  })
}

// ## Tries

test "a customer says whether a try worked, and can change that" with scenarios, test_tabs {
  play(() => {
    id = live_guide(writer(), trying_heat_mode(stock(engineer())))
    tab = open_tab("/help/{id}")
    expect tab.is_visible("Question 1 of at most 2")
    tab.click("No")
    expect tab.texts(css("h2")) == ["Try this: Switch to Heat"] and tab.is_focused(css("h2"))
    expect tab.texts(css(".steps li")) == ["Get ready.", "Switch to Heat, please."]
    expect tab.is_visible("Did that fix it?") and tab.is_visible("Last question")
    tab.click("Yes")
    tab.reload()
    expect tab.is_visible("Thank you for working through this with us.")
    expect tab.count(css(".answers")) == 0
      and tab.texts(css(".so-far strong")) == ["No", "Fixed it"]

    tab.click("Change answer 2")
    tab.click("No")
    expect tab.is_visible("Please contact support") and tab.is_visible("Tried: Switch to Heat")
    expect tab.texts(css(".so-far strong")) == ["No", "Didn't help"]
    expect anonymous().send(Server.help.step(id, 1, each("nyy", "nyn"))).page.answered.is_empty()
  })
}

test "a customer can skip a try, but not a question" with scenarios, test_tabs {
  play(() => {
    id = live_guide(writer(), trying_heat_mode(stock(engineer())))
    tab = open_tab("/help/{id}")
    expect tab.texts(css(".now button")) == ["Yes", "No"]
    tab.click("No")
    expect tab.texts(css(".now button")) == ["Yes", "No", cannot]
    tab.click(cannot)
    expect tab.is_visible("Please contact support") and tab.is_visible("Skipped: Switch to Heat")
    expect tab.texts(css(".so-far strong")) == ["No", "Not tried"]
    for answers in ["s", "sn", "ys", "nss", "nys", "nsn"] {
      expect anonymous().send(Server.help.step(id, 1, answers)).page.answered.is_empty()
    }
  })
}

test "an answer to a try is kept exactly if the same remedy is tried there" with scenarios {
  play(() => {
    (eric, wendy) = (engineer(), writer())
    ids = stock(eric)
    id = live_guide(wendy, trying_heat_mode(ids))
    (step, is_kept) = each(
      (attempt(ids.heat_mode, ask(ids.cold, support, support)), true),
      (cure(ids.heat_mode), false),
      (ask(ids.cold, attempt(ids.heat_mode, support), support), false),
    )
    replace_step(wendy, id, [:no], step)
    publish(wendy, id)
    for answers in ["ny", "nn", "ns"] {
      visit = anonymous().send(Server.help.step(id, 1, answers))
      expect visit.was_updated
        and tree.letters(visit.page.path()) == if is_kept { answers } else { "n" }
      expect (visit.page.screen is :fixed) == (is_kept and answers == "ny")
    }
  })
}
