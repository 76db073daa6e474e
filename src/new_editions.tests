// What becomes of a customer's answers when a new edition goes live.
import test_tabs { becomes_true, css, open_tab, wait }
import server/scenarios { anonymous }
import ../share/examples { ask, attempt, cure, support }
import ../share/tree { Answer, Question }
import ./help
import ./main { play }
import ./screens { answers_from, cannot, customer_at, updated }
import ./setups { both_skipped, good_root, offer_two_tries, publish_with, stock, trying_heat_mode }
import ./team { engineer, live_guide, publish, replace_step, set_summary, writer }

test "a customer's answers never count for a new edition's other questions"
    with scenarios, test_tabs {
  play(() => {
    (ids, wendy) = (stock(engineer()), writer())
    id = live_guide(wendy, good_root(ids))
    tab = open_tab("/help/{id}")
    tab.click("Yes")
    tab.click("No")
    other = ask(ids.cold, support, cure(ids.batteries))
    replace_step(wendy, id, [:yes], other)
    publish(wendy, id)
    expect becomes_true(2s, () => tab.texts(css("h2")) == ["{ids.cold}?"])
    expect tab.texts(css(".so-far strong")) == ["Yes"]
    expect tab.is_visible(updated)

    // The next answer is to the new edition's question.
    tab.click("No")
    expect tab.texts(css("h2")) == ["New batteries"] and tab.count(css("main .alert")) == 0
  })
}

test "a customer is told if the first question changes while they're checking it"
    with scenarios, test_tabs {
  play(() => {
    (ids, wendy) = (stock(engineer()), writer())
    id = live_guide(wendy, good_root(ids))
    tab = open_tab("/help/{id}")
    replace_step(wendy, id, [], ask(ids.cold, support, support))
    publish(wendy, id)
    expect becomes_true(2s, () => tab.texts(css("h2")) == ["{ids.cold}?"])
    expect tab.is_visible(updated)
  })
}

test "however a customer got to a question, it isn't replaced unnoticed" with scenarios, test_tabs {
  (presses, path) = each(
    (List<Text>(), List<Answer>()),
    (["Yes"], [:yes]),
    (["Yes", "Change answer 1"], []),
    (["Yes", "No", "Change answer 2"], [:yes]),
  )
  play(() => {
    (ids, wendy) = (stock(engineer()), writer())
    id = live_guide(wendy, good_root(ids))
    tab = open_tab("/help/{id}")
    for label in presses { tab.click(label) }
    for wording in ["Second edition?", "Third edition?"] {
      tab.focus("Yes")
      question = Question { symptom_id: ids.cold, wording }
      replace_step(wendy, id, path, :ask(question, support, support))
      publish(wendy, id)
      expect becomes_true(2s, () => tab.texts(css("h2")) == [wording])

      // So a screen reader reads it out, and Enter doesn't answer it.
      expect tab.is_focused(css("h2")) and tab.is_visible(updated)
    }

    wait(1s)
    tab.click("Yes")
    tab.click("Change answer 1")
    expect not tab.is_visible(updated)
  })
}

test "an answer to a try is kept exactly if the same remedy is tried there" with scenarios {
  play(() => {
    (eric, wendy) = (engineer(), writer())
    ids = stock(eric)
    id = live_guide(wendy, trying_heat_mode(ids))
    (step, is_kept) = each(
      (attempt(ids.heat_mode, ask(ids.cold, support, support)), true),
      (cure(ids.heat_mode), false),
      (ask(ids.cold, attempt(ids.heat_mode, support), support), false),
    )
    replace_step(wendy, id, [:no], step)
    publish(wendy, id)
    for answers in ["ny", "nn", "ns"] {
      visit = anonymous().send(Server.help.step(id, 1, answers))
      expect visit.was_updated
        and tree.letters(visit.page.path()) == if is_kept { answers } else { "n" }
      expect (visit.page.screen is :fixed) == (is_kept and answers == "ny")
    }
  })
}

test "skips are kept by a new edition, until their tries are swapped" with scenarios, test_tabs {
  play(() => {
    wendy = writer()
    id = offer_two_tries(wendy)
    customer = customer_at(id, ["No", "Yes", "No", cannot, cannot])
    set_summary(wendy, id, "Dark.")
    publish(wendy, id)
    expect becomes_true(2s, () => customer.is_visible(updated))
    expect customer.texts(css("h2")) == ["Please contact support"]
    expect answers_from(customer, 4) == both_skipped

    _ = publish_with(wendy, id, "nyn", attempt("reseat", attempt("batteries", support)))
    expect becomes_true(2s, () => customer.texts(css("h2")) == ["Try this: Reseat the thermostat"])
    expect customer.texts(css(".so-far strong")) == ["No", "Yes", "No"]
  })
}
