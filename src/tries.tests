// Tries, from the writer's chart to the customer's screen.
import test_tabs { becomes_true, css, open_tab, wait }
import server/scenarios { anonymous }
import ../share/examples { ask, attempt, cure, support, unfinished }
import ../share/tree
import ./help
import ./main { play }
import ./screens { add_try, customer_at, publish_on, score, statuses, updated }
import ./setups { five_nos_and_a_flame, load_sample, stock, trying_batteries, trying_heat_mode }
import ./team {
  caution_counts, change_fault, draft_of, engineer, fault_named, live_guide, mark_dangerous,
  mark_safe, new_guide, place_in, publish, replace_step, writer,
}

// ## Adding, changing and removing one

test "a try goes before any step, is changed and is removed, and each can be undone"
    with scenarios, test_tabs {
  (step_id, undone_after) = (each("", "y", "ny", "nn"), each(1..=3))
  play(() => {
    (ids, wendy) = (stock(engineer()), writer())
    root = ask(ids.blank, attempt(ids.breaker, support), ask(ids.cold, support, unfinished))
    id = new_guide(wendy, root)
    path = tree.read_letters(step_id) else panic("it's a path")
    step = place_in(wendy, id, path).value.step
    steps = [step, attempt(ids.batteries, step), attempt(ids.heat_mode, step), step]

    tab = wendy.open_tab("/guides/{id}")
    tab.click(css("#step-{step_id}"))
    for turn in 1..=undone_after {
      wait(1s)
      tab.click(["Try a remedy first", "Change remedy", "Remove try"][turn - 1])
      if turn < 3 {
        options = tab.texts(css("dialog option"))
        tab.type("Remedy", options[if turn == 1 { 1 } else { 3 }])
        tab.click(if turn == 1 { "Add try" } else { "Save" })
      }

      expect draft_of(wendy, id).guide.root == root.replaced(path, steps[turn])
      expect tab.count(css("dialog")) == 0
    }

    tab.click("Undo")
    expect draft_of(wendy, id).guide.root == root.replaced(path, steps[undone_after - 1])
  })
}

test "a double click removes only one try" with scenarios, test_tabs {
  play(() => {
    (ids, wendy) = (stock(engineer()), writer())
    next = attempt(each(ids.batteries, ids.breaker), support)
    id = new_guide(wendy, attempt(ids.batteries, next))
    tab = wendy.open_tab("/guides/{id}")
    tab.click(css("#step-"))
    tab.double_click("Remove try")
    expect draft_of(wendy, id).guide.root == next
  })
}

test "a change to a try doesn't undo another writer's, at it or under it"
    with scenarios, test_tabs {
  play(() => {
    (ids, wendy, will) = (stock(engineer()), writer(), writer("will"))
    id = new_guide(wendy, attempt(ids.batteries, unfinished))
    tab = wendy.open_tab("/guides/{id}")
    tab.click(css("#step-"))
    tab.click("Change remedy")
    tab.type("Remedy", "Switch to Heat (cures 1)")
    if each(true, false) {
      tab.set_network(:late_request(5s))
      tab.click("Save")
    }

    his = each(attempt(ids.batteries, support), attempt(ids.breaker, unfinished))
    replace_step(will, id, [], his)
    tab.set_network(:ok)
    wait(10s)
    if tab.is_visible("Save") and not tab.has_text(css("body"), "changed since") {
      tab.click("Save")
    }

    expect draft_of(will, id).guide.root == his
  })
}

// ## In the workshop

test "a try has a row of its own on the chart, and a traced fault stops or goes on there"
    with scenarios, test_tabs {
  play(() => {
    (eric, wendy) = (engineer(), writer())
    ids = stock(eric)
    mark_safe(eric, ids.batteries, true)
    tab = wendy.open_tab("/guides/{new_guide(wendy, trying_batteries(ids))}")
    expect tab.texts(css(".node.attempt .words")) == ["Try: New batteries"]
    expect tab.texts(css(".node .count")) == ["3 faults", "2 faults", "1 fault", "1 fault"]
    [first, y, fixed, yn, n] = tab.bounding_boxes(css(".node, .fixed")) else panic("there are five")
    expect first.y == y.y and first.x < y.x < fixed.x and yn.x == y.x and fixed.y < yn.y < n.y

    tab.type("Trace a fault", "Flat batteries")
    expect tab.texts(css(".node.faded .words")) == ["Reset the breaker", "Switch to Heat"]
    expect tab.texts(css(".fixed:not(.faded)")) == ["Fixed: 1 fault"]
    tab.type("Trace a fault", "Tripped breaker")
    expect tab.texts(css(".node.faded .words, .fixed.faded"))
      == ["Fixed: 1 fault", "Switch to Heat"]
    tab.click(css("#step-y"))
    expect tab.texts(css(".arrivals .badge")) == ["Right remedy", "Goes on"]
    tab.click("Fault by fault")
    expect tab.texts(css("tbody td:nth-child(3)"))
      == ["Try: New batteries", "Reset the breaker", "Switch to Heat"]
  })
}

test "the finding says why a try is wrong" with scenarios, test_tabs {
  (is_safe, is_dangerous, why) = each(
    (false, false, "This remedy isn't safe to try."),
    (true, true, "The fault is dangerous."),
    (false, true, "The fault is dangerous, and this remedy isn't safe to try."),
  )
  play(() => {
    (eric, wendy) = (engineer(), writer())
    ids = stock(eric)
    mark_safe(eric, ids.batteries, is_safe)
    mark_dangerous(eric, "Tripped breaker", is_dangerous)
    tab = wendy.open_tab("/guides/{new_guide(wendy, trying_batteries(ids))}")
    expect tab.texts(css(".finding strong")) == ["Wrong try: New batteries"]
    expect tab.texts(css(".finding small"))
      == ["“Tripped breaker” gets here, but needs “Reset the breaker”. {why}"]
    expect score(tab) == ["2 faults", "0 faults", "0 faults", "1 fault"]
    expect tab.texts(css("#step-y.wrong .badge")) == ["1 wrong"] and tab.is_disabled("Publish")
    tab.click(css("button.finding"))
    expect tab.texts(css(".arrivals .badge")) == ["Right remedy", "Wrong try"]
    tab.click("Fault by fault")
    expect tab.texts(css("tbody td:nth-child(3)"))[0]
      == "Reset the breaker (wrongly tries “New batteries”)"
    tab.visit("/guides")
    expect tab.texts(css(".tile .status")) == ["Draft ends wrongly for 1 fault"]
  })
}

test "batteries can't be tried before the question about burning" with scenarios, test_tabs {
  play(() => {
    (id, wendy) = (load_sample("My screen is blank"), writer())
    before = draft_of(wendy, id)
    tab = wendy.open_tab("/guides/{id}")
    add_try(tab, "", "Replace the batteries (cures 1)")
    expect tab.texts(css(".finding:has(.danger) small"))
      == ["“Scorched terminal” gets here, but needs “Refer to support”. The fault is dangerous."]
    expect tab.texts(css(".node.untested .words")) == ["Replace the batteries"]
    expect score(tab) == ["3 faults", "7 faults", "0 faults", "1 fault"]
    expect publish(wendy, id) fails e and e.message.contains("“Scorched terminal”")
    tab.click("Undo")
    expect draft_of(wendy, id) == before
  })
}

test "a fault that meets two wrong tries is listed with both, wherever it ends"
    with scenarios, test_tabs {
  play(() => {
    (id, wendy) = (load_sample("My screen is blank"), writer())
    tab = wendy.open_tab("/guides/{id}")
    add_try(tab, "ny", "Reset the circuit breaker (cures 1)")
    wait(1s)
    add_try(tab, "ny", "Switch to Heat mode (cures 0)")
    expect score(tab) == ["0 faults", "8 faults", "0 faults", "3 faults"]
    expect tab.texts(css(".fixed")) == ["Fixed: no known fault", "Fixed: 1 fault"]

    tab.click(css("#step-nyn"))
    expect tab.is_visible("It isn't marked as safe to try.")
    expect tab.texts(css(".arrivals a")) == ["Flat batteries", "Tripped breaker", "Loose faceplate"]
    expect tab.texts(css(".arrivals .badge")) == ["Wrong try", "Right remedy", "Wrong try"]

    tab.click("Fault by fault")
    expect tab.texts(css("tbody a"))[..3]
      == ["Flat batteries", "Loose faceplate", "Tripped breaker"]
    expect tab.texts(css("tbody td:nth-child(3)"))[..3] == [
      "Replace the batteries (wrongly tries “Switch to Heat mode”, “Reset the circuit breaker”)",
      "Reseat the thermostat (wrongly tries “Switch to Heat mode”, “Reset the circuit breaker”)",
      "Try: Reset the circuit breaker (wrongly tries “Switch to Heat mode”)",
    ]
    expect publish(wendy, id) fails e
      and e.message
        == "This can't be published, since “Flat batteries” would reach the wrong remedy. It offers “Reset the circuit breaker” where no recorded fault leads."
  })
}

// ## For a customer

test "a customer says whether a try worked, and can change that" with scenarios, test_tabs {
  play(() => {
    id = live_guide(writer(), trying_heat_mode(stock(engineer())))
    tab = open_tab("/help/{id}")
    expect tab.is_visible("Question 1 of at most 2")
    tab.click("No")
    expect tab.texts(css("h2")) == ["Try this: Switch to Heat"] and tab.is_focused(css("h2"))
    expect tab.texts(css(".steps li")) == ["Get ready.", "Switch to Heat, please."]
    expect tab.is_visible("Did that fix it?") and tab.is_visible("Last question")
    tab.click("Yes")
    tab.reload()
    expect tab.is_visible("Thank you for working through this with us.")
    expect tab.count(css(".answers")) == 0
      and tab.texts(css(".so-far strong")) == ["No", "Fixed it"]

    tab.click("Change answer 2")
    tab.click("No")
    expect tab.is_visible("Please contact support") and tab.is_visible("Tried: Switch to Heat")
    expect tab.texts(css(".so-far strong")) == ["No", "Didn't help"]
    expect anonymous().send(Server.help.step(id, 1, each("nyy", "nyn"))).page.answered.is_empty()
  })
}

test "a writer offers the boiler's reset, and a customer tries it" with scenarios, test_tabs {
  play(() => {
    (id, wendy) = (load_sample(), writer())
    names: [Str] = ["Boiler lockout", "Sensor drift", "Lost Wi-Fi", "Failed relay"]
    (fault_table, referred) = (wendy.open_tab("/faults"), "Only sent to support")
    expect statuses(fault_table, names) == [referred, referred, referred, "Handled"]

    tab = wendy.open_tab("/guides/{id}")
    tab.click(css("#step-nnnnn"))
    tab.click("Ask a question here")
    tab.type("Symptom", "Flame icon (2 yes, 2 no)")
    tab.click("Add question")
    tab.click(css("#step-nnnnnn"))
    tab.click("End here")
    add_try(tab, "nnnnny", "Reset the boiler (cures 1)")
    expect score(tab) == ["7 faults", "4 faults", "0 faults", "0 faults"]
    publish_on(tab)
    expect tab.is_visible("Live: edition 2") and open_tab("/").is_visible("At most 7 questions")
    expect becomes_true(
      2s,
      () => statuses(fault_table, names) == ["Handled", referred, referred, "Handled"],
    )

    customer = customer_at(id, five_nos_and_a_flame)
    expect customer.texts(css(".steps li")) == [
      "Hold the boiler's Reset button for five seconds.",
      "Wait ten minutes for the radiators to warm.",
    ]
    expect customer.count(css("main .alert")) == 0
    customer.click("Yes")
    expect customer.is_visible("We're glad that fixed it") and customer.count(css(".answers")) == 0
    customer.back()
    customer.click("No")
    expect customer.is_visible("Please contact support")
    expect customer.texts(css(".so-far li:last-child :is(div, strong)"))
      == ["Tried: Reset the boiler", "Didn't help"]
  })
}

test "a try mends a guide once flat batteries only sometimes show their icon"
    with scenarios, test_tabs {
  play(() => {
    (id, eric, wendy) = (load_sample("My screen is blank"), engineer(), writer())
    (flat_id, _) = fault_named(eric, "Flat batteries")
    change_fault(eric, flat_id, it => it.with_frequency("icon", :sometimes))
    customer = customer_at(id, ["No", "Yes", "No", "No"])
    expect caution_counts(eric) == [1, 1, 0] and customer.is_visible(css(".caution"))

    tab = wendy.open_tab("/guides/{id}")
    add_try(tab, "nynn", "Reset the circuit breaker (cures 0)")
    expect tab.texts(css(".arrivals a")) == ["Flat batteries", "Loose faceplate"]
    expect tab.texts(css(".arrivals .badge")) == ["Wrong try", "Wrong try"]
    expect tab.texts(css("#step-nynn .badge")) == ["2 wrong"] and tab.count(css(".untested")) == 0
    wait(1s)
    tab.click("Change remedy")
    tab.type("Remedy", "Replace the batteries (cures 1)")
    tab.click("Save")
    expect score(tab) == ["3 faults", "8 faults", "0 faults", "0 faults"]
    publish_on(tab)
    expect caution_counts(eric) == [1, 0, 0]
    expect becomes_true(2s, () => customer.texts(css("h2")) == ["Try this: Replace the batteries"])
    expect customer.texts(css(".so-far strong")) == ["No", "Yes", "No", "No"]

    // The customer's "no" was to the batteries, so it doesn't count once the two are swapped.
    customer.click("No")
    expect customer.texts(css("h2")) == ["Reseat the thermostat"]
    expect customer.count(css("main .alert")) == 0
    replace_step(wendy, id, [:no, :yes, :no, :no], attempt("reseat", cure("batteries")))
    publish(wendy, id)
    expect becomes_true(2s, () => customer.texts(css("h2")) == ["Try this: Reseat the thermostat"])
    expect customer.texts(css(".so-far strong")) == ["No", "Yes", "No", "No"]
    expect customer.is_visible(updated)
  })
}
