// What the workshop shows of a guide. The faults are those of `stock`, in setups.tests.
import test_tabs { becomes_true, css }
import server/scenarios
import ../share/examples { ask, attempt, cure, support, unfinished }
import ./main { play }
import ./screens { cannot, customer_at, publish_on, score }
import ./setups { flawed_root, good_root, load_sample, stock, trying_batteries }
import ./team {
  add_fault, change_fault, delete_fault, engineer, fault_named, live_guide, mark_dangerous,
  mark_safe, new_guide, publish, replace_step, set_summary, writer,
}

test "the chart shows each step in its cell, with the faults that reach it"
    with scenarios, test_tabs {
  play(() => {
    (ids, wendy) = (stock(engineer()), writer())
    tab = wendy.open_tab("/guides/{new_guide(wendy, flawed_root(ids))}")
    expect tab.texts(css(".node .ending")) == ["Reset the breaker", "New batteries", "Unfinished"]
    expect tab.texts(css(".node .count"))
      == ["3 faults", "2 faults", "2 faults", "1 fault", "1 fault"]
    expect tab.texts(css(".node .badge")) == ["1 wrong"] and tab.is_visible(css("#step-yy.wrong"))

    // "Yes" goes across, and "no" goes down, below all that follows the "yes".
    [first, y, yy, yn, n] = tab.bounding_boxes(css(".node")) else panic("there are five steps")
    expect first.y == y.y and y.y == yy.y and first.x < y.x < yy.x
    expect yn.x == y.x and n.x == first.x and y.y < yn.y < n.y
  })
}

test "the score and the findings say where each fault ends up" with scenarios, test_tabs {
  play(() => {
    (ids, wendy) = (stock(engineer()), writer())
    tab = wendy.open_tab("/guides/{new_guide(wendy, flawed_root(ids))}")
    expect tab.texts(css(".score dt"))
      == ["Right remedy", "Sent to support", "Unfinished", "Wrong ending"]
    expect score(tab) == ["1 fault", "0 faults", "1 fault", "1 fault"]
    expect tab.texts(css(".finding strong"))
      == ["Wrong ending: Reset the breaker", "Unfinished branch"]
    expect tab.is_visible("“Flat batteries” ends here, but needs “New batteries”.")
    expect not tab.is_visible("Every fault reaches its own remedy, or support.")
  })
}

test "a pointless question is shown, though the draft passes" with scenarios, test_tabs {
  play(() => {
    (ids, wendy) = (stock(engineer()), writer())
    root = ask(ids.blank, support, ask(ids.icon, support, cure(ids.heat_mode)))
    tab = wendy.open_tab("/guides/{new_guide(wendy, root)}")
    expect tab.texts(css(".finding small")) == ["Every fault that gets here answers no."]
    expect tab.texts(css("#step-n .badge")) == ["Pointless"]
    expect tab.is_visible("Every fault reaches its own remedy, or support.")
  })
}

test "an open draft is tested again as soon as an engineer adds a fault" with scenarios, test_tabs {
  play(() => {
    (eric, wendy) = (engineer(), writer())
    ids = stock(eric)
    tab = wendy.open_tab("/guides/{new_guide(wendy, good_root(ids))}")
    expect tab.count(css(".finding")) == 0
    _ = add_fault(eric, Fault { name: "Burnt relay", always: [ids.cold] })
    expect becomes_true(
      2s,
      () => tab.texts(css(".finding strong"))
        == ["Wrong ending: Switch to Heat", "Can't tell apart: Wrong mode and Burnt relay"],
    )
  })
}

test "the list says how each draft does, in the order of their titles" with scenarios, test_tabs {
  play(() => {
    (ids, wendy) = (stock(engineer()), writer())
    edited = live_guide(wendy, support, title: "C")
    replace_step(wendy, edited, [], cure(ids.breaker))
    _ = live_guide(wendy, good_root(ids), title: "A")
    _ = new_guide(wendy, ask(ids.cold, support, unfinished), title: "b")
    tab = wendy.open_tab("/guides")
    expect tab.texts(css(".tile h2")) == ["A", "b", "C"]
    expect tab.texts(css(".tile .status"))
      == ["Draft passes", "Draft is unfinished", "Draft ends wrongly for 2 faults"]
    expect tab.texts(css(".tile .badge"))
      == ["Live: edition 1", "Not live", "Live: edition 1", "Unpublished changes"]
    expect tab.has_text(css(".tile:first-child small"), "2 questions · wendy")
  })
}

test "the list tells of a draft's untested endings before its unfinished branches"
    with scenarios, test_tabs {
  play(() => {
    (ids, wendy) = (stock(engineer()), writer())
    unreached = ask(ids.cold, cure(ids.breaker), cure(ids.breaker))
    _ = new_guide(
      wendy,
      ask(ids.blank, each(support, unfinished), ask(ids.icon, unreached, support)),
    )
    tab = wendy.open_tab("/guides")
    expect tab.texts(css(".tile .status")) == ["Draft has 2 untested endings"]
    expect tab.texts(css(".tile .badge")) == ["Not live"]
  })
}

test "each fault's result is listed, worst first, and can be traced" with scenarios, test_tabs {
  play(() => {
    (ids, wendy) = (stock(engineer()), writer())
    tab = wendy.open_tab("/guides/{new_guide(wendy, flawed_root(ids))}")
    tab.click("Fault by fault")
    expect tab.texts(css("tbody a")) == ["Flat batteries", "Wrong mode", "Tripped breaker"]
    expect tab.texts(css("tbody td:nth-child(3)"))
      == ["Reset the breaker, or New batteries", "Unfinished", "Reset the breaker"]
    expect tab.texts(css("tbody .badge")) == ["Wrong ending", "Unfinished", "Right remedy"]
    tab.click("Trace Tripped breaker")
    expect tab.texts(css(".node:not(.faded) .words"))
      == ["{ids.blank}?", "{ids.cold}?", "Reset the breaker"]
    tab.type("Trace a fault", "Flat batteries")
    expect tab.texts(css(".node.faded .words")) == ["Unfinished"]
  })
}

test "a draft can be previewed as a customer would see it" with scenarios, test_tabs {
  play(() => {
    (ids, wendy) = (stock(engineer()), writer())
    tab = wendy.open_tab("/guides/{new_guide(wendy, flawed_root(ids))}")
    tab.click("Preview")
    tab.click("No")
    expect tab.is_visible("This branch hasn't been written yet.")
    tab.click("Change answer 1")
    tab.click("Yes")
    tab.click("No")
    expect tab.texts(css("dialog .steps li")) == ["Get ready.", "New batteries, please."]
  })
}

// ## Tries

test "a try has a row of its own on the chart, and a traced fault stops or goes on there"
    with scenarios, test_tabs {
  play(() => {
    (eric, wendy) = (engineer(), writer())
    ids = stock(eric)
    mark_safe(eric, ids.batteries, true)
    tab = wendy.open_tab("/guides/{new_guide(wendy, trying_batteries(ids))}")
    expect tab.texts(css(".node.attempt .words")) == ["Try: New batteries"]
    expect tab.texts(css(".node .count")) == ["3 faults", "2 faults", "1 fault", "1 fault"]
    [first, y, fixed, yn, n] = tab.bounding_boxes(css(".node, .fixed")) else panic("there are five")
    expect first.y == y.y and first.x < y.x < fixed.x and yn.x == y.x and fixed.y < yn.y < n.y

    tab.type("Trace a fault", "Flat batteries")
    expect tab.texts(css(".node.faded .words")) == ["Reset the breaker", "Switch to Heat"]
    expect tab.texts(css(".fixed:not(.faded)")) == ["Fixed: 1 fault"]
    tab.type("Trace a fault", "Tripped breaker")
    expect tab.texts(css(".node.faded .words, .fixed.faded"))
      == ["Fixed: 1 fault", "Switch to Heat"]
    tab.click(css("#step-y"))
    expect tab.texts(css(".arrivals .badge")) == ["Right remedy", "Goes on"]
    tab.click("Fault by fault")
    expect tab.texts(css("tbody td:nth-child(3)"))
      == ["Try: New batteries", "Reset the breaker", "Switch to Heat"]
  })
}

test "the finding says why a try is wrong" with scenarios, test_tabs {
  (is_safe, is_dangerous, why) = each(
    (false, false, "This remedy isn't safe to try."),
    (true, true, "The fault is dangerous."),
    (false, true, "The fault is dangerous, and this remedy isn't safe to try."),
  )
  play(() => {
    (eric, wendy) = (engineer(), writer())
    ids = stock(eric)
    mark_safe(eric, ids.batteries, is_safe)
    mark_dangerous(eric, "Tripped breaker", is_dangerous)
    tab = wendy.open_tab("/guides/{new_guide(wendy, trying_batteries(ids))}")
    expect tab.texts(css(".finding strong")) == ["Wrong try: New batteries"]
    expect tab.texts(css(".finding small"))
      == ["“Tripped breaker” gets here, but needs “Reset the breaker”. {why}"]
    expect score(tab) == ["2 faults", "0 faults", "0 faults", "1 fault"]
    expect tab.texts(css("#step-y.wrong .badge")) == ["1 wrong"] and tab.is_disabled("Publish")
    tab.click(css("button.finding"))
    expect tab.texts(css(".arrivals .badge")) == ["Right remedy", "Wrong try"]
    tab.click("Fault by fault")
    expect tab.texts(css("tbody td:nth-child(3)"))[0]
      == "Reset the breaker (wrongly tries “New batteries”)"
    tab.visit("/guides")
    expect tab.texts(css(".tile .status")) == ["Draft ends wrongly for 1 fault"]
  })
}

test "untested tries are counted with untested endings, and named in the refusal"
    with scenarios, test_tabs {
  play(() => {
    (eric, wendy) = (engineer(), writer())
    ids = stock(eric)
    mark_safe(eric, ids.batteries, true)
    (next, counted, reason) = each(
      (support, "1 untested try", "a try is untested."),
      (
        ask(ids.icon, cure(ids.breaker), support),
        "2 untested endings and tries",
        "an ending is untested. It offers “Reset the breaker” where no recorded fault leads.",
      ),
    )
    id = new_guide(wendy, ask(ids.blank, support, attempt(ids.batteries, next)))
    expect publish(wendy, id) fails e
      and e.message
        == "This can't be published while {reason} It tries “New batteries” where that cures no recorded fault."
    tab = wendy.open_tab("/guides/{id}")
    expect tab.is_visible("Untested try: New batteries") and tab.is_disabled("Publish")
    expect tab.texts(css("#step-n.untested .badge")) == ["Untested"]
    tab.visit("/guides")
    expect tab.texts(css(".tile .status")) == ["Draft has {counted}"]
  })
}

test "a try can be previewed, and compared with an edition" with scenarios, test_tabs {
  play(() => {
    (ids, wendy) = (stock(engineer()), writer())
    id = live_guide(wendy, support)
    replace_step(wendy, id, [], attempt(ids.breaker, unfinished))
    tab = wendy.open_tab("/guides/{id}")
    expect tab.is_visible("Nothing follows “No” to “Try: Reset the breaker”")
    tab.click("Preview")
    expect tab.texts(css("dialog .steps li")) == ["Get ready.", "Reset the breaker, please."]
    tab.click("Yes")
    expect tab.is_visible("We're glad that fixed it")
    tab.click("Change answer 1")
    tab.click("No")
    expect tab.is_visible("This branch hasn't been written yet.")
    tab.click("Close the preview")
    tab.click("Editions")
    expect tab.has_text(css(".editions"), "Try: Reset the breaker")
      and tab.has_text(css(".editions"), "No: Unfinished")
  })
}

test "the preview never lists an answer under a try that it wasn't given to"
    with scenarios, test_tabs {
  play(() => {
    (ids, wendy, will) = (stock(engineer()), writer(), writer("will"))
    id = new_guide(wendy, attempt(ids.batteries, attempt(ids.breaker, support)))
    tab = wendy.open_tab("/guides/{id}")
    tab.click("Preview")
    tab.click(cannot)
    tab.click("No")
    replace_step(will, id, [:no, :no], cure(ids.heat_mode))
    expect becomes_true(2s, () => tab.texts(css("dialog h2")) == ["Switch to Heat"])
    expect tab.texts(css(".so-far div")) == ["Skipped: New batteries", "Tried: Reset the breaker"]

    other = each(
      attempt(ids.breaker, attempt(ids.batteries, support)),
      ask(ids.blank, support, attempt(ids.breaker, support)),
    )
    replace_step(will, id, [], other)
    expect becomes_true(2s, () => tab.is_visible("Another writer has removed this step."))
    expect tab.count(css(".so-far")) == 0
    tab.click("Start again")
    expect tab.is_visible("Question 1 of at most 2")
  })
}

// ## With the sample

test "a remedy that no fault reaches is marked, and has to be mended before it's published"
    with scenarios, test_tabs {
  play(() => {
    (_, wendy) = (load_sample(), writer())
    id = new_guide(wendy, ask("smell", ask("wifi", cure("reconnect"), support), support))
    tab = wendy.open_tab("/guides/{id}")
    expect tab.texts(css(".node.untested .ending")) == ["Reconnect to Wi-Fi"]
    expect tab.texts(css("#step-yy .badge")) == ["Untested"]
    expect score(tab) == ["0 faults", "11 faults", "0 faults", "0 faults"]
    expect tab.is_visible("No fault ends here, so it needs a referral or a recorded fault.")
    expect not tab.is_visible("Every fault reaches its own remedy, or support.")
    expect tab.is_disabled("Publish")
    expect publish(wendy, id) fails e and e.message.contains("“Reconnect to Wi-Fi”")

    tab.click(css("#step-yy"))
    if each(true, false) {
      tab.click("Suggest the rest")
    } else {
      tab.type("Ending", "Refer to support")
      tab.click("End here")
    }

    expect tab.texts(css("#step-yy .ending")) == ["Refer to support"]
    publish_on(tab)
    expect tab.is_visible("Live: edition 1")
  })
}

test "an ending isn't untested if a fault sometimes reaches it, or wrongly does"
    with scenarios, test_tabs {
  play(() => {
    (id, eric) = (load_sample("The temperature looks wrong"), engineer())
    tab = writer().open_tab("/guides/{id}")
    expect tab.texts(css(".node.untested .ending")) == ["Reconnect to Wi-Fi"]
    (fault_id, _) = fault_named(eric, "Lost Wi-Fi")
    change_fault(eric, fault_id, it => it.with_frequency("reading", :sometimes))
    expect becomes_true(2s, () => tab.count(css(".node.untested")) == 0)

    tab.click(css("#step-ny"))
    tab.type("Ending", "Reseat the thermostat")
    tab.click("End here")
    expect tab.is_visible("“Forgotten hold” ends here, but needs “Cancel the hold”.")
    expect tab.texts(css("#step-ny .badge")) == ["1 wrong"]
    expect tab.count(css(".node.untested")) == 0
  })
}

test "a live ending that loses its fault stays live, and only staff are told"
    with scenarios, test_tabs {
  play(() => {
    (id, eric, wendy) = (load_sample(), engineer(), writer())
    (fault_id, wrong_mode) = fault_named(eric, "Wrong mode")
    delete_fault(eric, fault_id)
    customer = customer_at(id, ["No", "No", "Yes"])
    expect customer.texts(css("h2")) == ["Switch to Heat mode"]
    expect customer.count(css("main .alert")) == 0
    expect not customer.received_text().contains("live_untested")

    list = eric.open_tab("/guides")
    expect list.texts(css(".tile .badge"))
      == ["Live: edition 1", "1 untested ending live", "Live: edition 1", "Not live"]
    set_summary(wendy, id, "Brr.")
    expect wendy.open_tab("/guides/{id}").is_disabled("Publish")
    expect publish(wendy, id) fails e and e.message.contains("“Switch to Heat mode”")

    _ = add_fault(eric, wrong_mode)
    expect becomes_true(2s, () => not list.has_text(css(".tiles"), "untested"))
    publish(wendy, id)
    expect becomes_true(
      2s,
      () => list.texts(css(".tile .badge")) == ["Live: edition 2", "Live: edition 1", "Not live"],
    )
  })
}
