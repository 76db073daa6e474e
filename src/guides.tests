// The chart, the findings and the list of guides. The faults are those of `stock`, in setups.tests.
import test_tabs { becomes_true, css }
import server/scenarios
import ../share/examples { ask, cure, support, unfinished }
import ./main { play }
import ./screens { score }
import ./setups { flawed_root, good_root, stock }
import ./team { add_fault, engineer, live_guide, new_guide, replace_step, writer }

test "the chart shows each step in its cell, with the faults that reach it"
    with scenarios, test_tabs {
  play(() => {
    (ids, wendy) = (stock(engineer()), writer())
    tab = wendy.open_tab("/guides/{new_guide(wendy, flawed_root(ids))}")
    expect tab.texts(css(".node .ending")) == ["Reset the breaker", "New batteries", "Unfinished"]
    expect tab.texts(css(".node .count"))
      == ["3 faults", "2 faults", "2 faults", "1 fault", "1 fault"]
    expect tab.texts(css(".node .badge")) == ["1 wrong"] and tab.is_visible(css("#step-yy.wrong"))

    // "Yes" goes across, and "no" goes down, below all that follows the "yes".
    [first, y, yy, yn, n] = tab.bounding_boxes(css(".node")) else panic("there are five steps")
    expect first.y == y.y and y.y == yy.y and first.x < y.x < yy.x
    expect yn.x == y.x and n.x == first.x and y.y < yn.y < n.y
  })
}

test "the score and the findings say where each fault ends up" with scenarios, test_tabs {
  play(() => {
    (ids, wendy) = (stock(engineer()), writer())
    tab = wendy.open_tab("/guides/{new_guide(wendy, flawed_root(ids))}")
    expect tab.texts(css(".score dt"))
      == ["Right remedy", "Sent to support", "Unfinished", "Wrong ending"]
    expect score(tab) == ["1 fault", "0 faults", "1 fault", "1 fault"]
    expect tab.texts(css(".finding strong"))
      == ["Wrong ending: Reset the breaker", "Unfinished branch"]
    expect tab.is_visible("“Flat batteries” ends here, but needs “New batteries”.")
    expect not tab.is_visible("Every fault reaches its own remedy, or support.")
  })
}

test "a pointless question is shown, though the draft passes" with scenarios, test_tabs {
  play(() => {
    (ids, wendy) = (stock(engineer()), writer())
    root = ask(ids.blank, support, ask(ids.icon, support, cure(ids.heat_mode)))
    tab = wendy.open_tab("/guides/{new_guide(wendy, root)}")
    expect tab.texts(css(".finding small")) == ["Every fault that gets here answers no."]
    expect tab.texts(css("#step-n .badge")) == ["Pointless"]
    expect tab.is_visible("Every fault reaches its own remedy, or support.")
  })
}

test "an open draft is tested again as soon as an engineer adds a fault" with scenarios, test_tabs {
  play(() => {
    (eric, wendy) = (engineer(), writer())
    ids = stock(eric)
    tab = wendy.open_tab("/guides/{new_guide(wendy, good_root(ids))}")
    expect tab.count(css(".finding")) == 0
    _ = add_fault(eric, Fault { name: "Burnt relay", always: [ids.cold] })
    expect becomes_true(
      2s,
      () => tab.texts(css(".finding strong"))
        == ["Wrong ending: Switch to Heat", "Can't tell apart: Wrong mode and Burnt relay"],
    )
  })
}

test "the list says how each draft does, in the order of their titles" with scenarios, test_tabs {
  play(() => {
    (ids, wendy) = (stock(engineer()), writer())
    edited = live_guide(wendy, support, title: "C")
    replace_step(wendy, edited, [], cure(ids.breaker))
    _ = live_guide(wendy, good_root(ids), title: "A")
    _ = new_guide(wendy, ask(ids.cold, support, unfinished), title: "b")
    tab = wendy.open_tab("/guides")
    expect tab.texts(css(".tile h2")) == ["A", "b", "C"]
    expect tab.texts(css(".tile .status"))
      == ["Draft passes", "Draft is unfinished", "Draft ends wrongly for 2 faults"]
    expect tab.texts(css(".tile .badge"))
      == ["Live: edition 1", "Not live", "Live: edition 1", "Unpublished changes"]
    expect tab.has_text(css(".tile:first-child small"), "2 questions · wendy")
  })
}

test "each fault's result is listed, worst first, and can be traced" with scenarios, test_tabs {
  play(() => {
    (ids, wendy) = (stock(engineer()), writer())
    tab = wendy.open_tab("/guides/{new_guide(wendy, flawed_root(ids))}")
    tab.click("Fault by fault")
    expect tab.texts(css("tbody a")) == ["Flat batteries", "Wrong mode", "Tripped breaker"]
    expect tab.texts(css("tbody td:nth-child(3)"))
      == ["Reset the breaker, or New batteries", "Unfinished", "Reset the breaker"]
    expect tab.texts(css("tbody .badge")) == ["Wrong ending", "Unfinished", "Right remedy"]
    tab.click("Trace Tripped breaker")
    expect tab.texts(css(".node:not(.faded) .words"))
      == ["{ids.blank}?", "{ids.cold}?", "Reset the breaker"]
    tab.type("Trace a fault", "Flat batteries")
    expect tab.texts(css(".node.faded .words")) == ["Unfinished"]
  })
}
