// Finding a guide and following it. The faults are those of `stock`, in setups.tests.
import test_tabs { becomes_true, css, open_tab }
import server/scenarios { anonymous }
import ../share/examples { cure, support }
import ./guides
import ./main { play }
import ./screens { caution, customer_at }
import ./setups { good_root, load_sample, stock, to_the_breaker }
import ./team { engineer, live_guide, new_guide, replace_step, withdraw, writer }

test "a customer follows a guide one question at a time, with no account"
    with scenarios, test_tabs {
  play(() => {
    ids = stock(engineer())
    _ = live_guide(writer(), good_root(ids))
    tab = open_tab("/")
    expect tab.is_visible("At most 2 questions")
    tab.click("No heat")
    expect tab.is_visible("Question 1 of at most 2") and tab.texts(css("h2")) == ["{ids.blank}?"]
    tab.click("Yes")
    expect tab.is_visible("Last question") and tab.texts(css("h2")) == ["{ids.icon}?"]
    tab.click("No")
    tab.reload()
    expect tab.texts(css(".steps li")) == ["Get ready.", "Reset the breaker, please."]
    expect tab.texts(css(".so-far strong")) == ["Yes", "No"] and not tab.is_visible(caution)

    tab.back()
    tab.click("Yes")
    expect tab.texts(css("h2")) == ["New batteries"]
    tab.click("Change answer 1")
    tab.click("No")
    expect tab.texts(css("h2")) == ["Switch to Heat"]
  })
}

test "customers find only live guides, as they were published" with scenarios, test_tabs {
  play(() => {
    (ids, wendy) = (stock(engineer()), writer())
    hidden = new_guide(wendy, support, title: "A draft")
    id = live_guide(wendy, support, title: "No heat")
    _ = live_guide(wendy, support, title: "Blank screen")
    replace_step(wendy, id, [], cure(ids.breaker))
    tab = open_tab("/")
    expect tab.texts(css(".tile h2")) == ["Blank screen", "No heat"]
    tab.type("Search the guides", "HEAT no")
    expect tab.texts(css(".tile h2")) == ["No heat"]
    tab.click("No heat")
    expect tab.is_visible("Please contact support")
    expect anonymous().send(Server.help.step(hidden, none, "")) fails e and e.kind is :not_found

    withdraw(wendy, id)
    expect becomes_true(2s, () => tab.is_visible("That guide isn't available."))
  })
}

test "an edit to a remedy shows in a live guide at once, and one to a symptom doesn't"
    with scenarios, test_tabs {
  play(() => {
    (id, eric) = (load_sample("My screen is blank"), engineer())
    customer = customer_at(id, to_the_breaker)
    tab = eric.open_tab("/symptoms")
    tab.click("Edit Blank screen")
    tab.type("Question for customers", "Is it dark?")
    tab.click("Save")
    tab.click("Remedies")
    tab.click("Edit Reset the circuit breaker")
    tab.type("Steps, one on each line", "Open the fuse box.\nFlip the switch.")
    tab.click("Save")

    expect becomes_true(
      2s,
      () => customer.texts(css(".steps li")) == ["Open the fuse box.", "Flip the switch."],
    )
    expect customer.count(css("main .alert")) == 0
    expect customer.texts(css(".so-far div"))[1] == "Is the screen blank?"
    summary = eric.send(Server.guides.list()).first_where(it => it.id == id)
    expect summary?.live_number == 1 and summary?.has_unpublished_changes == false
  })
}

test "an address that makes no sense leads to the first question" with scenarios {
  play(() => {
    id = live_guide(writer(), good_root(stock(engineer())))
    for (edition, answers) in [(some(1), "nn"), (some(1), "y?"), (some(-7), "y"), (none, "y")] {
      visit = anonymous().send(Server.help.step(id, edition, answers))
      expect visit.page.answered.is_empty() and not visit.was_updated
    }
  })
}

test "a double click answers only one question" with scenarios, test_tabs {
  play(() => {
    id = live_guide(writer(), good_root(stock(engineer())))
    tab = open_tab("/help/{id}")
    tab.double_click("Yes")
    expect tab.texts(css(".so-far strong")) == ["Yes"]
  })
}
