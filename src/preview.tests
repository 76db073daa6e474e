// Answering a draft as a customer would. Its cautions are in cautions_for_staff.tests.
import test_tabs { becomes_true, css }
import server/scenarios
import ../share/examples { ask, attempt, cure, support, unfinished }
import ./main { play }
import ./screens { cannot }
import ./setups { flawed_root, stock }
import ./team { engineer, live_guide, new_guide, replace_step, writer }

test "a draft can be previewed as a customer would see it" with scenarios, test_tabs {
  play(() => {
    (ids, wendy) = (stock(engineer()), writer())
    tab = wendy.open_tab("/guides/{new_guide(wendy, flawed_root(ids))}")
    tab.click("Preview")
    tab.click("No")
    expect tab.is_visible("This branch hasn't been written yet.")
    tab.click("Change answer 1")
    tab.click("Yes")
    tab.click("No")
    expect tab.texts(css("dialog .steps li")) == ["Get ready.", "New batteries, please."]
  })
}

test "a try can be previewed, and compared with an edition" with scenarios, test_tabs {
  play(() => {
    (ids, wendy) = (stock(engineer()), writer())
    id = live_guide(wendy, support)
    replace_step(wendy, id, [], attempt(ids.breaker, unfinished))
    tab = wendy.open_tab("/guides/{id}")
    expect tab.is_visible("Nothing follows “No” to “Try: Reset the breaker”")
    tab.click("Preview")
    expect tab.texts(css("dialog .steps li")) == ["Get ready.", "Reset the breaker, please."]
    tab.click("Yes")
    expect tab.is_visible("We're glad that fixed it")
    tab.click("Change answer 1")
    tab.click("No")
    expect tab.is_visible("This branch hasn't been written yet.")
    tab.click("Close the preview")
    tab.click("Editions")
    expect tab.has_text(css(".editions"), "Try: Reset the breaker")
      and tab.has_text(css(".editions"), "No: Unfinished")
  })
}

test "the preview never lists an answer under a try that it wasn't given to"
    with scenarios, test_tabs {
  play(() => {
    (ids, wendy, will) = (stock(engineer()), writer(), writer("will"))
    id = new_guide(wendy, attempt(ids.batteries, attempt(ids.breaker, support)))
    tab = wendy.open_tab("/guides/{id}")
    tab.click("Preview")
    tab.click(cannot)
    tab.click("No")
    replace_step(will, id, [:no, :no], cure(ids.heat_mode))
    expect becomes_true(2s, () => tab.texts(css("dialog h2")) == ["Switch to Heat"])
    expect tab.texts(css(".so-far div")) == ["Skipped: New batteries", "Tried: Reset the breaker"]

    other = each(
      attempt(ids.breaker, attempt(ids.batteries, support)),
      ask(ids.blank, support, attempt(ids.breaker, support)),
    )
    replace_step(will, id, [], other)
    expect becomes_true(2s, () => tab.is_visible("Another writer has removed this step."))
    expect tab.count(css(".so-far")) == 0
    tab.click("Start again")
    expect tab.is_visible("Question 1 of at most 2")
  })
}
