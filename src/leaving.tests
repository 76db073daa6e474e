// When someone who leaves the page is warned that a change may not have been saved.
import test_server
import test_tabs { BrowserTab, css, wait }
import server/scenarios
import ./account { signed_in }
import ./main { play }
import ./setups { load_sample }
import ./team { draft_of, writer }

// Returns whether the browser asked, and whether the next page warned.
fn reload(tab: BrowserTab) -> (Bool, Bool) {
  tab.reload()
  (
    tab.browser_messages().has("Leave site?"),
    tab.has_text(css("body"), "Your last change may not have been saved before you left."),
  )
}

test "a reload while Undo is showing brings no warning" with scenarios, test_tabs {
  play(() => {
    (id, wendy) = (load_sample(), writer())
    tab = wendy.open_tab("/guides/{id}")
    tab.click(css("#step-nnnnn"))
    tab.click("Suggest the rest")
    wait(3s)
    expect tab.is_visible("Undo")
    expect reload(tab) == (false, false)
    expect tab.texts(css(".node.attempt .words")) == ["Try: Reset the boiler"]
  })
}

test "a change or an Undo that's unanswered does bring a warning" with scenarios, test_tabs {
  presses = each<List<Text>>(["Suggest the rest"], ["Suggest the rest", "Undo"])
  play(() => {
    (id, wendy) = (load_sample(), writer())
    tab = wendy.open_tab("/guides/{id}")
    tab.click(css("#step-nnnnn"))
    for label in presses[..presses.size - 1] { tab.click(label) }
    wait(1s)
    before = draft_of(wendy, id)
    tab.set_network(:lost_request(test_server.every_time))
    tab.click(presses[presses.size - 1])
    expect reload(tab) == (true, true) and draft_of(wendy, id) == before
  })
}

// The last press leaves the page waiting for the person, with a question or a toast.
test "nobody is warned while the server has answered all that they've asked"
    with scenarios, test_tabs {
  (ending, question) = (css("#step-nnnnn"), css("#step-nn"))
  (screen, presses) = each<(Str, List<Text>)>(
    ("guide", [ending, "End here"]),
    ("guide", [ending, "Suggest the rest", "Undo"]),
    ("guide", [ending, "End here", "Suggest the rest", "Undo"]),
    ("guide", [ending, "Suggest the rest", "Publish"]),
    ("guide", [ending, "Suggest the rest", "Publish", "Publish now"]),
    ("guide", [ending, "Suggest the rest", "Editions", "Go back to edition 1"]),
    ("guide", [question, "Remove", "Keep what follows No"]),
    ("guide", [question, "Remove", "Keep neither"]),
    ("guide", [question, "Remove", "Keep neither", "Remove 3 questions"]),
    ("guide", ["More for this guide", "Withdraw from the help site"]),
    ("/guides", ["The temperature looks wrong", "More for this guide", "Delete guide"]),
    ("/faults", ["Failed relay", "Delete fault"]),
    ("/remedies", ["Delete Reset the boiler"]),
  )
  play(() => {
    id = load_sample()
    tab = signed_in("admin").open_tab(if screen == "guide" { "/guides/{id}" } else { screen })
    for target in presses {
      tab.click(target)
      wait(1s)
    }

    expect reload(tab) == (false, false)
  })
}
