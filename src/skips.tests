// Skipping a try in the sample's guides.
import test_tabs { becomes_true, BrowserTab, css, open_tab }
import server/scenarios
import ../share/examples { attempt, support }
import ./main { play }
import ./screens { answers_from, cannot, customer_at, updated }
import ./setups {
  expect_reset_skipped, five_nos, load_sample, offer_the_reset, offer_two_tries, publish_with,
}
import ./team { publish, set_summary, writer }

// ## My heating won't come on

fn skip_the_reset(tab: BrowserTab) {
  for answer in five_nos {
    expect tab.texts(css(".now button")) == ["Yes", "No"]
    tab.click(answer)
  }

  expect tab.texts(css(".now button")) == ["Yes", "No", cannot]
  tab.click(cannot)
  expect_reset_skipped(tab)
}

test "a skip is kept by a reload and a copied link, and the preview shows the same"
    with scenarios, test_tabs {
  play(() => {
    wendy = writer()
    id = offer_the_reset(wendy)
    customer = open_tab("/help/{id}")
    skip_the_reset(customer)
    customer.reload()
    expect_reset_skipped(customer)
    expect_reset_skipped(open_tab(customer.address(), browser: "phone"))

    tab = wendy.open_tab("/guides/{id}")
    tab.click("Preview")
    skip_the_reset(tab)
  })
}

test "a skip can be changed like any other answer" with scenarios, test_tabs {
  play(() => {
    customer = open_tab("/help/{offer_the_reset(writer())}")
    skip_the_reset(customer)
    customer.click("Change answer 6")
    expect customer.texts(css("h2")) == ["Try this: Reset the boiler"]
    expect customer.texts(css(".so-far strong")) == ["No", "No", "No", "No", "No"]
    customer.click("No")
    expect customer.texts(css("h2")) == ["Please contact support"]
    expect answers_from(customer, 6) == ["Tried: Reset the boiler", "Didn't help"]
    customer.back()
    customer.click("Yes")
    expect customer.texts(css("h2")) == ["We're glad that fixed it"]

    for _ in 0..2 { customer.back() }
    expect_reset_skipped(customer)
  })
}

// ## My screen is blank

const both_skipped: List<Text> = [
  "Skipped: Replace the batteries",
  "Not tried",
  "Skipped: Reseat the thermostat",
  "Not tried",
]

test "a skip counts as one answer, and every try can be skipped" with scenarios, test_tabs {
  play(() => {
    customer = customer_at(offer_two_tries(writer()), ["No", "Yes", "No"])
    expect customer.is_visible("Question 4 of at most 5")
    customer.click(cannot)
    expect customer.is_visible("Last question") and customer.count(css(".caution")) == 0
    expect customer.texts(css("h2")) == ["Try this: Reseat the thermostat"]
    customer.click("Yes")
    expect customer.texts(css("h2")) == ["We're glad that fixed it"]
    expect answers_from(customer, 4)
      == ["Skipped: Replace the batteries", "Not tried", "Tried: Reseat the thermostat", "Fixed it"]

    customer.back()
    customer.click(cannot)
    expect customer.texts(css("h2")) == ["Please contact support"]
    expect answers_from(customer, 4) == both_skipped
  })
}

test "a double click skips only one try" with scenarios, test_tabs {
  play(() => {
    customer = customer_at(offer_two_tries(writer()), ["No", "Yes", "No"])
    customer.double_click(cannot)
    expect answers_from(customer, 4) == both_skipped[..2]
  })
}

test "skips are kept by a new edition, until their tries are swapped" with scenarios, test_tabs {
  play(() => {
    wendy = writer()
    id = offer_two_tries(wendy)
    customer = customer_at(id, ["No", "Yes", "No", cannot, cannot])
    set_summary(wendy, id, "Dark.")
    publish(wendy, id)
    expect becomes_true(2s, () => customer.is_visible(updated))
    expect customer.texts(css("h2")) == ["Please contact support"]
    expect answers_from(customer, 4) == both_skipped

    _ = publish_with(wendy, id, "nyn", attempt("reseat", attempt("batteries", support)))
    expect becomes_true(2s, () => customer.texts(css("h2")) == ["Try this: Reseat the thermostat"])
    expect customer.texts(css(".so-far strong")) == ["No", "Yes", "No"]
  })
}

test "an address can't skip a question, and an older one leads where it did"
    with scenarios, test_tabs {
  play(() => {
    id = load_sample("My screen is blank")
    customer = open_tab("/help/{id}?edition=1&answers=ns")
    expect customer.texts(css("h2")) == ["Can you smell burning?"]
    expect customer.count(css(".so-far")) == 0 and not customer.is_visible(updated)
    customer.visit("/help/{id}?edition=1&answers=nyny")
    expect customer.texts(css("h2")) == ["Replace the batteries"]
    expect customer.texts(css(".so-far strong")) == ["No", "Yes", "No", "Yes"]
  })
}
