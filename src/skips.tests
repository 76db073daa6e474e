// Skipping a try. The cautions that a skip brings are in cautions.tests.
import test_tabs { BrowserTab, css, open_tab }
import server/scenarios { anonymous }
import ./help
import ./main { play }
import ./screens { answers_from, cannot, customer_at, updated }
import ./setups {
  both_skipped, expect_reset_skipped, five_nos, load_sample, offer_the_reset, offer_two_tries,
  stock, trying_heat_mode,
}
import ./team { engineer, live_guide, writer }

test "a customer can skip a try, but not a question" with scenarios, test_tabs {
  play(() => {
    id = live_guide(writer(), trying_heat_mode(stock(engineer())))
    tab = open_tab("/help/{id}")
    expect tab.texts(css(".now button")) == ["Yes", "No"]
    tab.click("No")
    expect tab.texts(css(".now button")) == ["Yes", "No", cannot]
    tab.click(cannot)
    expect tab.is_visible("Please contact support") and tab.is_visible("Skipped: Switch to Heat")
    expect tab.texts(css(".so-far strong")) == ["No", "Not tried"]
    for answers in ["s", "sn", "ys", "nss", "nys", "nsn"] {
      expect anonymous().send(Server.help.step(id, 1, answers)).page.answered.is_empty()
    }
  })
}

test "an address can't skip a question, and an older one leads where it did"
    with scenarios, test_tabs {
  play(() => {
    id = load_sample("My screen is blank")
    customer = open_tab("/help/{id}?edition=1&answers=ns")
    expect customer.texts(css("h2")) == ["Can you smell burning?"]
    expect customer.count(css(".so-far")) == 0 and not customer.is_visible(updated)
    customer.visit("/help/{id}?edition=1&answers=nyny")
    expect customer.texts(css("h2")) == ["Replace the batteries"]
    expect customer.texts(css(".so-far strong")) == ["No", "Yes", "No", "Yes"]
  })
}

// ## One try

fn skip_the_reset(tab: BrowserTab) {
  for answer in five_nos {
    expect tab.texts(css(".now button")) == ["Yes", "No"]
    tab.click(answer)
  }

  expect tab.texts(css(".now button")) == ["Yes", "No", cannot]
  tab.click(cannot)
  expect_reset_skipped(tab)
}

test "a skip is kept by a reload and a copied link, and the preview shows the same"
    with scenarios, test_tabs {
  play(() => {
    wendy = writer()
    id = offer_the_reset(wendy)
    customer = open_tab("/help/{id}")
    skip_the_reset(customer)
    customer.reload()
    expect_reset_skipped(customer)
    expect_reset_skipped(open_tab(customer.address(), browser: "phone"))

    tab = wendy.open_tab("/guides/{id}")
    tab.click("Preview")
    skip_the_reset(tab)
  })
}

test "a skip can be changed like any other answer" with scenarios, test_tabs {
  play(() => {
    customer = open_tab("/help/{offer_the_reset(writer())}")
    skip_the_reset(customer)
    customer.click("Change answer 6")
    expect customer.texts(css("h2")) == ["Try this: Reset the boiler"]
    expect customer.texts(css(".so-far strong")) == ["No", "No", "No", "No", "No"]
    customer.click("No")
    expect customer.texts(css("h2")) == ["Please contact support"]
    expect answers_from(customer, 6) == ["Tried: Reset the boiler", "Didn't help"]
    customer.back()
    customer.click("Yes")
    expect customer.texts(css("h2")) == ["We're glad that fixed it"]

    for _ in 0..2 { customer.back() }
    expect_reset_skipped(customer)
  })
}

// ## Two tries in a row

test "a skip counts as one answer, and every try can be skipped" with scenarios, test_tabs {
  play(() => {
    customer = customer_at(offer_two_tries(writer()), ["No", "Yes", "No"])
    expect customer.is_visible("Question 4 of at most 5")
    customer.click(cannot)
    expect customer.is_visible("Last question") and customer.count(css(".caution")) == 0
    expect customer.texts(css("h2")) == ["Try this: Reseat the thermostat"]
    customer.click("Yes")
    expect customer.texts(css("h2")) == ["We're glad that fixed it"]
    expect answers_from(customer, 4)
      == ["Skipped: Replace the batteries", "Not tried", "Tried: Reseat the thermostat", "Fixed it"]

    customer.back()
    customer.click(cannot)
    expect customer.texts(css("h2")) == ["Please contact support"]
    expect answers_from(customer, 4) == both_skipped
  })
}

test "a double click skips only one try" with scenarios, test_tabs {
  play(() => {
    customer = customer_at(offer_two_tries(writer()), ["No", "Yes", "No"])
    customer.double_click(cannot)
    expect answers_from(customer, 4) == both_skipped[..2]
  })
}
