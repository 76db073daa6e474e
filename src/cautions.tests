// Where a customer is shown a caution, and what it says.
import test_tabs { becomes_true, css, open_tab }
import server/scenarios { anonymous, kill, start }
import ../share/examples { ask, attempt, cure, support }
import ../share/fault { Fault }
import ../share/support_contact
import ./help
import ./main { play }
import ./screens { cannot, caution, customer_at, preview_at }
import ./setups {
  expect_reset_skipped, five_nos, five_nos_and_a_flame, good_root, load_sample, offer_the_reset,
  offer_the_reset_after_a_flame, offer_two_tries, publish_with, record_live_wire, stock,
  to_the_breaker,
}
import ./team {
  add_fault, caution_counts, change_fault, delete_fault, engineer, fault_named, fault_of,
  live_guide, mark_dangerous, mark_safe, publish, replace_step, set_contact, writer,
}

// ## On an ending

// Returns which of the three endings of `good_root` have a caution.
fn cautioned(id: Str) -> List<Text> {
  var paths: List<Text> = ["yy", "yn", "n"]
  paths.filter(path => anonymous().send(Server.help.step(id, 1, path)).page.has_caution)
}

test "a caution appears on an open ending when an engineer adds a fault" with scenarios, test_tabs {
  play(() => {
    eric = engineer()
    ids = stock(eric)
    id = live_guide(writer(), good_root(ids))
    tab = open_tab("/help/{id}")
    tab.click("No")
    _ = add_fault(eric, Fault { name: "Burnt relay", always: [ids.cold] })
    expect becomes_true(2s, () => tab.is_visible(caution))
    expect not tab.received_text().contains("Burnt relay")
    kill()
    start([])
    expect cautioned(id) == ["n"]
  })
}

test "cautions follow a fault as it's changed and deleted" with scenarios {
  play(() => {
    eric = engineer()
    ids = stock(eric)
    id = live_guide(writer(), good_root(ids))
    expect cautioned(id).is_empty()

    flat = fault_of(eric, ids.flat)
    vaguer = flat.with_frequency(ids.icon, :sometimes).with_frequency(ids.blank, :sometimes)
    change_fault(eric, ids.flat, _ => copy vaguer)
    expect cautioned(id) == ["yn", "n"]
    change_fault(eric, ids.flat, _ => Fault { ..flat, remedy_id: ids.breaker })
    expect cautioned(id) == ["yy"]
    delete_fault(eric, ids.flat)
    expect cautioned(id).is_empty()
  })
}

test "the page draws a caution on just the ending that needs one" with scenarios, test_tabs {
  play(() => {
    eric = engineer()
    ids = stock(eric)
    id = live_guide(writer(), good_root(ids))
    _ = add_fault(eric, Fault { name: "Cut wire", always: [ids.blank] })
    tab = open_tab("/help/{id}")
    for (answers, heading) in [
      ("", "{ids.blank}?"),
      ("y", "{ids.icon}?"),
      ("yy", "New batteries"),
      ("yn", "Reset the breaker"),
      ("n", "Switch to Heat"),
    ] {
      tab.visit("/help/{id}?edition=1&answers={answers}")
      expect tab.texts(css("h2")) == [heading] and tab.is_visible(caution) == (answers == "yn")
    }
  })
}

test "a caution stays until the mended guide is published" with scenarios {
  play(() => {
    (eric, wendy) = (engineer(), writer())
    ids = stock(eric)
    id = live_guide(wendy, good_root(ids))
    _ = add_fault(eric, Fault { name: "Burnt relay", always: [ids.cold] })
    replace_step(wendy, id, [:no], support)
    expect cautioned(id) == ["n"]
    publish(wendy, id)
    expect cautioned(id).is_empty()
  })
}

// ## On a try

test "either mark brings the same caution to an open try, and clears it" with scenarios, test_tabs {
  play(() => {
    (eric, wendy) = (engineer(), writer())
    id = offer_the_reset_after_a_flame(wendy)
    customer = customer_at(id, five_nos_and_a_flame)
    mark_safe(eric, "boiler", false)
    expect becomes_true(2s, () => customer.is_visible(caution))
    expect customer.texts(css(".caution:has(+ .steps) .words")) == [support_contact.sample]
    for answers in ["nnnnnyn", "nnnnnyy"] {
      expect not anonymous().send(Server.help.step(id, 2, answers)).page.has_caution
    }

    unmarked = anonymous().post_call(Server.help.step(id, 2, "nnnnny")).body
    tab = wendy.open_tab("/guides")
    expect tab.texts(css(".tile .badge.warning")) == ["1 caution"]
    tab.click("My heating won't come on")
    expect tab.has_text(css(".live-cautions"), "Customers see a caution on 1 try.")
    expect tab.texts(css(".live-cautions p"))
      == ["Try: Reset the boiler is wrong for “Failed relay”."]

    mark_safe(eric, "boiler", true)
    expect becomes_true(2s, () => not customer.is_visible(caution))
    mark_dangerous(eric, "Failed relay", true)
    expect becomes_true(2s, () => customer.is_visible(caution))
    expect anonymous().post_call(Server.help.step(id, 2, "nnnnny")).body == unmarked

    mark_dangerous(eric, "Failed relay", false)
    mark_dangerous(eric, "Boiler lockout", true)
    expect becomes_true(2s, () => not customer.is_visible(caution))
    expect caution_counts(wendy) == [0, 0, 0]
    for secret in ["is_safe_to_try", "is_dangerous", "Failed relay"] {
      expect not customer.received_text().contains(secret)
    }
  })
}

test "a try that has a caution can be skipped" with scenarios, test_tabs {
  play(() => {
    id = offer_the_reset(writer())
    mark_safe(engineer(), "boiler", false)
    customer = customer_at(id, five_nos)
    expect customer.is_visible(caution)
    expect customer.texts(css(".now button")) == ["Yes", "No", cannot]
    customer.click(cannot)
    expect_reset_skipped(customer)
    expect customer.texts(css(".contact p")) == [support_contact.sample]
    expect not customer.is_visible(caution)
  })
}

// ## After a skip

test "a customer who may have skipped their own remedy is cautioned at the next"
    with scenarios, test_tabs {
  play(() => {
    eric = engineer()
    ids = stock(eric)
    mark_safe(eric, ids.batteries, true)
    id = live_guide(writer(), ask(ids.blank, attempt(ids.batteries, cure(ids.breaker)), support))
    tab = open_tab("/help/{id}")
    tab.click("Yes")
    tab.click(cannot)
    expect tab.texts(css("h2")) == ["Reset the breaker"] and tab.is_visible(caution)
    expect not tab.received_text().contains("Flat batteries")
    tab.back()
    tab.click("No")
    expect tab.texts(css("h2")) == ["Reset the breaker"] and not tab.is_visible(caution)
  })
}

test "a skip leads on to a question, and to a caution only if its fault could get there"
    with scenarios, test_tabs {
  play(() => {
    (id, eric) = (load_sample(), engineer())
    step = attempt("boiler", ask("reading", cure("calibrate"), support))
    expect publish_with(writer(), id, "nnnnn", step)
      == ["8 faults", "3 faults", "0 faults", "0 faults"]
    customer = customer_at(id, five_nos)
    customer.click(cannot)
    expect customer.texts(css("h2")) == ["reading?"]
    customer.click("Yes")
    expect customer.texts(css("h2")) == ["Calibrate the sensor"]
    expect customer.count(css(".caution")) == 0

    (lockout_id, _) = fault_named(eric, "Boiler lockout")
    change_fault(eric, lockout_id, it => it.with_frequency("reading", :sometimes))
    expect becomes_true(2s, () => customer.is_visible(caution))
    customer.click("Change answer 6")
    customer.click("No")
    customer.click("Yes")
    expect customer.texts(css("h2")) == ["Calibrate the sensor"]
    expect customer.count(css(".caution")) == 0
  })
}

test "someone who skips a dangerous fault's remedy is cautioned at the next try"
    with scenarios, test_tabs {
  play(() => {
    id = offer_two_tries(writer())
    mark_dangerous(engineer(), "Flat batteries", true)
    for (answer, has_caution) in [(cannot, true), ("No", false)] {
      customer = customer_at(id, ["No", "Yes", "No", answer])
      expect customer.texts(css("h2")) == ["Try this: Reseat the thermostat"]
      expect customer.is_visible(caution) == has_caution
    }
  })
}

// ## What a caution says

test "an ending's caution says to contact support first, whichever fault brought it"
    with scenarios, test_tabs {
  play(() => {
    (id, eric) = (load_sample("My screen is blank"), engineer())
    record_live_wire(eric)
    customer = customer_at(id, to_the_breaker)
    expect customer.texts(css("h2")) == ["Reset the circuit breaker"]
    expect customer.texts(css(".caution:has(+ .steps) strong")) == [caution]
    for words in ["Call 555 0100", "may not help", "may not be safe"] {
      expect customer.has_text(css(".caution"), words)
    }

    expect preview_at(writer(), id, to_the_breaker).texts(css(".now"))
      == customer.texts(css(".now"))

    while_dangerous = customer.screen()
    mark_dangerous(eric, "Live wire", false)
    customer.reload()
    expect customer.screen() == while_dangerous

    set_contact("")
    expect becomes_true(2s, () => not customer.has_text(css("main"), "555"))
    expect customer.is_visible(caution) and customer.count(css(".caution .words")) == 0

    other = customer_at(id, [])
    for answer in ["No", "Yes", "No", "Yes"] {
      other.click(answer)
      expect other.count(css(".caution")) == 0
    }

    expect other.texts(css("h2")) == ["Replace the batteries"]
  })
}

type Cause = another_fault | dangerous_fault | a_skip

test "every caution is above its steps, warns of them, and says whom to contact first"
    with scenarios, test_tabs {
  set_time_limit(5m)
  (is_try, cause) = (each(true, false), each(Cause.all))
  play(() => {
    (eric, wendy) = (engineer(), writer())
    ids = stock(eric)
    mark_safe(eric, ids.batteries, true)
    step = if is_try { attempt(ids.breaker, support) } else { cure(ids.breaker) }
    id = live_guide(wendy, ask(ids.blank, attempt(ids.batteries, step), support))
    if cause is not :a_skip {
      is_dangerous = cause is :dangerous_fault
      _ = add_fault(eric, Fault { name: "Cut wire", always: [ids.blank], is_dangerous })
    }

    answers: [Str] = ["Yes", if cause is :a_skip { cannot } else { "No" }]
    tabs = [customer_at(id, answers), preview_at(wendy, id, answers)]
    for (words, shown) in [("Ring us.", List.filled(1, Text("Ring us."))), (" ", [])] {
      set_contact(words)
      for tab in tabs {
        expect becomes_true(2s, () => tab.texts(css(".caution .words")) == shown)
        expect tab.texts(css(".caution:has(+ .steps) strong")) == [caution]
        expect tab.has_text(css(".caution"), "may not be safe")
      }
    }
  })
}
