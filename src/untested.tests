// Endings and tries whose remedy no recorded fault tests, in a draft and in a live guide.
import calls { Seen }
import test_tabs { becomes_true, css, wait }
import server/scenarios
import ../share/examples { ask, attempt, cure, support, unfinished }
import ../share/fault { Fault }
import ./main { play }
import ./remedies
import ./screens { choose_removal, customer_at, publish_on, score }
import ./setups {
  five_nos_and_a_flame, good_root, load_sample, offer_the_reset_after_a_flame, stock,
}
import ./team {
  add_fault, add_remedy, add_symptom, caution_counts, change_fault, delete_fault, draft_of,
  engineer, fault_named, live_guide, live_of, mark_safe, new_guide, publish, set_summary, writer,
}

test "a remedy that no fault reaches is marked, and has to be mended before it's published"
    with scenarios, test_tabs {
  play(() => {
    (_, wendy) = (load_sample(), writer())
    id = new_guide(wendy, ask("smell", ask("wifi", cure("reconnect"), support), support))
    tab = wendy.open_tab("/guides/{id}")
    expect tab.texts(css(".node.untested .ending")) == ["Reconnect to Wi-Fi"]
    expect tab.texts(css("#step-yy .badge")) == ["Untested"]
    expect score(tab) == ["0 faults", "11 faults", "0 faults", "0 faults"]
    expect tab.is_visible("No fault ends here, so it needs a referral or a recorded fault.")
    expect not tab.is_visible("Every fault reaches its own remedy, or support.")
    expect tab.is_disabled("Publish")
    expect publish(wendy, id) fails e and e.message.contains("“Reconnect to Wi-Fi”")

    tab.click(css("#step-yy"))
    if each(true, false) {
      tab.click("Suggest the rest")
    } else {
      tab.type("Ending", "Refer to support")
      tab.click("End here")
    }

    expect tab.texts(css("#step-yy .ending")) == ["Refer to support"]
    publish_on(tab)
    expect tab.is_visible("Live: edition 1")
  })
}

test "an ending isn't untested if a fault sometimes reaches it, or wrongly does"
    with scenarios, test_tabs {
  play(() => {
    (id, eric) = (load_sample("The temperature looks wrong"), engineer())
    tab = writer().open_tab("/guides/{id}")
    expect tab.texts(css(".node.untested .ending")) == ["Reconnect to Wi-Fi"]
    (fault_id, _) = fault_named(eric, "Lost Wi-Fi")
    change_fault(eric, fault_id, it => it.with_frequency("reading", :sometimes))
    expect becomes_true(2s, () => tab.count(css(".node.untested")) == 0)

    tab.click(css("#step-ny"))
    tab.type("Ending", "Reseat the thermostat")
    tab.click("End here")
    expect tab.is_visible("“Forgotten hold” ends here, but needs “Cancel the hold”.")
    expect tab.texts(css("#step-ny .badge")) == ["1 wrong"]
    expect tab.count(css(".node.untested")) == 0
  })
}

test "the list tells of a draft's untested endings before its unfinished branches"
    with scenarios, test_tabs {
  play(() => {
    (ids, wendy) = (stock(engineer()), writer())
    unreached = ask(ids.cold, cure(ids.breaker), cure(ids.breaker))
    _ = new_guide(
      wendy,
      ask(ids.blank, each(support, unfinished), ask(ids.icon, unreached, support)),
    )
    tab = wendy.open_tab("/guides")
    expect tab.texts(css(".tile .status")) == ["Draft has 2 untested endings"]
    expect tab.texts(css(".tile .badge")) == ["Not live"]
  })
}

test "untested tries are counted with untested endings, and named in the refusal"
    with scenarios, test_tabs {
  play(() => {
    (eric, wendy) = (engineer(), writer())
    ids = stock(eric)
    mark_safe(eric, ids.batteries, true)
    (next, counted, reason) = each(
      (support, "1 untested try", "a try is untested."),
      (
        ask(ids.icon, cure(ids.breaker), support),
        "2 untested endings and tries",
        "an ending is untested. It offers “Reset the breaker” where no recorded fault leads.",
      ),
    )
    id = new_guide(wendy, ask(ids.blank, support, attempt(ids.batteries, next)))
    expect publish(wendy, id) fails e
      and e.message
        == "This can't be published while {reason} It tries “New batteries” where that cures no recorded fault."
    tab = wendy.open_tab("/guides/{id}")
    expect tab.is_visible("Untested try: New batteries") and tab.is_disabled("Publish")
    expect tab.texts(css("#step-n.untested .badge")) == ["Untested"]
    tab.visit("/guides")
    expect tab.texts(css(".tile .status")) == ["Draft has {counted}"]
  })
}

// ## Publishing

test "a refusal names each untested remedy once, whatever else is wrong" with scenarios {
  play(() => {
    (ids, wendy) = (stock(engineer()), writer())

    // No fault shows a battery icon unless its screen is blank.
    batteries = cure(ids.batteries)
    unreached = ask(ids.cold, batteries, ask(ids.blank, cure(ids.breaker), batteries))
    (other, reason) = each(
      (support, "This can't be published while an ending is untested."),
      (unfinished, "This can't be published while a branch is unfinished."),
      (batteries, "This can't be published, since “Wrong mode” would reach the wrong remedy."),
    )
    id = new_guide(wendy, ask(ids.blank, support, ask(ids.icon, unreached, other)))
    expect publish(wendy, id) fails e
      and e.message
        == "{reason} It offers “New batteries”, “Reset the breaker” where no recorded fault leads."
  })
}

test "with no faults, a guide is published only if it offers no remedy" with scenarios {
  play(() => {
    (eric, wendy) = (engineer(), writer())
    (hum, tap_it) = (add_symptom(eric, "Hum", "Hum?"), add_remedy(eric, "Tap it"))
    expect live_guide(wendy, cure(tap_it)) fails e and e.message.contains("“Tap it”")
    expect live_of(wendy, live_guide(wendy, ask(hum, support, support)))?.number == 1
  })
}

test "a fault that's deleted while the writer is confirming stops a guide that it tested"
    with scenarios, test_tabs {
  play(() => {
    (eric, wendy) = (engineer(), writer())
    ids = stock(eric)
    id = new_guide(wendy, good_root(ids))
    tab = wendy.open_tab("/guides/{id}")
    tab.click("Publish")
    tab.set_network(:late_request(5s))
    tab.click("Publish now")
    delete_fault(eric, ids.flat)
    tab.set_network(:ok)
    wait(10s)
    expect tab.has_text(css("body"), "It offers “New batteries” where no recorded fault leads.")
    expect live_of(wendy, id) is none
  })
}

// ## Once it's live

test "a live ending that loses its fault stays live, and only staff are told"
    with scenarios, test_tabs {
  play(() => {
    (id, eric, wendy) = (load_sample(), engineer(), writer())
    (fault_id, wrong_mode) = fault_named(eric, "Wrong mode")
    delete_fault(eric, fault_id)
    customer = customer_at(id, ["No", "No", "Yes"])
    expect customer.texts(css("h2")) == ["Switch to Heat mode"]
    expect customer.count(css("main .alert")) == 0
    expect not customer.received_text().contains("live_untested")

    list = eric.open_tab("/guides")
    expect list.texts(css(".tile .badge"))
      == ["Live: edition 1", "1 untested ending live", "Live: edition 1", "Not live"]
    set_summary(wendy, id, "Brr.")
    expect wendy.open_tab("/guides/{id}").is_disabled("Publish")
    expect publish(wendy, id) fails e and e.message.contains("“Switch to Heat mode”")

    _ = add_fault(eric, wrong_mode)
    expect becomes_true(2s, () => not list.has_text(css(".tiles"), "untested"))
    publish(wendy, id)
    expect becomes_true(
      2s,
      () => list.texts(css(".tile .badge")) == ["Live: edition 2", "Live: edition 1", "Not live"],
    )
  })
}

test "a live try that loses its fault stays live, and keeps its remedy in use"
    with scenarios, test_tabs {
  play(() => {
    (eric, wendy) = (engineer(), writer())
    id = offer_the_reset_after_a_flame(wendy)
    _ = add_fault(eric, Fault { name: "Seized pump", always: ["cold", "flame"] })
    expect caution_counts(eric) == [0, 0, 0]
    delete_fault(eric, fault_named(eric, "Boiler lockout").0)
    customer = customer_at(id, five_nos_and_a_flame)
    expect customer.is_visible("Did that fix it?") and customer.count(css("main .alert")) == 0
    expect eric.open_tab("/guides").texts(css(".tile .badge"))
      == ["Live: edition 2", "1 untested try live", "Live: edition 1", "Not live"]

    set_summary(wendy, id, "Brr.")
    expect publish(wendy, id) fails e and e.message.contains("It tries “Reset the boiler”")
    reset = eric.send(Server.remedies.list()).first_where(it => it.id == "boiler")
      else panic("it's in the sample")
    expect eric.send(Server.remedies.delete(Seen.of(reset))) fails e
      and e.message.contains("used by")

    tab = wendy.open_tab("/guides/{id}")
    choose_removal(tab, "nnnnn", "Keep neither")
    tab.click("Remove 2 questions")

    // Now only the live edition tries it.
    expect not draft_of(wendy, id).guide.root.refers_to("boiler")
    expect eric.send(Server.remedies.delete(Seen.of(reset))) fails e
      and e.message.contains("used by")
  })
}
