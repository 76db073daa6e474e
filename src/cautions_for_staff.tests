// What writers and engineers are told of the cautions that customers see, or would see.
import test_tabs { becomes_true, css }
import server/scenarios
import ../share/examples { ask, support }
import ../share/fault { Fault }
import ./main { play }
import ./screens { add_try, cannot, caution, choose_removal, publish_on, statuses }
import ./setups { good_root, load_sample, offer_the_reset_after_a_flame, stock, trying_batteries }
import ./team { add_fault, engineer, fault_named, live_guide, mark_safe, writer }

test "the workshop shows which faults and endings have cautions" with scenarios, test_tabs {
  play(() => {
    (eric, wendy) = (engineer(), writer())
    ids = stock(eric)
    _ = live_guide(wendy, good_root(ids))
    _ = live_guide(wendy, support, title: "Call us")
    _ = add_fault(eric, Fault { name: "Burnt relay", always: [ids.cold], sometimes: [ids.blank] })
    tab = wendy.open_tab("/faults")
    expect tab.texts(css("tbody .status")) == ["Caution in 1", "Handled", "Handled", "Handled"]
    expect tab.texts(css(".look-alikes strong")) == [
      "Can't tell apart: Tripped breaker and Burnt relay",
      "Can't tell apart: Wrong mode and Burnt relay",
    ]
    tab.click("Guides")
    expect tab.texts(css(".tile .badge")) == ["Live: edition 1", "Live: edition 1", "2 cautions"]
    tab.click("No heat")
    expect tab.texts(css(".live-cautions p")) == [
      "Reset the breaker is wrong for “Burnt relay”.",
      "Switch to Heat is wrong for “Burnt relay”.",
    ]
    tab.click(css(".live-cautions a", text: "Switch to Heat"))
    expect tab.is_visible(caution)
  })
}

test "a fault isn't its own look-alike, and a pointless question isn't a caution"
    with scenarios, test_tabs {
  play(() => {
    (eric, wendy) = (engineer(), writer())
    ids = stock(eric)
    id = live_guide(wendy, ask(ids.blank, support, support))
    tab = eric.open_tab("/faults/{ids.flat}")
    expect tab.texts(css(".impact small")) == ["Sent to support"] and tab.count(css(".alike")) == 0
    tab.visit("/guides/{id}")
    expect tab.is_visible("Pointless") and tab.count(css(".live-cautions")) == 0
  })
}

test "an engineer sees what a fault will do to the live guides before saving it"
    with scenarios, test_tabs {
  play(() => {
    (eric, wendy) = (engineer(), writer())
    _ = live_guide(wendy, good_root(stock(eric)))
    _ = live_guide(wendy, support, title: "Call us")
    tab = eric.open_tab("/new-fault")
    tab.click("Blank screen: Sometimes")
    tab.click("No heat: Always")
    tab.type("Remedy", "Reset the breaker")
    expect tab.texts(css(".impact small"))
      == ["Customers see a caution on “Switch to Heat”.", "Sent to support"]
    expect tab.texts(css(".alike strong")) == ["Tripped breaker", "Wrong mode"]
    tab.click("Blank screen: Always")
    expect tab.texts(css(".impact small")) == ["Right remedy", "Sent to support"]
    expect tab.texts(css(".alike small")) == ["They need the same remedy, so that does no harm."]
  })
}

test "an engineer sees that a mark will bring a caution before saving it"
    with scenarios, test_tabs {
  play(() => {
    (_, eric) = (offer_the_reset_after_a_flame(writer()), engineer())
    tab = eric.open_tab("/faults/{fault_named(eric, "Failed relay").0}")
    expect tab.texts(css(".impact small")) == ["Sent to support", "Sent to support"]
    tab.click("Dangerous")
    expect tab.texts(css(".impact small"))
      == ["Sent to support", "Customers see a caution on “Try: Reset the boiler”."]
    tab.click("Save fault")
    expect statuses(tab, ["Failed relay"]) == ["Caution in 1"]
  })
}

test "the preview shows the cautions that a customer would see" with scenarios, test_tabs {
  play(() => {
    (eric, wendy) = (engineer(), writer())
    ids = stock(eric)
    mark_safe(eric, ids.batteries, true)
    tab = wendy.open_tab("/guides/{live_guide(wendy, trying_batteries(ids))}")
    tab.click("Preview")
    tab.click("Yes")
    tab.click("No")
    expect tab.texts(css("dialog h2")) == ["Reset the breaker"] and tab.count(css(".caution")) == 0
    tab.click("Change answer 2")
    tab.click(cannot)
    expect tab.texts(css("dialog h2")) == ["Reset the breaker"]
    expect tab.is_visible(caution)

    tab.click("Change answer 2")
    expect tab.count(css(".caution")) == 0
    mark_safe(eric, ids.batteries, false)
    expect becomes_true(2s, () => tab.is_visible(caution))
  })
}

test "every screen agrees on the cautions that a fault brings to a try and an ending"
    with scenarios, test_tabs {
  play(() => {
    id = load_sample("My screen is blank")
    hers = writer().open_tab("/guides/{id}")
    add_try(hers, "nyn", "Replace the batteries (cures 1)")
    choose_removal(hers, "nynn", "Keep what follows No")
    publish_on(hers)

    tab = engineer().open_tab("/new-fault")
    tab.type("Name", "Arcing supply")
    tab.click("Dangerous")
    tab.click("Blank screen: Always")
    expect tab.texts(css(".impact :is(strong, small)")) == [
      "My screen is blank",
      "Customers see a caution on “Try: Replace the batteries”.",
      "Customers see a caution on “Reseat the thermostat”.",
      "My heating won't come on",
      "Customers see a caution on “Reseat the thermostat”.",
    ]

    tab.click("Save fault")
    expect statuses(tab, ["Arcing supply"]) == ["Caution in 2"]
    tab.click("Guides")
    expect tab.texts(css(".tile:has(.badge.warning) :is(h2, .badge.warning)"))
      == ["My heating won't come on", "1 caution", "My screen is blank", "2 cautions"]
    tab.click("My screen is blank")
    expect tab.has_text(css(".live-cautions"), "Customers see a caution on 2 endings and tries.")
    expect tab.texts(css(".live-cautions p")) == [
      "Try: Replace the batteries is wrong for “Arcing supply”.",
      "Reseat the thermostat is wrong for “Arcing supply”.",
    ]
  })
}
