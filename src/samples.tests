import test_tabs { becomes_true, css, open_tab }
import server/scenarios
import ./account { sign_in_by_form, signed_in }
import ./main { play }
import ./screens { caution, publish_on, score }
import ./team { add_symptom, engineer }

test "an admin loads the sample, whose last guide has each kind of finding"
    with scenarios, test_tabs {
  play(() => {
    tab = signed_in("admin").open_tab("/guides")
    tab.click("Load a sample thermostat")
    expect tab.texts(css(".tile .badge")) == ["Live: edition 1", "Live: edition 1", "Not live"]
    expect tab.texts(css(".tile .status"))
      == ["Draft passes", "Draft passes", "Draft ends wrongly for 1 fault"]
    tab.click("The temperature looks wrong")
    expect score(tab) == ["2 faults", "0 faults", "8 faults", "1 fault"]
    expect tab.texts(css(".finding strong")) == [
      "Wrong ending: Calibrate the sensor",
      "Untested ending: Reconnect to Wi-Fi",
      "Unfinished branch",
      "Pointless question: Is the Wi-Fi icon crossed out?",
      "Can't tell apart: Boiler lockout and Failed relay",
    ]
  })
}

test "the example in README.md runs as shown" with scenarios, test_tabs {
  play(() => {
    tab = open_tab("/")
    tab.click("Staff sign-in")
    sign_in_by_form(tab, "admin", "a-password")
    tab.click("Guides")
    tab.click("Load a sample thermostat")
    tab.click("The temperature looks wrong")
    expect tab.is_disabled("Publish")

    tab.click(css(".node .words", text: "Is the Wi-Fi icon crossed out?"))
    tab.click("Edit question")
    tab.type("Symptom", "Sun or heat on it (1 yes, 1 no)")
    tab.click("Save")
    tab.click(css(".node .words", text: "Reconnect to Wi-Fi"))
    tab.type("Ending", "Shade the thermostat")
    tab.click("End here")
    tab.click(css(".node .words", text: "Unfinished"))
    tab.click("End here")
    expect score(tab) == ["3 faults", "8 faults", "0 faults", "0 faults"]
    publish_on(tab)

    for label in ["Help site", "The temperature looks wrong", "Yes", "Yes"] { tab.click(label) }
    expect tab.texts(css("h2")) == ["Shade the thermostat"] and not tab.is_visible(caution)

    other = open_tab("/faults")
    other.click("Record a fault")
    other.type("Name", "Cracked sensor")
    for symptom in ["Wrong reading", "Sun or heat on it"] { other.click("{symptom}: Always") }
    other.click("Save fault")
    expect becomes_true(2s, () => tab.is_visible(caution))
  })
}

test "the sample is only for an admin, and is never mixed with real records" with scenarios {
  play(() => {
    (eric, admin) = (engineer(), signed_in("admin"))
    expect not eric.send(Server.samples.can_load())
    expect eric.send(Server.samples.load()) fails e and e.kind is :forbidden
    _ = add_symptom(eric, "Hum", "Does it hum?")
    expect not admin.send(Server.samples.can_load())
    expect admin.send(Server.samples.load()) fails e and e.kind is :invalid
  })
}
