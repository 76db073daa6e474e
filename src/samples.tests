import test_tabs { css }
import server/scenarios
import ./account { signed_in }
import ./main { play }
import ./screens { score }
import ./team { add_symptom, engineer }

test "an admin loads the sample, whose last guide has each kind of finding"
    with scenarios, test_tabs {
  play(() => {
    tab = signed_in("admin").open_tab("/guides")
    tab.click("Load a sample thermostat")
    expect tab.texts(css(".tile .badge")) == ["Live: edition 1", "Live: edition 1", "Not live"]
    expect tab.texts(css(".tile .status"))
      == ["Draft passes", "Draft passes", "Draft ends wrongly for 1 fault"]
    tab.click("The temperature looks wrong")
    expect score(tab) == ["2 faults", "0 faults", "8 faults", "1 fault"]
    expect tab.texts(css(".finding strong")) == [
      "Wrong ending: Calibrate the sensor",
      "Untested ending: Reconnect to Wi-Fi",
      "Unfinished branch",
      "Pointless question: Is the Wi-Fi icon crossed out?",
      "Can't tell apart: Boiler lockout and Failed relay",
    ]
  })
}

test "the sample is only for an admin, and is never mixed with real records" with scenarios {
  play(() => {
    (eric, admin) = (engineer(), signed_in("admin"))
    expect not eric.send(Server.samples.can_load())
    expect eric.send(Server.samples.load()) fails e and e.kind is :forbidden
    _ = add_symptom(eric, "Hum", "Does it hum?")
    expect not admin.send(Server.samples.can_load())
    expect admin.send(Server.samples.load()) fails e and e.kind is :invalid
  })
}
