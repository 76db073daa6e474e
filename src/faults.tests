import test_tabs { BrowserTab, css, wait }
import server/scenarios
import ../share/examples { ask, cure, support }
import ../share/fault { Frequency }
import ./account { sign_in_by_form }
import ./main { play }
import ./setups { load_sample, stock }
import ./symptoms
import ./team {
  add_fault, add_symptom, change_fault, delete_fault, engineer, fault_named, fault_of, live_guide,
  mark_dangerous, mark_safe, writer,
}

test "the table shows each fault's symptoms and remedy" with scenarios, test_tabs {
  play(() => {
    _ = stock(engineer())
    tab = writer().open_tab("/faults")
    expect tab.texts(css("tbody .row-link")) == ["Flat batteries", "Tripped breaker", "Wrong mode"]
    expect tab.texts(css("tbody .badge")) == [
      "Blank screen",
      "Battery icon",
      "No heat (sometimes)",
      "Blank screen",
      "No heat",
      "No heat",
    ]
    expect tab.texts(css("tbody td:nth-child(3)"))
      == ["New batteries", "Reset the breaker", "Switch to Heat"]
  })
}

test "an engineer records a fault, changes it and deletes it" with scenarios, test_tabs {
  play(() => {
    eric = engineer()
    _ = stock(eric)
    tab = eric.open_tab("/new-fault")
    tab.type("Name", "Burnt relay")
    tab.click("Save fault")
    expect tab.is_visible("Choose at least one symptom that this fault shows.")
    tab.click("No heat: Always")
    tab.click("Blank screen: Sometimes")
    tab.click("Save fault")
    expect tab.texts(css("tbody tr:first-child .badge")) == ["No heat", "Blank screen (sometimes)"]
    expect tab.texts(css("tbody td:nth-child(3)"))[0] == "Refer to support"

    tab.click("Burnt relay")
    tab.click("No heat: Never")
    tab.click("Blank screen: Always")
    tab.click("Save fault")
    expect tab.texts(css("tbody tr:first-child .badge")) == ["Blank screen"]

    tab.click("Burnt relay")
    tab.click("Delete fault")
    tab.click("Delete")
    expect tab.address() == "/faults" and tab.count(css("tbody .row-link")) == 3
  })
}

test "a half-written fault is kept while its engineer goes to add a symptom"
    with scenarios, test_tabs {
  play(() => {
    eric = engineer()
    ids = stock(eric)
    address = each(Text("/new-fault"), "/faults/{ids.flat}")
    tab = eric.open_tab(address)
    tab.type("Name", "Burnt relay")
    tab.click("No heat: Always")
    tab.click("Symptoms")
    _ = add_symptom(eric, "Hum", "Hum?")
    if each(true, false) { tab.back() } else { tab.visit(address) }
    tab.click("Hum: Sometimes")
    tab.reload()
    expect tab.value("Name") == "Burnt relay"
    save_keeping_mine(tab)
    expect tab.has_text(css("tbody tr:first-child"), "No heat")
      and tab.has_text(css("tbody tr:first-child"), "Hum (sometimes)")
  })
}

test "a fault that has been saved or canceled doesn't come back" with scenarios, test_tabs {
  play(() => {
    eric = engineer()
    _ = stock(eric)
    tab = eric.open_tab("/new-fault")
    tab.type("Name", "Burnt relay")
    tab.click("No heat: Always")
    tab.click(each("Save fault", "Cancel"))
    tab.click("Record a fault")
    expect tab.value("Name") == "" and tab.count(css(".always[aria-pressed=true]")) == 0
  })
}

test "a half-written fault doesn't outlast a sign-out" with scenarios, test_tabs {
  play(() => {
    tab = engineer().open_tab("/new-fault")
    tab.type("Name", "Melts")
    tab.click("Account of eric")
    tab.click("Sign out")
    tab.visit("/new-fault")
    sign_in_by_form(tab, "eric", "a-password")
    expect tab.value("Name") == "" and not tab.screen().contains("Melts")
  })
}

test "a writer can't change a fault, by the page or without it" with scenarios, test_tabs {
  play(() => {
    (ids, wendy) = (stock(engineer()), writer())
    tab = wendy.open_tab("/faults/{ids.flat}")
    expect tab.is_visible("No heat (sometimes)") and tab.is_visible("New batteries")
    expect not tab.is_visible("No heat: Always") and not tab.is_visible("Save fault")
    expect change_fault(wendy, ids.flat, it => Fault { ..it, remedy_id: none }) fails e
      and e.kind is :forbidden
    expect delete_fault(wendy, ids.flat) fails e and e.kind is :forbidden
  })
}

test "an engineer marks a fault as dangerous, which a writer sees and can't change"
    with scenarios, test_tabs {
  play(() => {
    (_, eric, wendy) = (load_sample(), engineer(), writer())
    (his, hers) = (eric.open_tab("/faults"), wendy.open_tab("/faults"))
    dangerous = css(".marked:has(.badge) a")
    expect hers.texts(dangerous) == ["Scorched terminal"]
    expect mark_dangerous(wendy, "Scorched terminal", false) fails e and e.kind is :forbidden
    for name in ["Scorched terminal", "Failed relay"] {
      his.click(name)
      his.click("Dangerous")
      his.click("Save fault")
    }

    hers.reload()
    expect hers.texts(dangerous) == ["Failed relay"]
    hers.click("Failed relay")
    expect hers.is_visible("Dangerous")
  })
}

test "an engineer's edit keeps a mark that another has set meanwhile" with scenarios, test_tabs {
  play(() => {
    (eric, eva) = (engineer(), engineer("eva"))
    tab = eric.open_tab("/faults/{stock(eric).flat}")
    tab.click("No heat: Never")
    mark_dangerous(eva, "Flat batteries", true)
    wait(2s)
    save_keeping_mine(tab)
    (_, saved) = fault_named(eva, "Flat batteries")
    expect saved.is_dangerous and saved.sometimes.is_empty()
  })
}

test "one engineer doesn't save over another's change" with scenarios {
  play(() => {
    (eric, eva) = (engineer(), engineer("eva"))
    id = stock(eric).flat
    shown = eric.send(Server.faults.one(id)).shown
    change_fault(eva, id, it => Fault { ..it, note: "AA" })
    expect eric.send(Server.faults.update(id, Edit.of(shown.fault, shown.fault))) fails _
    expect eric.send(Server.faults.delete(Seen.of(shown))) fails _
    now_saved = eric.send(Server.faults.one(id))
    expect now_saved.shown.fault.note == "AA" and now_saved.changed_by == "eva"
  })
}

// The form stops once if someone else has changed the fault, and asks about whatever both changed.
fn save_keeping_mine(tab: BrowserTab) {
  tab.click("Save fault")
  if tab.address() == "/faults" { return }
  if tab.is_visible("Keep mine") { tab.click("Keep mine") }
  wait(1s)
  tab.click("Save fault")
}

test "two engineers who give one fault different symptoms keep both" with scenarios, test_tabs {
  play(() => {
    (eric, eva) = (engineer(), engineer("eva"))
    ids = stock(eric)
    (hum, smell) = (add_symptom(eric, "Hum", "Hum?"), add_symptom(eric, "Smell", "Smell?"))
    tab = eric.open_tab("/faults/{ids.flat}")
    tab.click("Hum: Always")
    change_fault(eva, ids.flat, it => it.with_frequency(smell, :always))
    wait(2s)
    save_keeping_mine(tab)
    expect fault_of(eva, ids.flat).always == [ids.blank, ids.icon, hum, smell]
  })
}

test "a save that arrives after another engineer's is refused" with scenarios, test_tabs {
  play(() => {
    (eric, eva) = (engineer(), engineer("eva"))
    ids = stock(eric)
    tab = eric.open_tab("/faults/{ids.flat}")
    tab.click("No heat: Never")
    tab.set_network(:late_request(5s))
    tab.click("Save fault")
    hers = Fault { ..fault_of(eva, ids.flat), note: "AA" }
    change_fault(eva, ids.flat, _ => copy hers)
    tab.set_network(:ok)
    wait(10s)
    expect tab.has_text(css("form"), "has changed since you saw it")
    expect fault_of(eva, ids.flat) == hers
  })
}

test "a fault can be saved after a symptom that was chosen for it is deleted"
    with scenarios, test_tabs {
  play(() => {
    (eric, eva) = (engineer(), engineer("eva"))
    (_, _) = (add_symptom(eric, "Hum", "Hum?"), add_symptom(eric, "Smell", "Smell?"))
    tab = eric.open_tab("/new-fault")
    tab.type("Name", "Burnt relay")
    tab.click("Hum: Sometimes")
    tab.click("Smell: Always")
    eva.send(Server.symptoms.delete(Seen.of(eva.send(Server.symptoms.list())[0])))
    wait(2s)
    tab.click("A deleted symptom: Never")
    save_keeping_mine(tab)
    expect tab.address() == "/faults" and tab.texts(css("tbody .badge")) == ["Smell"]
  })
}

test "each symptom is saved as the last engineer to change it chose" with scenarios, test_tabs {
  set_time_limit(2m)
  (first, his, hers) = (each(Frequency.all), each(Frequency.all), each(Frequency.all))
  play(() => {
    (eric, eva) = (engineer(), engineer("eva"))
    (hum, smell) = (add_symptom(eric, "Hum", "Hum?"), add_symptom(eric, "Smell", "Smell?"))
    id = add_fault(eric, Fault { name: "Burnt relay", always: [smell] }.with_frequency(hum, first))
    tab = eric.open_tab("/faults/{id}")
    tab.click("Hum: {his.label}")

    change_fault(eva, id, it => it.with_frequency(hum, hers).with_frequency(smell, :sometimes))
    wait(2s)
    expect tab.texts(css(".saved-as"))
      == if his == first or his == hers { [] } else { ["Saved as “{hers.label}”"] }
    save_keeping_mine(tab)
    saved = fault_of(eva, id)
    expect tab.address() == "/faults" and saved.frequency(smell) == :sometimes
    expect saved.frequency(hum) == if his == first { hers } else { his }
  })
}

test "a fault lists each symptom once, and can't use what isn't there" with scenarios {
  play(() => {
    eric = engineer()
    ids = stock(eric)
    fault = Fault { name: "Odd", always: [ids.blank, ids.blank], sometimes: [ids.blank] }
    expect eric.send(Server.faults.add(Fault { ..fault, sometimes: ["gone"] })) fails e
      and e.message.contains("deleted a symptom")
    expect eric.send(Server.faults.add(Fault { ..fault, remedy_id: "gone" })) fails e
      and e.message.contains("deleted a remedy")
    id = eric.send(Server.faults.add(fault))
    expect fault_of(eric, id) == Fault { name: "Odd", always: [ids.blank] }
  })
}

test "the advice on look-alikes names a try only while one could help" with scenarios, test_tabs {
  (is_safe, dangerous, way_out) = each(
    (true, "Scorched terminal", "a guide could try “Reset the boiler” first"),
    (true, "Boiler lockout", "a guide could try “Reset the boiler” first"),
    (true, "Failed relay", "guides must refer to support"),
    (false, "Scorched terminal", "guides must refer to support"),
  )
  play(() => {
    (id, eric) = (load_sample(), engineer())
    mark_safe(eric, "boiler", is_safe)
    mark_dangerous(eric, dangerous, true)
    tab = eric.open_tab("/")
    for address in ["/guides/{id}", "/faults", "/faults/{fault_named(eric, "Failed relay").0}"] {
      tab.visit(address)
      expect tab.texts(css(".look-alikes small, .alike small"))
        == ["Where they look the same, {way_out}. A new symptom could separate them."]
    }
  })
}

test "a fault is only sent to support if it has a remedy that no live guide ever takes it to"
    with scenarios, test_tabs {
  play(() => {
    (eric, wendy) = (engineer(), writer())
    ids = stock(eric)
    _ = add_fault(eric, Fault { name: "Burnt relay", always: [ids.blank, ids.cold] })
    tab = wendy.open_tab("/faults")
    expect tab.count(css("tbody .status")) == 0

    // Flat batteries is only cured when the heating isn't cold.
    _ = live_guide(wendy, support, title: "Call us")
    _ = live_guide(wendy, ask(ids.cold, support, cure(ids.batteries)))
    tab.reload()
    expect tab.texts(css("tbody .status"))
      == ["Handled", "Handled", "Only sent to support", "Only sent to support"]
  })
}
