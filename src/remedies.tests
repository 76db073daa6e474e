import test_tabs { css }
import server/scenarios
import ./main { play }
import ./setups { load_sample }
import ./team { engineer, mark_safe, writer }

const batteries = Remedy { name: "New batteries", instructions: "Put them in." }

test "an engineer adds a remedy, whose lines become its steps" with scenarios, test_tabs {
  play(() => {
    tab = engineer().open_tab("/remedies")
    tab.click("Add a remedy")
    tab.type("Name", "New batteries")
    tab.type("Steps, one on each line", "Open it.\n\n  Swap them. \n")
    tab.click("Save")
    expect tab.texts(css(".steps li")) == ["Open it.", "Swap them."]
    tab.click("Edit New batteries")
    tab.type("Steps, one on each line", "Swap them.")
    tab.click("Save")
    expect tab.texts(css(".steps li")) == ["Swap them."]
    tab.click("Delete New batteries")
    tab.click("Delete")
    expect tab.is_visible("No remedies have been recorded yet.")
  })
}

test "a remedy is refused if its name is taken, or a writer sends it" with scenarios {
  play(() => {
    eric = engineer()
    expect writer().send(Server.remedies.add(batteries)) fails e and e.kind is :forbidden
    _ = eric.send(Server.remedies.add(batteries))
    expect eric.send(Server.remedies.add(batteries)) fails e
      and e.message == "That name is already in use."
  })
}

test "an engineer marks a remedy as safe to try, which a writer sees and can't change"
    with scenarios, test_tabs {
  play(() => {
    (_, eric, wendy) = (load_sample(), engineer(), writer())
    (his, hers) = (eric.open_tab("/remedies"), wendy.open_tab("/remedies"))
    safe = css(".marked:has(.badge) strong")
    expect hers.texts(safe)
      == ["Replace the batteries", "Reseat the thermostat", "Reset the boiler"]
    expect mark_safe(wendy, "boiler", false) fails e and e.kind is :forbidden
    for name in ["Reset the boiler", "Cancel the hold"] {
      his.click("Edit {name}")
      his.click("Safe to try")
      his.click("Save")
    }

    for name in ["Tap it", "Wait"] {
      his.click("Add a remedy")
      his.type("Name", name)
      his.type("Steps, one on each line", "Gently.")
      if name == "Wait" { his.click("Safe to try") }
      his.click("Save")
    }

    hers.reload()
    expect hers.texts(safe)
      == ["Cancel the hold", "Replace the batteries", "Reseat the thermostat", "Wait"]
  })
}
