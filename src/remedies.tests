import test_tabs { css }
import server/scenarios
import ./main { play }
import ./team { engineer, writer }

const batteries = Remedy { name: "New batteries", instructions: "Put them in." }

test "an engineer adds a remedy, whose lines become its steps" with scenarios, test_tabs {
  play(() => {
    tab = engineer().open_tab("/remedies")
    tab.click("Add a remedy")
    tab.type("Name", "New batteries")
    tab.type("Steps, one on each line", "Open it.\n\n  Swap them. \n")
    tab.click("Save")
    expect tab.texts(css(".steps li")) == ["Open it.", "Swap them."]
    tab.click("Edit New batteries")
    tab.type("Steps, one on each line", "Swap them.")
    tab.click("Save")
    expect tab.texts(css(".steps li")) == ["Swap them."]
    tab.click("Delete New batteries")
    tab.click("Delete")
    expect tab.is_visible("No remedies have been recorded yet.")
  })
}

test "a remedy is refused if its name is taken, or a writer sends it" with scenarios {
  play(() => {
    eric = engineer()
    expect writer().send(Server.remedies.add(batteries)) fails e and e.kind is :forbidden
    _ = eric.send(Server.remedies.add(batteries))
    expect eric.send(Server.remedies.add(batteries)) fails e
      and e.message == "That name is already in use."
  })
}
