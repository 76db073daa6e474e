import test_tabs { css }
import server/scenarios { kill, start }
import ./main { play }
import ./team { engineer, writer }

const blank_screen = Symptom { name: "Blank screen", wording: "Is the screen blank?" }

test "an engineer adds a symptom, edits it and deletes it" with scenarios, test_tabs {
  play(() => {
    tab = engineer().open_tab("/symptoms")
    tab.click("Add a symptom")
    tab.type("Name", "Blank screen")
    tab.type("Question for customers", "Is it blank?")
    tab.click("Save")
    tab.click("Edit Blank screen")
    tab.type("Question for customers", "Is the screen blank?")
    tab.click("Save")
    expect tab.texts(css("tbody .wording")) == ["Is the screen blank?"]
    tab.click("Delete Blank screen")
    tab.click("Delete")
    expect tab.count(css("tbody .wording")) == 0
  })
}

test "two symptoms can't share a name, however it's typed" with scenarios, test_tabs {
  play(() => {
    eric = engineer()
    _ = eric.send(Server.symptoms.add(blank_screen))
    tab = eric.open_tab("/symptoms")
    tab.click("Add a symptom")
    tab.type("Name", " BLANK screen")
    tab.type("Question for customers", "Is it dark?")
    tab.click("Save")
    expect tab.is_visible("That name is already in use.")
  })
}

test "a writer reads the symptoms, but can't change them" with scenarios, test_tabs {
  play(() => {
    _ = engineer().send(Server.symptoms.add(blank_screen))
    wendy = writer()
    tab = wendy.open_tab("/symptoms")
    expect tab.is_visible("Blank screen")
    expect not tab.is_visible("Add a symptom") and not tab.is_visible("Edit Blank screen")
    expect wendy.send(Server.symptoms.add(blank_screen)) fails e
      and e.message.starts_with("Only an engineer")
  })
}

test "a symptom isn't edited or deleted from a screen that's out of date" with scenarios {
  play(() => {
    (eric, eva) = (engineer(), engineer("eva"))
    id = eric.send(Server.symptoms.add(blank_screen))
    rename = Edit.of(blank_screen, Symptom { ..blank_screen, name: "Dark screen" })
    _ = eva.send(Server.symptoms.update(id, rename))
    expect eric.send(Server.symptoms.update(id, Edit.of(blank_screen, blank_screen))) fails _
    seen = Seen.of(ShownSymptom { id, symptom: blank_screen })
    expect eric.send(Server.symptoms.delete(seen)) fails e
      and e.message.contains("changed since you saw it")
  })
}

test "a symptom is added once, even if it's sent again after a restart" with scenarios {
  play(() => {
    eric = engineer()
    same_call = eric.with_header("idempotency-key", "k1")
    id = same_call.send(Server.symptoms.add(blank_screen))
    kill()
    start([])
    expect same_call.send(Server.symptoms.add(blank_screen)) == id
    expect eric.send(Server.symptoms.list()).size == 1
  })
}
