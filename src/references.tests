// A symptom or a remedy isn't deleted while it's used, and isn't used once it's deleted.
import calls { Seen }
import test_tabs
import server/scenarios
import ../share/examples { ask, cure, support }
import ./main { play }
import ./remedies
import ./setups { sole_user_of_a_remedy, stock }
import ./symptoms
import ./team { add_remedy, add_symptom, engineer, new_guide, replace_step, writer }

test "a symptom or a remedy that a fault uses can't be deleted" with scenarios, test_tabs {
  play(() => {
    eric = engineer()
    _ = stock(eric)
    tab = eric.open_tab("/symptoms")
    tab.click("Delete Blank screen")
    tab.click("Delete")
    expect tab.is_visible("That can't be deleted, since it's used by “Flat batteries” and 1 more.")
    tab.click("Remedies")
    tab.click("Delete Switch to Heat")
    tab.click("Delete")
    expect tab.is_visible("That can't be deleted, since it's used by “Wrong mode”.")
  })
}

test "a draft can't use what's been deleted, and what it uses can't be deleted" with scenarios {
  play(() => {
    (eric, wendy) = (engineer(), writer())
    (symptom_id, remedy_id) = (add_symptom(eric, "Hum", "Hum?"), add_remedy(eric, "Tap it"))
    id = new_guide(wendy, ask(symptom_id, cure(remedy_id), support))
    symptom = Seen.of(eric.send(Server.symptoms.list())[0])
    remedy = Seen.of(eric.send(Server.remedies.list())[0])
    expect eric.send(Server.symptoms.delete(symptom)) fails e and e.message.contains("“No heat”")
    expect eric.send(Server.remedies.delete(remedy)) fails e and e.message.contains("“No heat”")

    replace_step(wendy, id, [], support)
    eric.send(Server.remedies.delete(remedy))
    expect replace_step(wendy, id, [], cure(remedy_id)) fails e
      and e.message.contains("deleted a remedy")
  })
}

test "a remedy that only a live guide still uses can't be deleted" with scenarios {
  play(() => {
    (eric, wendy) = (engineer(), writer())
    id = sole_user_of_a_remedy(eric, wendy)
    replace_step(wendy, id, [], support)
    remedy = Seen.of(eric.send(Server.remedies.list())[0])
    expect eric.send(Server.remedies.delete(remedy)) fails e and e.message.contains("“No heat”")
  })
}
