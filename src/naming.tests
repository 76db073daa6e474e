import calls { Edit }
import server/scenarios
import ../share/catalog { Remedy, Symptom }
import ../share/fault { Fault }
import ./main { play }
import ./remedies
import ./setups { stock }
import ./symptoms
import ./team { add_fault, change_fault, engineer }

const taken = "That name is already in use."

test "two faults can't share a name, however it's typed" with scenarios {
  play(() => {
    eric = engineer()
    ids = stock(eric)
    expect add_fault(eric, Fault { name: "wrong MODE ", always: [ids.cold] }) fails e
      and e.message == taken

    // A remedy has this name, which doesn't count.
    _ = add_fault(eric, Fault { name: "New batteries", always: [ids.cold] })
  })
}

test "nothing can be renamed to a name that's taken" with scenarios {
  play(() => {
    eric = engineer()
    ids = stock(eric)
    expect change_fault(eric, ids.flat, it => Fault { ..it, name: "Wrong mode" }) fails e
      and e.message == taken

    blank = eric.send(Server.symptoms.list())[0]
    symptom = Edit.of(blank.symptom, Symptom { ..blank.symptom, name: "No heat" })
    expect eric.send(Server.symptoms.update(blank.id, symptom)) fails e and e.message == taken

    batteries = eric.send(Server.remedies.list())[0]
    remedy = Edit.of(batteries.remedy, Remedy { ..batteries.remedy, name: "Switch to Heat" })
    expect eric.send(Server.remedies.update(batteries.id, remedy)) fails e and e.message == taken
  })
}
