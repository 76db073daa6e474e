// The people and the faults that most scenes need.
import server/scenarios { TestClient }
import ../share/catalog { Remedy, Symptom }
import ../share/fault { Fault }
import ./faults
import ./people { invited }
import ./remedies
import ./symptoms

pub fn writer(name: Str = "wendy") -> TestClient { invited(name, :writer).0 }
pub fn engineer(name: Str = "eric") -> TestClient { invited(name, :engineer).0 }

// The ids of what `stock` records.
pub data Stock {
  blank: Text,
  icon: Text,
  cold: Text,
  batteries: Text,
  breaker: Text,
  heat_mode: Text,
  flat: Text,
}

// Records these three faults:
//
//                     Blank screen  Battery icon  No heat    Remedy
//     Flat batteries  always        always        sometimes  New batteries
//     Tripped breaker always        never         always     Reset the breaker
//     Wrong mode      never         never         always     Switch to Heat
pub fn stock(eric: TestClient) -> Stock {
  blank = add_symptom(eric, "Blank screen", "Is the screen blank?")
  icon = add_symptom(eric, "Battery icon", "Did you see a battery icon?")
  cold = add_symptom(eric, "No heat", "Is the heating cold?")
  batteries = add_remedy(eric, "New batteries")
  breaker = add_remedy(eric, "Reset the breaker")
  heat_mode = add_remedy(eric, "Switch to Heat")
  flat = add_fault(eric, Fault {
    name: "Flat batteries",
    remedy_id: batteries,
    always: [blank, icon],
    sometimes: [cold],
  })

  _ = add_fault(eric, Fault { name: "Tripped breaker", remedy_id: breaker, always: [blank, cold] })
  _ = add_fault(eric, Fault { name: "Wrong mode", remedy_id: heat_mode, always: [cold] })
  Stock { blank, icon, cold, batteries, breaker, heat_mode, flat }
}

pub fn add_symptom(eric: TestClient, name: Str, wording: Str) -> Text {
  eric.send(Server.symptoms.add(Symptom { name, wording }))
}

pub fn add_remedy(eric: TestClient, name: Str) -> Text {
  eric.send(Server.remedies.add(Remedy { name, instructions: "Get ready.\n{name}, please." }))
}

pub fn add_fault(eric: TestClient, fault: Fault) -> Text { eric.send(Server.faults.add(fault)) }
