// The faults and the guides that scenes start from.
import test_tabs { BrowserTab, css }
import server/scenarios { TestClient }
import ../share/examples { ask, attempt, cure, support, unfinished }
import ../share/fault { Fault }
import ../share/tree { Step }
import ./account { signed_in }
import ./guides
import ./samples
import ./screens { add_try, answers_from, publish_on, score }
import ./team {
  add_fault, add_remedy, add_symptom, delete_fault, live_guide, publish, replace_step,
}

// ## Three faults

// The ids of what `stock` records.
pub data Stock {
  blank: Text,
  icon: Text,
  cold: Text,
  batteries: Text,
  breaker: Text,
  heat_mode: Text,
  flat: Text,
}

// Records these three faults:
//
//                     Blank screen  Battery icon  No heat    Remedy
//     Flat batteries  always        always        sometimes  New batteries
//     Tripped breaker always        never         always     Reset the breaker
//     Wrong mode      never         never         always     Switch to Heat
pub fn stock(eric: TestClient) -> Stock {
  blank = add_symptom(eric, "Blank screen", "Is the screen blank?")
  icon = add_symptom(eric, "Battery icon", "Did you see a battery icon?")
  cold = add_symptom(eric, "No heat", "Is the heating cold?")
  batteries = add_remedy(eric, "New batteries")
  breaker = add_remedy(eric, "Reset the breaker")
  heat_mode = add_remedy(eric, "Switch to Heat")
  flat = add_fault(eric, Fault {
    name: "Flat batteries",
    remedy_id: batteries,
    always: [blank, icon],
    sometimes: [cold],
  })

  _ = add_fault(eric, Fault { name: "Tripped breaker", remedy_id: breaker, always: [blank, cold] })
  _ = add_fault(eric, Fault { name: "Wrong mode", remedy_id: heat_mode, always: [cold] })
  Stock { blank, icon, cold, batteries, breaker, heat_mode, flat }
}

// This takes each of those faults to its remedy.
pub fn good_root(ids: Stock) -> Step {
  ask(ids.blank, ask(ids.icon, cure(ids.batteries), cure(ids.breaker)), cure(ids.heat_mode))
}

// Flat batteries can go either way at the second question, and Wrong mode is left unfinished.
pub fn flawed_root(ids: Stock) -> Step {
  ask(ids.blank, ask(ids.cold, cure(ids.breaker), cure(ids.batteries)), unfinished)
}

// Flat batteries is cured by the try, and Tripped breaker goes on.
pub fn trying_batteries(ids: Stock) -> Step {
  ask(ids.blank, attempt(ids.batteries, cure(ids.breaker)), cure(ids.heat_mode))
}

// Only Wrong mode gets to the try.
pub fn trying_heat_mode(ids: Stock) -> Step {
  ask(ids.blank, support, attempt(ids.heat_mode, support))
}

// ## Other guides

// This has that many questions, and few of them in a row.
pub fn bushy(symptom_id: Str, questions: Int) -> Step {
  if questions == 0 { return copy support }
  half = (questions - 1) / 2
  ask(symptom_id, bushy(symptom_id, half), bushy(symptom_id, questions - 1 - half))
}

// Publishes a guide whose only step is a new remedy, and then deletes the fault that tested it.
pub fn sole_user_of_a_remedy(eric: TestClient, wendy: TestClient) -> Text {
  (hum, tap_it) = (add_symptom(eric, "Hum", "Hum?"), add_remedy(eric, "Tap it"))
  fault_id = add_fault(eric, Fault { name: "Loose case", remedy_id: tap_it, always: [hum] })
  id = live_guide(wendy, cure(tap_it))
  delete_fault(eric, fault_id)
  id
}

// ## The sample

// Returns the id of the sample's guide that has this title.
pub fn load_sample(title: Str = "My heating won't come on") -> Text {
  admin = signed_in("admin")
  admin.send(Server.samples.load())
  admin.send(Server.guides.list()).first_where(it => it.about.title == title)?.id
    else panic("the sample has no such guide")
}

// Answers that lead to "Reset the circuit breaker", in either live guide.
pub const to_the_breaker: [Str] = ["No", "Yes", "Yes"]

// It gets to "Reset the circuit breaker" in the sample's guides.
pub fn record_live_wire(eric: TestClient) {
  _ = add_fault(eric, Fault { name: "Live wire", always: ["blank", "power"], is_dangerous: true })
}

// Answers that lead to the last referral of "My heating won't come on", or to what's put there.
pub const five_nos: [Str] = ["No", "No", "No", "No", "No"]

// Publishes a try of "Reset the boiler" before that referral, and returns the guide's id.
pub fn offer_the_reset(wendy: TestClient) -> Text {
  id = load_sample()
  tab = wendy.open_tab("/guides/{id}")
  add_try(tab, "nnnnn", "Reset the boiler (cures 1)")
  publish_on(tab)
  id
}

// The customer has just skipped that try.
pub fn expect_reset_skipped(tab: BrowserTab) {
  expect tab.texts(css(".now h2")) == ["Please contact support"]
  expect answers_from(tab, 6) == ["Skipped: Reset the boiler", "Not tried"]
}

// Like `offer_the_reset`, but the try is only for those who say that there's a flame on the screen.
pub fn offer_the_reset_after_a_flame(wendy: TestClient) -> Text {
  id = load_sample()
  step = ask("flame", attempt("boiler", support), support)
  replace_step(wendy, id, [:no, :no, :no, :no, :no], step)
  publish(wendy, id)
  id
}

// Answers that lead to that try.
pub const five_nos_and_a_flame: [Str] = ["No", "No", "No", "No", "No", "Yes"]

// Publishes "My screen is blank" with tries of the batteries and of reseating, in place of its
// question about the battery icon. Returns the guide's id.
pub fn offer_two_tries(wendy: TestClient) -> Text {
  id = load_sample("My screen is blank")
  expect publish_with(wendy, id, "nyn", attempt("batteries", attempt("reseat", support)))
    == ["3 faults", "8 faults", "0 faults", "0 faults"]
  id
}

// What a customer's answers end with, once they've skipped both.
pub const both_skipped: List<Text> = [
  "Skipped: Replace the batteries",
  "Not tried",
  "Skipped: Reseat the thermostat",
  "Not tried",
]

// Puts `step` in the draft, and publishes it. Returns how many faults got each verdict.
pub fn publish_with(wendy: TestClient, id: Str, step_id: Str, step: Step) -> List<Text> {
  path = tree.read_letters(step_id) else panic("it's a path")
  replace_step(wendy, id, path, step)
  tab = wendy.open_tab("/guides/{id}")
  publish_on(tab)
  score(tab)
}
