// These tests break each rule in rules.stet on purpose. The mutations never do, so nothing else
// would notice if a rule were weakened or removed.
import ../share/examples { ask, cure, support, unfinished }
import ../share/guide { About }
import ../share/tree { Step }

const blank_screen = Symptom { name: "Blank screen", wording: "Is the screen blank?" }
const batteries = Remedy { name: "New batteries", instructions: "Put them in." }
const flat = Fault { name: "Flat batteries", remedy_id: "batteries", always: ["blank"] }

fn stamped<T>(take value: T) -> Stamped<T> { Stamped { value, by_id: "ann", at: Moment.epoch() } }

fn guide_of(root: Step) -> Stamped<Guide> {
  stamped(Guide { about: About { title: "Help" }, root })
}

fn edition_of(root: Step) -> Edition {
  Edition { number: 1, guide: guide_of(root).value, by_id: "ann", at: Moment.epoch() }
}

fn workshop() -> State {
  var db = State {}
  db.symptoms.insert("blank", stamped(blank_screen))
  db.remedies.insert("batteries", stamped(batteries))
  db.faults.insert("flat", stamped(flat))
  db.remedies.insert("heat", stamped(Remedy { ..batteries, name: "Switch to Heat" }))
  db.drafts.insert("help", guide_of(cure("heat")))
  db.drafts.insert("old", guide_of(support))
  db.live.insert("old", edition_of(cure("batteries")))
  db
}

// Returns whether the rules let Ann make this edit, if she has this role.
fn can(role: Role, make_edit: fn(edit State)) -> Bool {
  before = workshop()
  var after = copy before, tx = saved_state.fake_tx("ann", Moment.epoch(), role.rank())
  make_edit(edit after)
  saved_state.run_rules(before, after, edit tx)
  tx.broken_rule is none
}

test "only an admin can set someone else's name" (role: Role) {
  expect can(role, db => db.names.put("ann", "Ann"))
  expect can(role, db => db.names.put("bo", "Bo")) == (role is :admin)
}

test "only an admin changes how to reach support" (role: Role) {
  expect can(role, db => { db.support_contact = "Don't." }) == (role is :admin)
}

test "only an engineer changes the faults, symptoms and remedies" (role: Role) {
  is_engineer = role is :engineer | :admin
  expect can(role, db => db.symptoms.put("new", stamped(blank_screen))) == is_engineer
  expect can(role, db => db.remedies.put("new", stamped(batteries))) == is_engineer
  expect can(role, db => db.faults.remove("flat")) == is_engineer
}

test "a fault never refers to a symptom or a remedy that isn't there" {
  expect can(:admin, db => db.faults.put("new", stamped(flat)))
  expect not can(:admin, db => db.faults.put("new", stamped(Fault { ..flat, sometimes: ["gone"] })))
  expect not can(:admin, db => db.faults.put("new", stamped(Fault { ..flat, remedy_id: "gone" })))
  expect not can(:admin, db => db.symptoms.remove("blank"))
  expect not can(:admin, db => db.remedies.remove("batteries"))
}

test "only a writer changes a guide" (role: Role) {
  is_writer = role is :writer | :admin
  expect can(role, db => db.drafts.put("help", guide_of(support))) == is_writer
  expect can(role, db => db.drafts.remove("help")) == is_writer
  expect can(role, db => db.live.remove("old")) == is_writer
  expect can(role, db => db.editions.put(("old", 2), edition_of(support))) == is_writer
}

test "a guide never refers to a symptom or a remedy that isn't there" {
  expect not can(:admin, db => db.drafts.put("new", guide_of(cure("gone"))))
  expect not can(:admin, db => db.drafts.put("new", guide_of(ask("gone", support, support))))
  expect not can(:admin, db => db.remedies.remove("heat"))
}

test "a guide is published only if every fault reaches its own remedy or a referral" {
  expect can(:writer, db => db.live.put("help", edition_of(each(cure("batteries"), support))))
  expect not can(:admin, db => db.live.put(each("help", "old"), edition_of(cure("heat"))))
  expect not can(:admin, db => db.live.put("help", edition_of(ask("blank", support, unfinished))))
}

test "a live guide doesn't stop a fault that it gets wrong" {
  expect can(
    :engineer,
    db => db.faults.put(each("flat", "new"), stamped(Fault { ..flat, remedy_id: "heat" })),
  )
}

test "a live guide isn't deleted, and refers only to what's there" {
  expect not can(:admin, db => db.drafts.remove("old"))
  expect not can(:admin, db => db.live.put("old", edition_of(ask("gone", support, support))))
}

test "a guide is within the limits on its size" {
  var root = copy support
  for _ in 0..7 { root = ask("blank", root, root) }
  expect can(:writer, db => db.drafts.put("new", guide_of(root)))  // 127 questions
  expect not can(:writer, db => db.drafts.put("new", guide_of(ask("blank", root, root))))
}
