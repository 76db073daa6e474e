// These tests break each rule in rules.stet on purpose. The mutations never do, so nothing else
// would notice if a rule were weakened or removed.
import ../share/examples { ask, attempt, cure, support, unfinished }
import ../share/guide { About }
import ../share/tree { Step }

const blank_screen = Symptom { name: "Blank screen", wording: "Is the screen blank?" }
const batteries = Remedy { name: "New batteries", instructions: "Put them in." }
const flat = Fault { name: "Flat batteries", remedy_id: "batteries", always: ["blank"] }

fn stamped<T>(take value: T) -> Stamped<T> { Stamped { value, by_id: "ann", at: Moment.epoch() } }

fn guide_of(root: Step) -> Stamped<Guide> {
  stamped(Guide { about: About { title: "Help" }, root })
}

fn edition_of(root: Step, number: Int) -> Edition {
  Edition { number, guide: guide_of(root).value, by_id: "ann", at: Moment.epoch() }
}

// This breaks no rule about editions if the number is the guide's highest.
fn State.go_live(edit self, id: Str, root: Step, number: Int = 9) {
  @editions.put((id, number), edition_of(root, number))
  @live.put(id, edition_of(root, number))
}

fn workshop() -> State {
  var db = State {}
  db.symptoms.insert("blank", stamped(blank_screen))
  db.remedies.insert("batteries", stamped(batteries))
  db.faults.insert("flat", stamped(flat))
  db.remedies.insert("heat", stamped(Remedy { ..batteries, name: "Switch to Heat" }))
  db.drafts.insert("help", guide_of(cure("heat")))
  db.remedies.insert("tap", stamped(Remedy { ..batteries, name: "Tap it" }))
  db.drafts.insert("trying", guide_of(attempt("tap", support)))
  db.drafts.insert("old", guide_of(support))
  db.go_live("old", support, number: 1)
  db.go_live("old", cure("batteries"), number: 3)
  db.drafts.insert("withdrawn", guide_of(support))
  db.editions.insert(("withdrawn", 1), edition_of(support, 1))
  db.editions.insert(("withdrawn", 2), edition_of(support, 2))
  db
}

// Returns the rule that stops Ann from making this edit, if she has this role.
fn broken_rule(role: Role, make_edit: fn(edit State)) -> Text? {
  before = workshop()
  var after = copy before, tx = saved_state.fake_tx("ann", Moment.epoch(), role.rank())
  make_edit(edit after)
  saved_state.run_rules(before, after, edit tx)
  tx.broken_rule.map(it => "{it}")
}

fn can(role: Role, make_edit: fn(edit State)) -> Bool { broken_rule(role, make_edit) is none }

// Many bad edits break several rules, so this says which one has to stop it.
fn breaks(rule: Str, make_edit: fn(edit State)) -> Bool {
  broken_rule(:admin, make_edit)?.contains(rule) == true
}

test "only an admin can set someone else's name" (role: Role) {
  expect can(role, db => db.names.put("ann", "Ann"))
  expect can(role, db => db.names.put("bo", "Bo")) == (role is :admin)
}

test "only an admin changes how to reach support" (role: Role) {
  expect can(role, db => { db.support_contact = "Don't." }) == (role is :admin)
}

test "only an engineer changes the faults, symptoms and remedies" (role: Role) {
  is_engineer = role is :engineer | :admin
  expect can(role, db => db.symptoms.put("new", stamped(blank_screen))) == is_engineer
  expect can(role, db => db.remedies.put("new", stamped(batteries))) == is_engineer
  expect can(role, db => db.faults.remove("flat")) == is_engineer
}

test "a fault never refers to a symptom or a remedy that isn't there" {
  expect can(:admin, db => db.faults.put("new", stamped(flat)))
  expect not can(:admin, db => db.faults.put("new", stamped(Fault { ..flat, sometimes: ["gone"] })))
  expect not can(:admin, db => db.faults.put("new", stamped(Fault { ..flat, remedy_id: "gone" })))
  expect not can(:admin, db => db.symptoms.remove("blank"))
  expect not can(:admin, db => db.remedies.remove("batteries"))
}

test "only a writer changes a guide" (role: Role) {
  is_writer = role is :writer | :admin
  expect can(role, db => db.drafts.put("help", guide_of(support))) == is_writer
  expect can(role, db => db.drafts.remove("help")) == is_writer
  expect can(role, db => db.live.remove("old")) == is_writer
  expect can(role, db => db.go_live("old", support)) == is_writer
}

test "a guide never refers to a symptom or a remedy that isn't there" {
  expect not can(:admin, db => db.drafts.put("new", guide_of(cure("gone"))))
  expect not can(:admin, db => db.drafts.put("new", guide_of(ask("gone", support, support))))
  expect not can(:admin, db => db.remedies.remove("heat"))
}

test "a remedy that's tried has to be there, and so does what follows the try" {
  next = each(cure("gone"), ask("gone", support, support))
  expect not can(:admin, db => db.drafts.put("new", guide_of(attempt("heat", next))))
  expect not can(:admin, db => db.drafts.put("new", guide_of(attempt("gone", support))))
  expect breaks("isn't deleted while it's used", db => db.remedies.remove("tap"))
}

test "a guide is published only if every fault reaches its own remedy or a referral" {
  expect can(:writer, db => db.go_live("help", each(cure("batteries"), support)))
  expect not can(:admin, db => db.go_live(each("help", "old"), cure("heat")))
  expect not can(:admin, db => db.go_live("help", ask("blank", support, unfinished)))
}

test "a guide is published only if a fault reaches each of its remedies" {
  expect can(:writer, db => db.go_live("help", ask("blank", cure("batteries"), support)))
  expect breaks(
    "each remedy cures a fault",
    db => db.go_live(each("help", "old"), ask("blank", cure("batteries"), cure("batteries"))),
  )
}

test "a guide is published only if its tries are harmless, and cure a fault" {
  cold = Fault { name: "Wrong mode", remedy_id: "heat", always: ["blank"] }
  (is_safe_to_try, is_dangerous) = (each(true, false), each(true, false))
  expect can(:admin, db => {
    db.remedies.put("heat", stamped(Remedy { ..batteries, is_safe_to_try }))
    db.faults.put("flat", stamped(Fault { ..flat, is_dangerous }))
    db.faults.put("cold", stamped(cold))
    db.go_live("help", attempt("heat", support))
  }) == (is_safe_to_try and not is_dangerous)

  expect breaks("each remedy cures a fault", db => {
    db.remedies.put("heat", stamped(Remedy { ..batteries, is_safe_to_try: true }))
    db.go_live("help", attempt("heat", support))
  })
}

test "a live guide doesn't stop the last fault that tests it from being deleted" {
  expect can(:engineer, db => db.faults.remove("flat"))
}

test "a live guide doesn't stop a fault that it gets wrong" {
  expect can(
    :engineer,
    db => db.faults.put(each("flat", "new"), stamped(Fault { ..flat, remedy_id: "heat" })),
  )
}

test "a live guide isn't deleted, and refers only to what's there" {
  expect not can(:admin, db => db.drafts.remove("old"))
  expect not can(:admin, db => db.go_live("old", ask("gone", support, support)))
}

test "a guide is within the limits on its size" {
  var root = copy support
  for _ in 0..7 { root = ask("blank", root, root) }
  expect can(:writer, db => db.drafts.put("new", guide_of(root)))  // 127 questions
  expect not can(:writer, db => db.drafts.put("new", guide_of(ask("blank", root, root))))
}

test "an edition is never rewritten, and is only deleted with its guide" {
  rule = "an edition is never rewritten"
  expect breaks(rule, db => db.go_live("old", support, number: 3))
  expect breaks(rule, db => db.editions.put(("old", 1), edition_of(cure("batteries"), 1)))
  expect breaks(rule, db => db.editions.remove(each(("old", 1), ("withdrawn", 2))))
  expect can(:writer, db => db.remove_guide("withdrawn"))
}

test "an edition is only added as it goes live" {
  rule = "only added as it goes live"
  expect breaks(rule, db => db.editions.put(("withdrawn", 3), edition_of(support, 3)))
  expect breaks(rule, db => db.editions.put(("old", 2), edition_of(support, 2)))
  expect breaks(rule, db => {
    db.go_live("old", support, number: 5)
    db.editions.put(("old", 4), edition_of(support, 5))
  })
}

test "what's live is the guide's newest edition" {
  rule = "the guide's newest edition"
  expect breaks(rule, db => db.live.put(each("old", "withdrawn"), edition_of(support, 1)))
  expect breaks(rule, db => db.live.put("old", edition_of(support, each(3, 4))))
  expect breaks(rule, db => db.go_live("old", support, number: 2))
  expect can(:writer, db => db.go_live(each("old", "withdrawn"), support, number: 4))
}

test "editing a draft doesn't change what's live" {
  expect breaks("editing a draft", db => {
    db.drafts.put("old", guide_of(ask("blank", support, support)))
    if each(true, false) { db.go_live("old", support) } else { db.live.remove("old") }
  })
}
