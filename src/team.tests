// The people in scenes, and the calls that they make without a page.
import calls { Edit, Seen }
import server/scenarios { TestClient }
import ../share/catalog { Remedy, Symptom }
import ../share/fault { Fault }
import ../share/guide { About }
import ../share/tree { Answer, Place, Step }
import ./account { signed_in }
import ./contact
import ./drafts
import ./faults
import ./guides { LiveEdition, ShownDraft }
import ./people { invited }
import ./publishing
import ./remedies
import ./symptoms

pub fn writer(name: Str = "wendy") -> TestClient { invited(name, :writer).0 }
pub fn engineer(name: Str = "eric") -> TestClient { invited(name, :engineer).0 }

pub fn set_contact(words: Str) {
  admin = signed_in("admin")
  _ = admin.send(Server.contact.update(Edit.of(admin.send(Server.contact.get()), words)))
}

// ## Faults, symptoms and remedies

pub fn add_symptom(eric: TestClient, name: Str, wording: Str) -> Text {
  eric.send(Server.symptoms.add(Symptom { name, wording }))
}

pub fn add_remedy(eric: TestClient, name: Str) -> Text {
  eric.send(Server.remedies.add(Remedy { name, instructions: "Get ready.\n{name}, please." }))
}

pub fn add_fault(eric: TestClient, fault: Fault) -> Text { eric.send(Server.faults.add(fault)) }

pub fn fault_named(colleague: TestClient, name: Str) -> (Text, Fault) {
  known = colleague.send(Server.faults.whole_catalog())
  known.faults.map((id, fault) => (copy id, copy fault)).first_where(it => it.1.name == name)
    else panic("there's no such fault")
}

pub fn fault_of(colleague: TestClient, id: Str) -> Fault {
  colleague.send(Server.faults.one(id)).shown.fault
}

pub fn change_fault(eric: TestClient, id: Str, change: fn(Fault) -> Fault) {
  saved = fault_of(eric, id)
  _ = eric.send(Server.faults.update(id, Edit.of(saved, change(saved))))
}

pub fn delete_fault(eric: TestClient, id: Str) {
  eric.send(Server.faults.delete(Seen.of(eric.send(Server.faults.one(id)).shown)))
}

pub fn mark_dangerous(eric: TestClient, name: Str, is_dangerous: Bool) {
  change_fault(eric, fault_named(eric, name).0, it => Fault { ..it, is_dangerous })
}

pub fn mark_safe(eric: TestClient, remedy_id: Str, is_safe_to_try: Bool) {
  saved = eric.send(Server.faults.whole_catalog()).remedies.get(remedy_id)
    else panic("there's no such remedy")
  change = Edit.of(saved, Remedy { ..saved, is_safe_to_try })
  _ = eric.send(Server.remedies.update(remedy_id, change))
}

// ## Guides

// Returns the id of a new draft.
pub fn new_guide(wendy: TestClient, root: Step, title: Str = "No heat") -> Text {
  id = wendy.send(Server.drafts.create(About { title }))
  replace_step(wendy, id, [], root)
  id
}

pub fn live_guide(wendy: TestClient, root: Step, title: Str = "No heat") -> Text {
  id = new_guide(wendy, root, title)
  publish(wendy, id)
  id
}

pub fn publish(wendy: TestClient, id: Str) {
  wendy.send(Server.publishing.publish(Seen.of(draft_of(wendy, id))))
}

pub fn withdraw(wendy: TestClient, id: Str) {
  wendy.send(Server.publishing.withdraw(Seen.of(live_of(wendy, id) else panic("it isn't live"))))
}

pub fn live_of(colleague: TestClient, id: Str) -> LiveEdition? {
  colleague.send(Server.guides.one(id)).live
}

// How many cautions each guide has, in the order of their titles.
pub fn caution_counts(colleague: TestClient) -> List<Int> {
  colleague.send(Server.guides.list()).map(it => it.caution_count)
}

pub fn draft_of(colleague: TestClient, id: Str) -> ShownDraft {
  colleague.send(Server.guides.one(id)).draft
}

pub fn place_in(colleague: TestClient, id: Str, path: [Answer]) -> Seen<Place> {
  Seen.of(draft_of(colleague, id).guide.root.place(path) else panic("there's no such step"))
}

pub fn replace_step(wendy: TestClient, id: Str, path: [Answer], step: Step) {
  wendy.send(Server.drafts.replace(id, place_in(wendy, id, path), step))
}

pub fn set_summary(wendy: TestClient, id: Str, summary: Str) {
  about = draft_of(wendy, id).guide.about
  _ = wendy.send(Server.drafts.describe(id, Edit.of(about, About { ..about, summary })))
}
