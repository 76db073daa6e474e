// Saves a change to one step of a draft, and offers to undo it.
import calls { Seen }
import widgets/toasts
import ../../share/tree { Place, Step }
import ../../src/drafts

pub fn replace_step(guide_id: Text, seen: Seen<Place>, step: Step, done: Text) {
  await Server.drafts.replace(guide_id, seen, step)
  offer_undo(guide_id, seen.value, step, done)
}

// Undoing is a change like any other, so it's refused if someone has edited that step since.
action offer_undo(guide_id: Text, before: Place, step: Step, done: Text) {
  restart if running

  if await toasts.show_with_button(done, "Undo") {
    // allow(unchecked-edit): This is what the writer saved, and no refresh can change it.
    await Server.drafts.replace(guide_id, Seen.of(Place { ..before, step }), before.step)
  }
}
