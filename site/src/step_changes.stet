// Saves a change to one step of a draft, and offers to undo it.
import calls { Seen }
import widgets/toasts
import ../../share/tree { Place, Step }
import ../../src/drafts

// `step` has taken the place of the one in `before`, and `done` tells the writer so.
data Change { guide_id: Text, before: Place, step: Step, done: Text }

var undoable: Change? = none

pub fn replace_step(guide_id: Text, seen: Seen<Place>, step: Step, done: Text) {
  await Server.drafts.replace(guide_id, seen, step)
  @undoable = Change { guide_id, before: seen.value, step, done }
  offer_undo.restart()
}

// This is a task because an action that waits before a save counts as unsaved work.
task offer_undo {
  run while @undoable is some(change)

  if await toasts.show_with_button(change.done, "Undo") { undo(change) }
  @undoable = none
}

// Undoing is a change like any other, so it's refused if someone has edited that step since.
action undo(change: Change) {
  overlap if running

  after = Place { ..change.before, step: change.step }
  // allow(unchecked-edit): This is what the writer saved, and no refresh can change it.
  await Server.drafts.replace(change.guide_id, Seen.of(after), change.before.step)
}
