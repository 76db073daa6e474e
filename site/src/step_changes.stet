// Saves a change to one step of a draft, and offers to undo the writer's changes, newest first.
import calls { Seen }
import widgets/toasts
import ../../share/tree { Place, Step }
import ../../src/drafts

// `step` has taken the place of the one in `before`, and `done` tells the writer so.
data Change { guide_id: Text, before: Place, step: Step, done: Text }

// The last is on offer, and each of the others was when the next was made.
var undoable: List<Change> = []
var unanswered_saves = 0

// Changes the step at `place`. If someone else has changed it while it was shown, the writer's next
// change is stopped, and they're told.
pub helper step_editor(guide_id: Text, place: Place) {
  live decision = calls.deciding_on(place)
  pub live seen = @decision.seen

  pub fn change_to(step: Step, done: Text) { await replace_step(guide_id, @seen, step, done) }
}

pub fn replace_step(guide_id: Text, seen: Seen<Place>, step: Step, done: Text) {
  await save(guide_id, seen, step)
  @undoable.push(Change { guide_id, before: seen.value, step, done })
}

fn save(guide_id: Text, seen: Seen<Place>, step: Step) {
  @unanswered_saves += 1
  on_exit(() => { @unanswered_saves -= 1 })
  await Server.drafts.replace(guide_id, seen, step)
}

// This is a task because an action that waits before a save counts as unsaved work.
task offer_undo {
  // While a later change is on its way, the offer mustn't run out, or be taken out of turn.
  run while @unanswered_saves == 0 and @undoable.last() is some(change)

  if await toasts.show_with_button(change.done, "Undo") { undo_last() } else { @undoable.clear() }
}

// Undoing is a change like any other, so it's refused if someone has edited that step since.
action undo_last() {
  overlap if running

  change = @undoable.pop() else panic("it was on offer")
  after = Place { ..change.before, step: change.step }

  // allow(unchecked-edit): This is what the writer saved, and no refresh can change it.
  await save(change.guide_id, Seen.of(after), change.before.step) catch error {
    if error.kind is :unreachable | :uncertain {
      @undoable.push(change)
    } else {
      @undoable = apart_from(@undoable, change)
    }

    fail error
  }
}

// Leaves out the changes that `refused` was built on. Another writer may have chosen just what one
// of those left, and the server would then let its Undo overwrite that.
fn apart_from(earlier: [Change], refused: Change) -> List<Change> {
  var stuck: List<Change> = [refused], free = List<Change>()
  for change in reverse earlier {
    if stuck.any(it => it.overlaps(change)) { stuck.push(change) } else { free.insert(0, change) }
  }

  free
}

// Whether both are to the same step, or one's step is under the other's.
fn Change.overlaps(self, other: Change) -> Bool {
  (path, other_path) = (@before.path(), other.before.path())
  shared_size = min(path.size, other_path.size)
  @guide_id == other.guide_id and path[..shared_size] == other_path[..shared_size]
}
