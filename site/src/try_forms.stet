// The dialog in which a writer chooses the remedy for a try.
import icons { Icon }
import widgets/dialog
import ../../share/catalog { Catalog }
import ../../share/review { Stop }
import ../../share/walk
import ./layout { SaveOrCancel }

// `tried_id` is the remedy of the try that's being changed, or none for a new try before the step.
pub view TryButton(known: Catalog, stop: Stop, tried_id: Text?, on.choose: Text) {
  var is_open = false

  <button on.click={@is_open = true}>
    if tried_id is none {
      <Icon name={icons.hand}/>"Try a remedy first"
    } else {
      <Icon name={icons.pencil}/>"Change remedy"
    }
  </button>
  if @is_open {
    <TryForm
      known={known}
      stop={stop}
      tried_id={tried_id}
      on.choose={
        await on.choose(value)
        @is_open = false
      }
      on.close={@is_open = false}
    />
  }
}

view TryForm(known: Catalog, stop: Stop, tried_id: Text?, on.choose: Text, on.close) {
  live heading = if tried_id is none { "Add a try" } else { "Change this try" }

  fn choose(remedy_id: Text) { await on.choose(remedy_id) }

  <dialog.Dialog aria-label={@heading} on.close={on.close()}>
    // allow(unchecked-edit): Whoever is given the choice saves it with a decision on this step.
    <form on.submit={await choose(form)}>
      <h2>{@heading}</h2>
      <div>
        <label>
          "Remedy"
          <select name="remedy_id" value={tried_id else ""} required autofocus>
            <option value="">"Choose one…"</option>
            <Choices known={known} stop={stop} is_safe={true}/>
            <Choices known={known} stop={stop} is_safe={false}/>
          </select>
        </label>
      </div>
      <p class="muted">
        "The customer sees its steps, and is asked “Did that fix it?” Yes ends the guide, and No goes on."
      </p>
      <SaveOrCancel
        save={if tried_id is none { "Add try" } else { "Save" }}
        on.cancel={on.close()}
      />
    </form>
  </dialog.Dialog>
}

// The remedies that are safe to try, or the rest, with how many of the step's faults each cures.
view Choices(known: Catalog, stop: Stop, is_safe: Bool) {
  <optgroup label={if is_safe { "Safe to try" } else { "Not marked as safe to try" }}>
    for id in known.remedy_ids() if walk.is_safe(id, known.remedies) == is_safe {
      cured = stop.cured_ids(id, known.faults).size
      <option value={id}>"{known.remedy_name(id)} (cures {cured})"</option>
    }
  </optgroup>
}
