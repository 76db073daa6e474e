// The screens where an engineer records or changes a fault. A writer can read the second.
import calls
import editing { Draft }
import icons { Icon }
import router
import widgets/dialog
import widgets/relative_time { RelativeTime }
import widgets/toasts
import ../../share/catalog { Catalog }
import ../../share/fault { Fault, Frequency }
import ../../src/account
import ../../src/faults { ShownFault }
import ./layout { BackLink, Field, LongField, SaveOrCancel, Shell }

view NewFaultScreen() at "/new-fault" in Shell {
  live known = await Server.faults.whole_catalog()
  live permissions = await Server.account.my_permissions()

  <title>"Record a fault"</title>
  <main class="flow">
    <hgroup><BackLink href="/faults">"Faults"</BackLink><h1>"Record a fault"</h1></hgroup>
    <FaultForm known={@known} saved={none} may_edit={@permissions.has(:keep_faults)}/>
  </main>
}

view FaultScreen(id: Text) at "/faults/{id}" in Shell {
  live known = await Server.faults.whole_catalog()
  live found = await Server.faults.one(id)
  live permissions = await Server.account.my_permissions()
  live may_edit = @permissions.has(:keep_faults)

  <title>{@found.shown.fault.name}</title>
  <main class="flow">
    <header>
      <hgroup>
        <BackLink href="/faults">"Faults"</BackLink>
        <h1>{@found.shown.fault.name}</h1>
        <p>"Saved by {@found.changed_by} " <RelativeTime at={@found.changed_at} is_past={true}/></p>
      </hgroup>
      if @may_edit { <DeleteButton shown={@found.shown}/> }
    </header>
    <FaultForm known={@known} saved={@found.shown} may_edit={@may_edit}/>
  </main>
}

view DeleteButton(shown: ShownFault) {
  live decision = calls.deciding_on(shown)

  <button
    class="ghost"
    on.click={
      detail =
        "Guides will no longer be tested against it, and any cautions that it causes will go."
      if await dialog.confirm(
        "Delete this fault?",
        detail: detail,
        accept: "Delete",
        is_destructive: true,
      ) {
        await Server.faults.delete(@decision.seen)
        router.replace("/faults")
      }
    }
  >
    <Icon name={icons.trash_2}/>"Delete fault"
  </button>
}

view FaultForm(known: Catalog, saved: ShownFault?, may_edit: Bool) {
  var draft = Draft.of(copy saved?.fault)

  <form
    class="fault-form"
    edits={edit @draft}
    key={saved?.id else ""}
    on.submit={
      if saved is some(it) {
        await Server.faults.update(it.id, form)
      } else {
        _ = await Server.faults.add(form)
      }

      toasts.show("The fault has been saved.", kind: :success)
      router.push("/faults")
    }
  >
    <fieldset class="card stack" disabled={not may_edit}>
      <Field label="Name" value={edit @draft.name} placeholder="Flat batteries" required/>
      <label>
        "Remedy"
        <select value={edit @draft.remedy_id}>
          <option value="">"None: only support can help"</option>
          for id in known.remedy_ids() { <option value={id}>{known.remedy_name(id)}</option> }
        </select>
      </label>
      <LongField label="Note for colleagues (optional)" value={edit @draft.note}/>
      <SymptomChoices known={known} always={edit @draft.always} sometimes={edit @draft.sometimes}/>
    </fieldset>
    <aside class="stack">
      if may_edit {
        <SaveOrCancel save="Save fault" on.cancel={router.push("/faults")}/>
      } else {
        <p class="muted">"Only an engineer can change a fault."</p>
      }
    </aside>
  </form>
}

view SymptomChoices(
  known: Catalog,
  edit always: Draft<List<Text>>,
  edit sometimes: Draft<List<Text>>,
) {
  live typed = Fault {
    name: "?",
    always: @always.value() else [],
    sometimes: @sometimes.value() else [],
  }

  fn choose(id: Str, frequency: Frequency) {
    changed = @typed.with_frequency(id, frequency)
    @always.set(changed.always)
    @sometimes.set(changed.sometimes)
  }

  <hgroup>
    <h2>"Which symptoms does it show?"</h2>
    <p>"“Sometimes” sends this fault down both answers to a question."</p>
  </hgroup>
  if known.symptoms.is_empty() {
    <p class="empty"><a href="/symptoms">"Add some symptoms first."</a></p>
  }
  <ul class="list symptom-choices">
    for id in known.symptom_ids() {
      name = known.symptom_name(id)
      <li>
        <div>{name}</div>
        <span class="segmented" role="group" aria-label={name}>
          for frequency in Frequency.all key frequency {
            <button
              type="button"
              class="small {frequency.name}"
              aria-label="{name}: {frequency.label}"
              aria-pressed={@typed.frequency(id) == frequency}
              on.click={choose(id, frequency)}
            >
              {frequency.label}
            </button>
          }
        </span>
      </li>
    }
  </ul>
}
