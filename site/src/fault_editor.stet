// The screens where an engineer records or changes a fault. A writer can read the second.
import calls { Edit }
import drafts
import editing { Draft }
import form_state
import icons { Icon }
import router
import widgets/dialog
import widgets/relative_time { RelativeTime }
import widgets/toasts
import ../../share/catalog { Catalog }
import ../../share/fault { Fault, Frequency }
import ../../src/account
import ../../src/faults { ShownFault }
import ../../src/guides { LiveEdition }
import ./badges { DangerBadge, SymptomBadges }
import ./fault_sheet { Sheet }
import ./impact { Impact }
import ./layout { BackLink, Checkbox, Field, LongField, Shell }

view NewFaultScreen() at "/new-fault" in Shell {
  live known = await Server.faults.whole_catalog()
  live editions = await Server.guides.live_editions()
  live permissions = await Server.account.my_permissions()

  <title>"Record a fault"</title>
  <main class="flow">
    <hgroup><BackLink href="/faults">"Faults"</BackLink><h1>"Record a fault"</h1></hgroup>
    if @permissions.has(:keep_faults) {
      <FaultForm known={@known} editions={@editions} saved={none}/>
    } else {
      <p class="empty">"Only an engineer can record a fault."</p>
    }
  </main>
}

view FaultScreen(id: Text) at "/faults/{id}" in Shell {
  live known = await Server.faults.whole_catalog()
  live found = await Server.faults.one(id)
  live editions = await Server.guides.live_editions()
  live permissions = await Server.account.my_permissions()
  live may_edit = @permissions.has(:keep_faults)

  <title>{@found.shown.fault.name}</title>
  <main class="flow">
    <header>
      <hgroup>
        <BackLink href="/faults">"Faults"</BackLink>
        <h1>{@found.shown.fault.name}</h1>
        <p>"Saved by {@found.changed_by} " <RelativeTime at={@found.changed_at} is_past={true}/></p>
      </hgroup>
      if @may_edit { <DeleteButton shown={@found.shown}/> }
    </header>
    if @may_edit {
      <FaultForm known={@known} editions={@editions} saved={@found.shown}/>
    } else {
      <FaultFacts known={@known} editions={@editions} shown={@found.shown}/>
    }
  </main>
}

view FaultFacts(known: Catalog, editions: [LiveEdition], shown: ShownFault) {
  <div class="fault-form">
    <section class="card stack">
      <DangerBadge fault={shown.fault}/>
      <h2>"Symptoms"</h2>
      <SymptomBadges known={known} fault={shown.fault}/>
      <h2>"Remedy"</h2>
      <p>{known.cure_for(shown.fault)}</p>
      if not shown.fault.note.is_blank() { <h2>"Note"</h2><p>{shown.fault.note}</p> }
      <p class="muted">"Only an engineer can change a fault."</p>
    </section>
    <aside class="stack">
      <Impact known={known} editions={editions} fault={shown.fault} own_id={shown.id}/>
    </aside>
  </div>
}

view DeleteButton(shown: ShownFault) {
  live decision = calls.deciding_on(shown)

  <button
    class="ghost"
    on.click={
      detail =
        "Guides will no longer be tested against it, and any cautions that it causes will go."
      if await dialog.confirm(
        "Delete this fault?",
        detail: detail,
        accept: "Delete",
        is_destructive: true,
      ) {
        await Server.faults.delete(@decision.seen)
        router.replace("/faults")
      }
    }
  >
    <Icon name={icons.trash_2}/>"Delete fault"
  </button>
}

view FaultForm(known: Catalog, editions: [LiveEdition], saved: ShownFault?) {
  var draft = Draft.of(Sheet.of(known, copy saved?.fault))

  // The name plays no part in a walk, and may not have been typed yet.
  live typed = fault_sheet.with_symptoms(
    Fault {
      name: "?",
      remedy_id: @draft.remedy_id.value(),
      is_dangerous: @draft.is_dangerous.value() == true,
    },
    @draft.symptoms.value() else [],
  )

  // Taking an Edit has the form stop and ask about any change that has reached the page. The server
  // refuses the save for one that hasn't.
  fn save(change: Edit<Sheet>) {
    fault = form_state.typed(change).fault()
    if saved is some(it) {
      _ = await Server.faults.update(it.id, Edit.of(it.fault, fault))
    } else {
      _ = await Server.faults.add(fault)
    }
  }

  <form
    class="fault-form"
    edits={edit @draft}
    key={saved?.id else ""}
    on.submit={
      await save(form)
      form.reset()
      toasts.show("The fault has been saved.", kind: :success)
      router.push("/faults")
    }
  >
    <fieldset class="card stack">
      <Field label="Name" value={edit @draft.name} placeholder="Flat batteries" required/>
      <label>
        "Remedy"
        <select value={edit @draft.remedy_id}>
          <option value="">"None: only support can help"</option>
          for id in known.remedy_ids() { <option value={id}>{known.remedy_name(id)}</option> }
        </select>
      </label>
      <Checkbox
        label="Dangerous"
        hint="No guide may try any remedy for it but its own, even one that's safe to try."
        checked={edit @draft.is_dangerous}
      />
      <LongField label="Note for colleagues (optional)" value={edit @draft.note}/>
      <SymptomChoices known={known} saved={copy saved?.fault} sheet={edit @draft}/>
    </fieldset>
    <aside class="stack">
      if not @typed.symptom_ids().is_empty() {
        <Impact known={known} editions={editions} fault={@typed} own_id={saved?.id}/>
      }
      <drafts.Autosave name="fault"/>
      <footer>
        <button
          type="button"
          on.click={
            form.reset()
            router.push("/faults")
          }
        >
          "Cancel"
        </button>
        <button class="primary">"Save fault"</button>
      </footer>
    </aside>
  </form>
}

view SymptomChoices(known: Catalog, saved: Fault?, edit sheet: Draft<Sheet>) {
  <hgroup>
    <h2>"Which symptoms does it show?"</h2>
    <p>"“Sometimes” sends this fault down both answers to a question."</p>
  </hgroup>
  if known.symptoms.is_empty() {
    <p class="empty"><a href="/symptoms">"Add some symptoms first."</a></p>
  }
  <ul class="list symptom-choices">
    for i, row in @sheet.symptoms {
      name = known.symptom_name(row.id.text())
      <li>
        <div>
          {name}
          // When Stet asks whose change to keep, it doesn't say what the other one is.
          if saved?.frequency(row.id.text()) is some(was) and row.frequency.value() != was {
            <small class="saved-as">"Saved as “{was.label}”"</small>
          }
        </div>
        <span
          class="segmented"
          role="group"
          aria-label={name}
          form-part={edit @sheet.symptoms[i].frequency}
        >
          for frequency in Frequency.all key frequency {
            <button
              type="button"
              class="small {frequency.name}"
              aria-label="{name}: {frequency.label}"
              aria-pressed={row.frequency.value() == frequency}
              on.click={@sheet.symptoms[i].frequency.set(frequency)}
            >
              {frequency.label}
            </button>
          }
        </span>
      </li>
    }
  </ul>
}
