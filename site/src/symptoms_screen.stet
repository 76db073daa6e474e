// The table of symptoms, and the form that adds or edits one.
import calls
import editing { Draft }
import fields
import icons { Icon }
import extra/data_table { DataTable, column }
import widgets/dialog
import ../../share/catalog { Symptom }
import ../../src/account
import ../../src/symptoms { ShownSymptom }
import ./layout { Field, LongField, SaveOrCancel, Shell }
import ./row_actions { RowActions }

data Row { id: Text, name: Text, wording: Text, hint: Text }

Row is fields.Fields

view SymptomsScreen() at "/symptoms" in Shell {
  live listed = await Server.symptoms.list()
  live permissions = await Server.account.my_permissions()
  live may_edit = @permissions.has(:keep_faults)
  live columns = [
    column("name", "Symptom", cell_class: "wrap"),
    column("wording", "Question for customers", cell_class: "wrap", also_shows: ["hint"]),
    data_table.actions_column("Actions", width: 96),
  ]
  live table = data_table.table(@listed.map(row_for), row => row.id, @columns, default_sort: "name")
  var is_adding = false

  <title>"Symptoms"</title>
  <main class="flow">
    <header>
      <hgroup>
        <h1>"Symptoms"</h1>
        <p>"What a customer can check for themselves. Each question in a guide asks about one."</p>
      </hgroup>
      if @may_edit {
        <button class="primary" on.click={@is_adding = true}>
          <Icon name={icons.plus}/>"Add a symptom"
        </button>
      }
    </header>
    <DataTable table={@table} label="Symptoms" empty="No symptoms have been recorded yet.">
      view cell(row, field) {
        match field {
          "name" => <strong>{row.name}</strong>
          "wording" => <div class="two-lines">
            <span class="wording">{row.wording}</span><small>{row.hint}</small>
          </div>
          "actions" => if @may_edit and @listed.first_where(it => it.id == row.id) is some(shown) {
            <Actions shown={shown}/>
          }
          else => "{@table.cell_text(row, field)}"
        }
      }
    </DataTable>
    if @is_adding {
      <SymptomForm saved={none} on.close={@is_adding = false}/>
    }
  </main>
}

fn row_for(shown: ShownSymptom) -> Row {
  Symptom { name, wording, hint } = shown.symptom
  Row { id: shown.id, name, wording, hint }
}

view Actions(shown: ShownSymptom) {
  live decision = calls.deciding_on(shown)
  var is_editing = false

  <RowActions
    name={shown.symptom.name}
    on.change={@is_editing = true}
    on.delete={await Server.symptoms.delete(@decision.seen)}
  />
  if @is_editing {
    <SymptomForm saved={shown} on.close={@is_editing = false}/>
  }
}

view SymptomForm(saved: ShownSymptom?, on.close) {
  live heading = if saved is none { "Add a symptom" } else { "Edit this symptom" }
  var draft = Draft.of(saved?.symptom)

  <dialog.Dialog aria-label={@heading} on.close={on.close()}>
    <form
      edits={edit @draft}
      key={saved?.id else ""}
      on.submit={
        if saved is some(it) {
          await Server.symptoms.update(it.id, form)
        } else {
          _ = await Server.symptoms.add(form)
        }
        on.close()
      }
    >
      <h2>{@heading}</h2>
      <Field label="Name" value={edit @draft.name} placeholder="Blank screen" required autofocus/>
      <Field
        label="Question for customers"
        value={edit @draft.wording}
        placeholder="Is the screen blank?"
        required
      />
      <LongField label="How to check (optional)" value={edit @draft.hint}/>
      <p class="muted">
        "“Yes” has to mean that the symptom is there. Guides keep their own wording, so for a different meaning, add a new symptom."
      </p>
      <SaveOrCancel on.cancel={on.close()}/>
    </form>
  </dialog.Dialog>
}
