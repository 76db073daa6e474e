// The table of remedies, and the form that adds or edits one.
import calls
import editing { Draft }
import fields
import icons { Icon }
import extra/data_table { column, DataTable }
import widgets/dialog
import ../../src/account
import ../../src/remedies { ShownRemedy }
import ./layout { Checkbox, Field, LongField, SaveOrCancel, Shell }
import ./row_actions { RowActions }

data Row { id: Text, name: Text, instructions: Text }

Row is fields.Fields

view RemediesScreen() at "/remedies" in Shell {
  live listed = await Server.remedies.list()
  live permissions = await Server.account.my_permissions()
  live may_edit = @permissions.has(:keep_faults)
  live columns = [
    column("name", "Remedy", cell_class: "wrap"),
    column("instructions", "Steps for customers", sortable: false, cell_class: "wrap"),
    data_table.actions_column("Actions", width: 96),
  ]
  live table = data_table.table(@listed.map(row_for), row => row.id, @columns, default_sort: "name")
  var is_adding = false

  <title>"Remedies"</title>
  <main class="flow">
    <header>
      <hgroup>
        <h1>"Remedies"</h1>
        <p>"What customers are told to try, along the way or at the end of a guide."</p>
      </hgroup>
      if @may_edit {
        <button class="primary" on.click={@is_adding = true}>
          <Icon name={icons.plus}/>"Add a remedy"
        </button>
      }
    </header>
    <DataTable table={@table} label="Remedies" empty="No remedies have been recorded yet.">
      view cell(row, field) {
        shown = @listed.first_where(it => it.id == row.id) else return
        match field {
          "name" => <div class="marked">
            <strong>{row.name}</strong>
            if shown.remedy.is_safe_to_try { <span class="badge success">"Safe to try"</span> }
          </div>
          "instructions" => <ol class="steps">
            for i, step in shown.remedy.directions().steps() key i { <li>{step}</li> }
          </ol>
          "actions" => if @may_edit { <Actions shown={shown}/> }
          else => "{@table.cell_text(row, field)}"
        }
      }
    </DataTable>
    if @is_adding { <RemedyForm saved={none} on.close={@is_adding = false}/> }
  </main>
}

fn row_for(shown: ShownRemedy) -> Row {
  Row { id: shown.id, name: shown.remedy.name, instructions: shown.remedy.instructions }
}

view Actions(shown: ShownRemedy) {
  live decision = calls.deciding_on(shown)
  var is_editing = false

  <RowActions
    name={shown.remedy.name}
    on.change={@is_editing = true}
    on.delete={await Server.remedies.delete(@decision.seen)}
  />
  if @is_editing {
    <RemedyForm saved={shown} on.close={@is_editing = false}/>
  }
}

view RemedyForm(saved: ShownRemedy?, on.close) {
  live heading = if saved is none { "Add a remedy" } else { "Edit this remedy" }
  var draft = Draft.of(saved?.remedy)

  <dialog.Dialog aria-label={@heading} on.close={on.close()}>
    <form
      edits={edit @draft}
      key={saved?.id else ""}
      on.submit={
        if saved is some(it) {
          await Server.remedies.update(it.id, form)
        } else {
          _ = await Server.remedies.add(form)
        }

        on.close()
      }
    >
      <h2>{@heading}</h2>
      <Field
        label="Name"
        value={edit @draft.name}
        placeholder="Replace the batteries"
        required
        autofocus
      />
      <LongField
        label="Steps, one on each line"
        value={edit @draft.instructions}
        rows="5"
        required
      />
      if saved is not none {
        <p class="muted">"Customers see new words at once, in every live guide that offers it."</p>
      }
      <Checkbox
        label="Safe to try"
        hint="It's harmless when it isn't the cure. Without this, a live try has a caution if a fault that needs something else gets there."
        checked={edit @draft.is_safe_to_try}
      />
      <SaveOrCancel on.cancel={on.close()}/>
    </form>
  </dialog.Dialog>
}
