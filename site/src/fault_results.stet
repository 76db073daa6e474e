// A row for each fault, saying where a draft takes it.
import fields
import extra/data_table { column, DataTable }
import ../../share/catalog { Catalog }
import ../../share/fault { Fault }
import ../../share/review { Stop, Verdict }
import ../../share/tree { Step }
import ./phrases

// `ends_at` names the endings that the fault can reach, and any try that cures it.
data Row { id: Text, name: Text, needs: Text, ends_at: Text, verdict: Verdict }

Row is fields.Fields

// `on.trace` is given the id of a fault to follow on the chart.
pub view FaultResults(known: Catalog, root: Step, stops: [Stop], on.trace: Text) {
  live verdicts = Verdict.all.map(it => data_table.FilterOption { value: it.name, label: it.label })
  live columns = [
    column("name", "Fault", cell_class: "wrap"),
    column("needs", "Needs", cell_class: "wrap"),
    column("ends_at", "Ends at", cell_class: "wrap"),
    column("verdict", "Result", options: @verdicts),
    data_table.actions_column("Actions", width: 96),
  ]
  live rows = known.faults.map((id, fault) => row_for(known, root, stops, id, fault))
  live table = data_table.table(@rows, row => row.id, @columns, default_sort: "verdict,name")

  <DataTable table={@table} label="Results" empty="No faults have been recorded yet.">
    view cell(row, field) {
      match field {
        "name" => <a href="/faults/{row.id}">{row.name}</a>
        "verdict" => <span class="badge {row.verdict.tone}">{row.verdict.label}</span>
        "actions" => <button
          class="small"
          aria-label="Trace {row.name}"
          on.click={on.trace(row.id)}
        >
          "Trace"
        </button>
        else => "{@table.cell_text(row, field)}"
      }
    }
  </DataTable>
}

fn row_for(known: Catalog, root: Step, stops: [Stop], id: Str, fault: Fault) -> Row {
  var last_steps = Set<Text>(), wrong_tries = Set<Text>()
  for stop in stops {
    step = stop.place.step
    if step is :ask(_, _, _) or not stop.fault_ids.has(id) { continue }
    match step {
      :attempt(remedy_id, _) => match review.try_effect(remedy_id, fault, known.remedies) {
        :cures => { last_steps.add(phrases.step(known, step)) }
        :lets_go_on => {}
        :wrong => { wrong_tries.add("“{known.remedy_name(remedy_id)}”") }
      }
      else => { last_steps.add(phrases.step(known, step)) }
    }
  }

  on_the_way = if wrong_tries.is_empty() {
    ""
  } else {
    " (wrongly tries {wrong_tries.keys().join(", ")})"
  }

  Row {
    id,
    name: fault.name,
    needs: known.cure_for(fault),
    ends_at: last_steps.keys().join(", or ") + on_the_way,
    verdict: review.verdict(root, fault, known.remedies),
  }
}
