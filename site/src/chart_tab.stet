// The chart of a draft, with the selected step and the findings beside it.
import ../../share/catalog { Catalog }
import ../../share/guide { max_questions }
import ../../share/review { Stop }
import ./chart { Chart }
import ./findings { Findings }
import ./step_panel { StepPanel }

// `traced_id` is the fault whose way is picked out on the chart, or "" for none.
pub view ChartTab(
  guide_id: Text,
  known: Catalog,
  stops: [Stop],
  may_edit: Bool,
  edit traced_id: Text,
) {
  // A new guide has only one place to begin.
  var selected_id: Text? = if stops.size == 1 { "" } else { none }

  fn jump_to(id: Text) {
    @selected_id = id
    Window.focus("step-{id}")
  }

  <div class="chart-tab">
    <div class="stack">
      <div class="row tools">
        <select aria-label="Trace a fault" value={edit @traced_id}>
          <option value="">"Trace a fault…"</option>
          for id in known.fault_ids() { <option value={id}>{known.fault_name(id)}</option> }
        </select>
        <small class="muted">
          if may_edit {
            "Select a step to edit it."
          } else {
            "Select a step to see the faults that reach it."
          }
        </small>
      </div>
      <Chart
        known={known}
        stops={stops}
        selected_id={@selected_id}
        traced_id={if known.faults.has(@traced_id) { @traced_id } else { none }}
        on.select={@selected_id = value}
      />
    </div>
    <aside class="stack">
      if stops.first_where(it => it.id == @selected_id) is some(stop) {
        <StepPanel
          key={stop.id}
          guide_id={guide_id}
          known={known}
          stop={stop}
          room={max_questions - stops.count(it => it.place.step is not :end(_))}
          may_edit={may_edit}
          on.close={@selected_id = none}
        />
      }
      <Findings known={known} stops={stops} on.select={jump_to(value)}/>
    </aside>
  </div>
}
