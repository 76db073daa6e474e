// Draws a guide as a ladder: "yes" goes across, and "no" goes down. That takes one row for each
// ending or try, and few columns, so the words stay at full size.
import icons { Icon }
import ../../share/catalog { Catalog }
import ../../share/review { Stop }
import ../../share/tree { Answer, Ending }
import ./phrases

// A step's cell in the grid, counting from 1. `row_above` is the row of the step before it.
data Cell { stop: Stop, row: Int, column: Int, row_above: Int }

fn lay_out(stops: [Stop]) -> List<Cell> {
  var cells = List<Cell>(), row = 1
  var rows = Map<List<Answer>, Int>()
  for stop in stops {
    path = stop.place.path()
    row_above = if path.is_empty() { row } else { rows.get(path[..path.size - 1]) else row }
    cells.push(Cell { stop, row, column: 1 + path.count(it => it is :yes), row_above })
    rows[path] = row
    if stop.place.step is not :ask(_, _, _) { row += 1 }
  }

  cells
}

pub view Chart(
  known: Catalog,
  stops: [Stop],
  selected_id: Text?,
  traced_id: Text?,
  on.select: Text,
) {
  <div
    class="chart"
    class.tracing={traced_id is not none}
    role="group"
    aria-label="Chart of the guide"
  >
    for cell in lay_out(stops) key cell.stop.id {
      is_faded = traced_id is some(id) and not cell.stop.fault_ids.has(id)
      if cell.stop.place.trail.last() is some(turn) {
        <Edge cell={cell} answer={turn.answer} is_faded={is_faded}/>
      }
      <Node
        known={known}
        stop={cell.stop}
        class.faded={is_faded}
        style.grid-row="{cell.row}"
        style.grid-column="{cell.column}"
        aria-pressed={selected_id == cell.stop.id}
        on.click={on.select(cell.stop.id)}
      />
      if cell.stop.place.step is :attempt(remedy_id, _) {
        <Fixed
          cell={Cell { ..cell, column: cell.column + 1, row_above: cell.row }}
          cured_ids={cell.stop.cured_ids(remedy_id, known.faults)}
          traced_id={traced_id}
        />
      }
    }
  </div>
}

view Edge(cell: Cell, answer: Answer, is_faded: Bool) {
  <div
    class="edge {answer.name}"
    class.faded={is_faded}
    aria-hidden="true"
    style.grid-row-start="{cell.row_above}"
    style.grid-row-end="{max(cell.row, cell.row_above + 1)}"
    style.grid-column="{cell.column}"
  >
    <span>{answer.label}</span>
  </div>
}

// Where "yes" leads from a try. It isn't a step, so it can't be selected.
view Fixed(cell: Cell, cured_ids: [Text], traced_id: Text?) {
  live is_faded = traced_id is some(id) and not cured_ids.has(id)

  <Edge cell={cell} answer={:yes} is_faded={@is_faded}/>
  <div
    class="fixed"
    class.success={not cured_ids.is_empty()}
    class.faded={@is_faded}
    style.grid-row="{cell.row}"
    style.grid-column="{cell.column}"
  >
    <Icon name={icons.circle_check}/>"Fixed: {phrases.fault_count(cured_ids.size).lower_ascii()}"
  </div>
}

view Node(known: Catalog, stop: Stop, ...button) {
  live path = stop.place.path()

  <button
    type="button"
    id="step-{stop.id}"
    class="plain node"
    class.attempt={stop.place.step is :attempt(_, _)}
    class.wrong={stop.finding is some(:wrong(_))}
    class.untested={stop.finding is some(:untested)}
    class.unfinished={stop.finding is some(:unfinished)}
    ...
  >
    <span class="sr-only">"{phrases.whereabouts(@path)}: "</span>
    match stop.place.step {
      :ask(question, _, _) => <span class="words">{question.wording}</span>
      :attempt(_, _) => <span class="words">
        <Icon name={icons.hand}/>{phrases.step(known, stop.place.step)}
      </span>
      :end(ending) => <span class="words ending" class.referral={ending is :referral}>
        <Icon name={icon_for(ending)}/>{phrases.ending(known, ending)}
      </span>
    }
    <span class="foot">
      <span class="count">{phrases.fault_count(stop.fault_ids.size)}</span>
      match stop.finding {
        some(:wrong(ids)) => <span class="badge danger">"{ids.size} wrong"</span>
        some(:untested) => <span class="badge warning">"Untested"</span>
        some(:pointless(_)) => <span class="badge warning">"Pointless"</span>
        some(:unfinished) | none => {}
      }
    </span>
  </button>
}

pub fn icon_for(ending: Ending) -> icons.Drawing {
  match ending {
    :remedy(_) => icons.wrench
    :referral => icons.headset
    :unfinished => icons.circle_dashed
  }
}
