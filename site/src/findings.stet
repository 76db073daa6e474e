// What the test found in a guide, worst first.
import icons { Icon }
import ../../share/catalog { Catalog }
import ../../share/look_alikes { LookAlikes }
import ../../share/review { Finding, Stop }
import ../../share/walk
import ./phrases

pub view Findings(known: Catalog, stops: [Stop], on.select: Text) {
  live flagged =
    stops.filter(it => it.finding is not none).sorted_by(it => it.finding.map(urgency) else 0)
  live pairs = look_alikes.pairs(known.faults)

  <section class="card stack findings" aria-label="Findings">
    <h2>"What the test found"</h2>
    if known.faults.is_empty() {
      <p class="alert warning">
        "No faults have been recorded, so there's nothing to test against."
      </p>
    } else if not stops.any(it => it.finding?.stops_publishing() == true) {
      <p class="alert success">"Every fault reaches its own remedy, or support."</p>
    }
    for stop in @flagged {
      finding = stop.finding else continue
      <button class="plain finding" on.click={on.select(stop.id)}>
        <FindingText known={known} stop={stop} finding={finding}/>
      </button>
    }
    for pair in @pairs key (pair.first_id, pair.second_id) {
      <LookAlikeNote known={known} pair={pair}/>
    }
  </section>
}

table urgency(finding: Finding) -> Int {
  :wrong(_)     => 0
  :untested     => 1
  :unfinished   => 2
  :pointless(_) => 3
}

view FindingText(known: Catalog, stop: Stop, finding: Finding) {
  live words = phrases.step(known, stop.place.step)

  match finding {
    :wrong(ids) if stop.place.step is :attempt(remedy_id, _) => {
      <Icon name={icons.circle_x} class="danger"/>
      <strong>"Wrong try: {known.remedy_name(remedy_id)}"</strong>
      for id in ids {
        fault = known.faults.get(id) else continue
        why = phrases.why_wrong(walk.is_safe(remedy_id, known.remedies), fault.is_dangerous)
        <small>"“{fault.name}” gets here, but needs “{known.cure_for(fault)}”. {why}"</small>
      }
    }
    :untested if stop.place.step is :attempt(remedy_id, _) => {
      <Icon name={icons.flask_conical_off} class="warning"/>
      <strong>"Untested try: {known.remedy_name(remedy_id)}"</strong>
      <small>"It cures no fault that gets here, so remove it or have such a fault recorded."</small>
    }
    :wrong(ids) => {
      <Icon name={icons.circle_x} class="danger"/>
      <strong>"Wrong ending: {@words}"</strong>
      for id in ids {
        fault = known.faults.get(id) else continue
        <small>"“{fault.name}” ends here, but needs “{known.cure_for(fault)}”."</small>
      }
    }
    :untested => {
      <Icon name={icons.flask_conical_off} class="warning"/>
      <strong>"Untested ending: {@words}"</strong>
      <small>"No fault ends here, so it needs a referral or a recorded fault."</small>
    }
    :unfinished => {
      <Icon name={icons.circle_dashed} class="warning"/>
      <strong>"Unfinished branch"</strong>
      <small>
        if stop.place.trail.last() is some(turn) {
          "Nothing follows “{turn.answer.label}” to “{phrases.prompt(known, turn.prompt)}”"
        } else {
          "The guide has no first step yet."
        }
      </small>
    }
    :pointless(why) => {
      <Icon name={icons.scissors} class="warning"/>
      <strong>"Pointless question: {@words}"</strong>
      <small>{phrases.pointless(why)}</small>
    }
  }
}

pub view LookAlikeNote(known: Catalog, pair: LookAlikes) {
  <div class="finding look-alikes">
    <Icon name={icons.equal_approximately} class="muted"/>
    <strong>
      "Can't tell apart: {known.fault_name(pair.first_id)} and {known.fault_name(pair.second_id)}"
    </strong>
    if known.faults.get(pair.first_id) is some(first)
        and known.faults.get(pair.second_id) is some(second) {
      <small>{phrases.look_alike_advice(known, first, second)}</small>
    }
  </div>
}
