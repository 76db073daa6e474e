// The badges that several screens draw.
import ../../share/catalog { Catalog }
import ../../share/fault { Fault }

// `number` is that of the live edition, if there is one.
pub view LiveBadge(number: Int?) {
  if number is some(edition) {
    <span class="badge success">"Live: edition {edition}"</span>
  } else {
    <span class="badge">"Not live"</span>
  }
}

pub view DangerBadge(fault: Fault) {
  if fault.is_dangerous { <span class="badge danger">"Dangerous"</span> }
}

pub view SymptomBadges(known: Catalog, fault: Fault) {
  <div class="badges">
    for id in fault.always { <span class="badge">{known.symptom_name(id)}</span> }
    for id in fault.sometimes {
      <span class="badge sometimes">"{known.symptom_name(id)} (sometimes)"</span>
    }
  </div>
}
