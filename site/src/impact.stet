// What a fault means for the live guides, and which faults it could be mistaken for. An engineer
// sees this as they type.
import icons { Icon }
import ../../share/catalog { Catalog }
import ../../share/fault { Fault }
import ../../share/look_alikes
import ../../share/review
import ../../share/tree
import ../../src/guides { LiveEdition }
import ./phrases

// `own_id` is none for a fault that hasn't been saved.
pub view Impact(known: Catalog, editions: [LiveEdition], fault: Fault, own_id: Text?) {
  live alike = known.faults.filter(
    (id, other) => id != own_id and not look_alikes.can_tell_apart(fault, other)
  )

  <section class="card stack" aria-label="In the live guides">
    <h2>"In the live guides"</h2>
    if editions.is_empty() { <p class="muted">"No guide is live."</p> }
    for edition in editions {
      <GuideImpact known={known} edition={edition} fault={fault}/>
    }
  </section>
  if not @alike.is_empty() {
    <section class="card stack" aria-label="Look-alikes">
      <h2>"Can't be told apart from"</h2>
      for other in @alike.values() key other.name {
        <div class="finding alike">
          <Icon name={icons.equal_approximately} class="muted"/>
          <strong>{other.name}</strong>
          <small>{phrases.look_alike_advice(known, fault, other)}</small>
        </div>
      }
    </section>
  }
}

view GuideImpact(known: Catalog, edition: LiveEdition, fault: Fault) {
  live root = edition.guide.root
  live verdict = review.verdict(@root, fault, known.remedies)

  <div class="finding impact">
    <Icon
      name={if @verdict is :misled { icons.triangle_alert } else { icons.check }}
      class={@verdict.tone}
    />
    <strong>{edition.guide.about.title}</strong>
    if @verdict is not :misled { <small>{@verdict.label}</small> }
    for path in review.cautioned_paths(@root, [fault], known.remedies) key tree.letters(path) {
      step = @root.at(path) else continue
      <small>"Customers see a caution on “{phrases.step(known, step)}”."</small>
    }
  </div>
}
