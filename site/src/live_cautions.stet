// Tells writers which endings and tries of the live edition have a caution, and why.
import icons { Icon }
import ../../share/catalog { Catalog }
import ../../share/review
import ../../share/tree
import ../../src/guides { LiveEdition }
import ./phrases

pub view LiveCautions(known: Catalog, edition: LiveEdition) {
  live root = edition.guide.root
  live cautioned = review.cautioned_paths(@root, known.faults.values(), known.remedies)
  live counted = review.tally(@root, @cautioned)

  if not @cautioned.is_empty() {
    <div class="alert warning live-cautions">
      <Icon name={icons.triangle_alert}/>
      <div>
        <strong>
          "Customers see a caution on {phrases.tally(@counted)}. Mend the draft and publish it again."
        </strong>
        for path in @cautioned key tree.letters(path) {
          step = @root.at(path) else panic("the path came from this guide")
          ids = review.misled_ids(@root, path, known.faults, known.remedies)
          <p>
            <a href="/help/{edition.id}?edition={edition.number}&answers={tree.letters(path)}">
              {phrases.step(known, step)}
            </a>
            " is wrong for {ids.map(id => "“{known.fault_name(id)}”").join(", ")}."
          </p>
        }
      </div>
    </div>
  }
}
