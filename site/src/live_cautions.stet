// Tells writers which endings and tries of the live edition have a caution, and why.
import icons { Icon }
import ../../share/catalog { Catalog }
import ../../share/review
import ../../src/guides { LiveEdition }
import ./phrases

pub view LiveCautions(known: Catalog, edition: LiveEdition) {
  live cautioned = review.stops(edition.guide.root, known.faults, known.remedies)
    .filter(stop => stop.finding is some(:wrong(_)))
  live counted = review.tally(edition.guide.root, @cautioned.map(stop => stop.place.path()))

  if not @cautioned.is_empty() {
    <div class="alert warning live-cautions">
      <Icon name={icons.triangle_alert}/>
      <div>
        <strong>
          "Customers see a caution on {phrases.tally(@counted)}. Mend the draft and publish it again."
        </strong>
        for stop in @cautioned {
          some(:wrong(ids)) = stop.finding else continue
          <p>
            <a href="/help/{edition.id}?edition={edition.number}&answers={stop.id}">
              {phrases.step(known, stop.place.step)}
            </a>
            " is wrong for {ids.map(id => "“{known.fault_name(id)}”").join(", ")}."
          </p>
        }
      </div>
    </div>
  }
}
