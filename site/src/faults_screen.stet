// The engineers' table of faults.
import fields
import icons { Icon }
import extra/data_table { column, DataTable }
import ../../share/catalog { Catalog }
import ../../share/fault { Fault }
import ../../share/look_alikes
import ../../share/review
import ../../share/walk
import ../../src/account
import ../../src/faults
import ../../src/guides { LiveEdition }
import ./badges { DangerBadge, SymptomBadges }
import ./findings { LookAlikeNote }
import ./layout { Shell }

// `symptoms` is only for the search, since its cell draws them as badges.
data Row { id: Text, name: Text, symptoms: Text, remedy: Text, cautioned_guide_count: Int }

Row is fields.Fields

view FaultsScreen() at "/faults" in Shell {
  live known = await Server.faults.whole_catalog()
  live editions = await Server.guides.live_editions()
  live permissions = await Server.account.my_permissions()
  live columns = [
    column("name", "Fault", cell_class: "wrap"),
    column("symptoms", "Symptoms", sortable: false, cell_class: "wrap"),
    column("remedy", "Remedy", filter: true, cell_class: "wrap"),
    column("cautioned_guide_count", "Live guides", searchable: false),
  ]
  live rows = @known.faults.map((id, fault) => row_for(@known, @editions, id, fault))
  live pairs = look_alikes.pairs(@known.faults)
  live table = data_table.table(@rows, row => row.id, @columns, default_sort: "name")

  <title>"Faults"</title>
  <main class="flow">
    <header>
      <hgroup>
        <h1>"Faults"</h1>
        <p>"Everything that's known to go wrong. Every guide is tested against all of these."</p>
      </hgroup>
      if @permissions.has(:keep_faults) {
        <a class="button primary" href="/new-fault"><Icon name={icons.plus}/>"Record a fault"</a>
      }
    </header>
    <DataTable table={@table} label="Faults" empty="No faults have been recorded yet.">
      view cell(row, field) {
        fault = @known.faults.get(row.id) else return
        match field {
          "name" => <div class="marked">
            <a class="row-link" href="/faults/{row.id}">{row.name}</a>
            <DangerBadge fault={fault}/>
          </div>
          "symptoms" => <SymptomBadges known={@known} fault={fault}/>
          "cautioned_guide_count" => if row.cautioned_guide_count > 0 {
            <span class="status warning">"Caution in {row.cautioned_guide_count}"</span>
          } else if not @editions.is_empty() {
            if is_only_referred(@editions, fault) {
              <span class="status primary">"Only sent to support"</span>
            } else {
              <span class="status success">"Handled"</span>
            }
          }
          else => "{@table.cell_text(row, field)}"
        }
      }
    </DataTable>
    if not @pairs.is_empty() {
      <section class="stack">
        <h2>"Look-alikes"</h2>
        for pair in @pairs key (pair.first_id, pair.second_id) {
          <LookAlikeNote known={@known} pair={pair}/>
        }
      </section>
    }
  </main>
}

fn row_for(known: Catalog, editions: [LiveEdition], id: Str, fault: Fault) -> Row {
  Row {
    id,
    name: fault.name,
    symptoms: fault.symptom_ids().map(it => known.symptom_name(it)).join(", "),
    remedy: known.cure_for(fault),
    cautioned_guide_count: editions.count(
      edition => not walk.passes(edition.guide.root, fault, known.remedies)
    ),
  }
}

// It has a remedy, and no live guide takes it there.
fn is_only_referred(editions: [LiveEdition], fault: Fault) -> Bool {
  fault.remedy_id is not none and not editions.any(it => review.may_be_cured(it.guide.root, fault))
}
