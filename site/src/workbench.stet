// Where a guide is written and tested. The page walks the faults itself, with the same code that
// the server uses to decide what may be published.
import widgets/relative_time { RelativeTime }
import ../../share/catalog { Catalog }
import ../../share/review { Verdict }
import ../../share/tree { Step }
import ../../src/faults
import ../../src/guides
import ./chart { Chart }
import ./findings { Findings }
import ./layout { BackLink, Shell }

view WorkbenchScreen(id: Text) at "/guides/{id}" in Shell {
  live bench = await Server.guides.one(id)
  live known = await Server.faults.whole_catalog()
  live draft = @bench.draft.guide
  live stops = review.stops(@draft.root, @known.faults)
  var selected_id: Text? = none

  <title>{@draft.about.title}</title>
  <main class="flow workbench">
    <header>
      <hgroup>
        <BackLink href="/guides">"Guides"</BackLink>
        <h1>{@draft.about.title}</h1>
        <p>
          "Draft saved by {@bench.changed_by} "
          <RelativeTime at={@bench.changed_at} is_past={true}/>
        </p>
      </hgroup>
    </header>
    <Score known={@known} root={@draft.root}/>
    <div class="bench">
      <Chart
        known={@known}
        stops={@stops}
        selected_id={@selected_id}
        on.select={@selected_id = value}
      />
      <aside class="stack">
        <Findings known={@known} stops={@stops} on.select={@selected_id = value}/>
      </aside>
    </div>
  </main>
}

// How many faults get each verdict.
view Score(known: Catalog, root: Step) {
  live verdicts = known.faults.values().map(fault => review.verdict(root, fault))

  <dl class="score" aria-label="Where the faults end up">
    for verdict in Verdict.all.reversed() key verdict {
      count = @verdicts.count(it => it == verdict)
      <div class={if count > 0 { verdict.tone } else { "muted" }}>
        <dt>{verdict.label}</dt>
        <dd>{count.with_noun("fault", "faults")}</dd>
      </div>
    }
  </dl>
}
