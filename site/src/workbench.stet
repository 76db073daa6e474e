// Where a guide is written and tested. The page walks the faults itself, with the same code that
// the server uses to decide what may be published.
import widgets/relative_time { RelativeTime }
import ../../share/catalog { Catalog }
import ../../share/review { Verdict }
import ../../share/tree { Step }
import ../../share/walk
import ../../src/account
import ../../src/faults
import ../../src/guides
import ./chart { Chart }
import ./findings { Findings }
import ./guide_menu { GuideMenu }
import ./layout { BackLink, Shell }
import ./live_cautions { LiveCautions }
import ./publish_button { LiveBadge, PublishButton }
import ./step_panel { StepPanel }

view WorkbenchScreen(id: Text) at "/guides/{id}" in Shell {
  live bench = await Server.guides.one(id)
  live known = await Server.faults.whole_catalog()
  live draft = @bench.draft.guide
  live permissions = await Server.account.my_permissions()
  live may_edit = @permissions.has(:write_guides)

  <title>{@draft.about.title}</title>
  <main class="flow workbench">
    <header>
      <hgroup>
        <BackLink href="/guides">"Guides"</BackLink>
        <h1>{@draft.about.title}</h1>
        <p>
          <LiveBadge number={@bench.live?.number}/>
          " Draft saved by {@bench.changed_by} "
          <RelativeTime at={@bench.changed_at} is_past={true}/>
        </p>
      </hgroup>
      if @may_edit {
        <div class="row">
          <PublishButton
            bench={@bench}
            can_publish={walk.can_publish(@draft.root, @known.faults.values())}
          />
          <GuideMenu bench={@bench}/>
        </div>
      }
    </header>
    if @bench.live is some(edition) { <LiveCautions known={@known} edition={edition}/> }
    <Score known={@known} root={@draft.root}/>
    <Bench guide_id={id} known={@known} root={@draft.root} may_edit={@may_edit}/>
  </main>
}

view Bench(guide_id: Text, known: Catalog, root: Step, may_edit: Bool) {
  live stops = review.stops(root, known.faults)

  // A new guide has only one place to begin.
  var selected_id: Text? = if root is :end(:unfinished) { "" } else { none }

  fn jump_to(id: Text) {
    @selected_id = id
    Window.focus("step-{id}")
  }

  <div class="bench">
    <Chart
      known={known}
      stops={@stops}
      selected_id={@selected_id}
      on.select={@selected_id = value}
    />
    <aside class="stack">
      if @stops.first_where(it => it.id == @selected_id) is some(stop) {
        <StepPanel
          key={stop.id}
          guide_id={guide_id}
          known={known}
          stop={stop}
          may_edit={may_edit}
          on.close={@selected_id = none}
        />
      }
      <Findings known={known} stops={@stops} on.select={jump_to(value)}/>
    </aside>
  </div>
}

// How many faults get each verdict.
view Score(known: Catalog, root: Step) {
  live verdicts = known.faults.values().map(fault => review.verdict(root, fault))

  <dl class="score" aria-label="Where the faults end up">
    for verdict in Verdict.all.reversed() key verdict {
      count = @verdicts.count(it => it == verdict)
      <div class={if count > 0 { verdict.tone } else { "muted" }}>
        <dt>{verdict.label}</dt>
        <dd>{count.with_noun("fault", "faults")}</dd>
      </div>
    }
  </dl>
}
