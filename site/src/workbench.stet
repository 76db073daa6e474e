// Where a guide is written and tested. The page walks the faults itself, with the same code that
// the server uses to decide what may be published.
import widgets/relative_time { RelativeTime }
import widgets/tabs
import ../../share/catalog { Catalog }
import ../../share/review { Verdict }
import ../../share/tree { Step }
import ../../share/walk
import ../../src/account
import ../../src/contact
import ../../src/faults
import ../../src/guides
import ./badges { LiveBadge }
import ./chart_tab { ChartTab }
import ./contact_notice { ContactNotice }
import ./editions { Editions }
import ./fault_results { FaultResults }
import ./guide_menu { GuideMenu }
import ./layout { BackLink, Shell }
import ./live_cautions { LiveCautions }
import ./preview { PreviewButton }
import ./publish_button { PublishButton }

table Tab  | label: Str {
  chart    | "Chart"
  results  | "Fault by fault"
  editions | "Editions"
}

view WorkbenchScreen(id: Text, edit show: Tab = :chart) at "/guides/{id}" in Shell {
  live bench = await Server.guides.one(id)
  live known = await Server.faults.whole_catalog()
  live draft = @bench.draft.guide
  live permissions = await Server.account.my_permissions()
  live support_contact = await Server.contact.get()
  live may_edit = @permissions.has(:write_guides)
  live stops = review.stops(@draft.root, @known.faults, @known.remedies)
  var traced_id = ""

  <title>{@draft.about.title}</title>
  <main class="flow workbench">
    <header>
      <hgroup>
        <BackLink href="/guides">"Guides"</BackLink>
        <h1>{@draft.about.title}</h1>
        <p class="byline">
          <LiveBadge number={@bench.live?.number}/>
          <span>
            "Draft saved by {@bench.changed_by} "
            <RelativeTime at={@bench.changed_at} is_past={true}/>
          </span>
        </p>
      </hgroup>
      <div class="row">
        <PreviewButton known={@known} draft={@draft}/>
        if @may_edit {
          <PublishButton
            bench={@bench}
            can_publish={walk.can_publish(@draft.root, @known.faults.values(), @known.remedies)}
          >
            <ContactNotice contact={@support_contact} may_set={@permissions.has(:administer)}/>
          </PublishButton>
          <GuideMenu bench={@bench}/>
        }
      </div>
    </header>
    if @bench.live is some(edition) { <LiveCautions known={@known} edition={edition}/> }
    <Score known={@known} root={@draft.root}/>
    <tabs.Tabs
      id="views"
      aria-label="Views"
      items={Tab.all}
      selected={@show}
      on.select={@show = value}
    >
      view label(item) { {item.label} }
    </tabs.Tabs>
    <tabs.Panel id="views">
      match @show {
        :chart => <ChartTab
          guide_id={id}
          known={@known}
          stops={@stops}
          may_edit={@may_edit}
          traced_id={edit @traced_id}
        />
        :results => <FaultResults
          known={@known}
          root={@draft.root}
          stops={@stops}
          on.trace={(@traced_id, @show) = (value, :chart)}
        />
        :editions => <Editions known={@known} bench={@bench} may_edit={@may_edit}/>
      }
    </tabs.Panel>
  </main>
}

// How many faults get each verdict.
view Score(known: Catalog, root: Step) {
  live verdicts = known.faults.values().map(fault => review.verdict(root, fault, known.remedies))

  <dl class="score" aria-label="Where the faults end up">
    for verdict in Verdict.all.reversed() key verdict {
      count = @verdicts.count(it => it == verdict)
      <div class={if count > 0 { verdict.tone } else { "muted" }}>
        <dt>{verdict.label}</dt>
        <dd>{count.with_noun("fault", "faults")}</dd>
      </div>
    }
  </dl>
}
