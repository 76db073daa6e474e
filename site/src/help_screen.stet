// The help site: the list of live guides, and the screen where a customer follows one.
import icons { Icon }
import router
import text_search
import ../../share/tree
import ../../src/help { Listing, Visit }
import ./layout { BackLink, Shell }
import ./walkthrough { Walkthrough }

view HelpScreen(edit search: Text = "") at "/" in Shell {
  live listings = await Server.help.list()
  live found = @listings.filter(listing => matches(listing, @search))

  <main class="flow">
    <div class="welcome">
      <div class="dial" aria-hidden="true"><span>"20°"</span></div>
      <hgroup>
        <h1>"What's your thermostat doing?"</h1>
        <p>"Answer a few yes-or-no questions, and we'll take you to the fix."</p>
      </hgroup>
      <input
        type="search"
        aria-label="Search the guides"
        placeholder="Search the guides"
        value={edit @search}
      />
    </div>
    if @listings.is_empty() {
      <p class="empty">"No guides have been published yet."</p>
    } else if @found.is_empty() {
      <p class="empty">"No guide matches that. Try fewer words."</p>
    }
    <ul class="tiles">
      for listing in @found {
        <li class="card tile">
          <h2><a href="/help/{listing.id}">{listing.about.title}</a></h2>
          <p class="muted">{listing.about.summary}</p>
          <small class="row length">
            if listing.most_questions == 0 {
              "No questions"
            } else {
              "At most {listing.most_questions.with_noun("question", "questions")}"
            }
            <Icon name={icons.arrow_right} class="end"/>
          </small>
        </li>
      }
    </ul>
  </main>
}

fn matches(listing: Listing, search: Str) -> Bool {
  text = "{listing.about.title} {listing.about.summary}"
  search.words().list().all(word => text_search.contains(text, word))
}

// The answers are in the address, so Back undoes one, and a reload keeps them.
view FollowScreen(id: Text, edition: Int? = none, answers: Text = "") at "/help/{id}" in Shell {
  live visit = await Server.help.step(id, edition, answers)
  live recheck = remedy_check(id, edition, answers, @visit)

  // The server can only tell of a new edition by the answers, and at first there are none.
  var opened_on = @visit.edition
  live has_new_start = answers.is_empty() and (edition else @opened_on) != @visit.edition

  <title>{@visit.page.about.title}</title>
  <main class="flow narrow">
    <hgroup><BackLink href="/">"All guides"</BackLink><h1>{@visit.page.about.title}</h1></hgroup>
    if @visit.was_updated or @has_new_start {
      <p class="alert" role="status">
        "This guide has been updated. We've kept the answers that still apply."
      </p>
    }
    <Walkthrough
      page={@visit.page}
      is_waiting={@recheck.is_waiting}
      on.go={router.push("/help/{id}?edition={@visit.edition}&answers={tree.letters(value)}")}
    />
  </main>
}

// Back and Forward bring a step as the customer left it, and it may have gained a caution since.
// Any other way to a step waits for the server by itself.
helper remedy_check(id: Text, edition: Int?, answers: Text, visit: Visit) {
  pub var is_waiting = false

  task check {
    restart on id, edition, answers

    @is_waiting = router.arrival is :back_forward and visit.page.screen is :attempt(_) | :remedy(_)
    if not @is_waiting { return }

    // The screen's query is run again, but that can only be seen if its result changes.
    recalled = copy visit
    await race(
      () => { await until visit != recalled },
      () => await until_server_gives(recalled, id, edition, answers),
    )
    @is_waiting = false
  }
}

// Returns once the server's reply is this very visit, so that what's on the screen is up to date.
//
// A reply that differs can't end the wait, since the screen has the old step until its own query
// brings the new one. Nor can the wait be left to that query: if the change is taken back before it
// runs, its result won't change, and the customer would wait for ever. So this asks again.
fn until_server_gives(visit: Visit, id: Text, edition: Int?, answers: Text) {
  loop {
    // The screen's query fails too, and the page tells the customer of that.
    reply = some(await Server.help.step(id, edition, answers)) catch _ { none }
    if reply == visit { return }
    await sleep(1s)
  }
}
