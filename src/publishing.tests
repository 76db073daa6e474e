import calls { Edit }
import test_tabs { css, wait }
import server/scenarios { TestClient }
import ../share/examples { ask, cure, support, unfinished }
import ../share/fault { Fault }
import ../share/guide { About }
import ./drafts
import ./main { play }
import ./remedies
import ./screens { publish_on }
import ./setups { good_root, sole_user_of_a_remedy, stock }
import ./team {
  add_fault, draft_of, engineer, live_guide, live_of, new_guide, publish, replace_step, withdraw,
  writer,
}

test "a writer publishes a draft that passes, and withdraws it" with scenarios, test_tabs {
  play(() => {
    (ids, wendy) = (stock(engineer()), writer())
    id = new_guide(wendy, good_root(ids))
    tab = wendy.open_tab("/guides/{id}")
    expect tab.is_visible("Not live")
    publish_on(tab)
    expect tab.is_visible("Live: edition 1") and tab.is_disabled("Published")
    expect live_of(wendy, id)?.guide.root == good_root(ids)
    tab.click("More for this guide")
    tab.click("Withdraw from the help site")
    tab.click("Withdraw")
    expect tab.is_visible("Not live") and live_of(wendy, id) is none

    // Her own changes don't stop her.
    tab.click("More for this guide")
    tab.click("Delete guide")
    tab.click("Delete")
    expect tab.is_visible("Nobody has written a guide yet.")
  })
}

test "neither the page nor the server publishes a draft that fails" with scenarios, test_tabs {
  play(() => {
    (ids, wendy) = (stock(engineer()), writer())
    (root, reason) = each(
      (
        ask(ids.blank, cure(ids.batteries), support),
        "“Tripped breaker” would reach the wrong remedy",
      ),
      (ask(ids.cold, support, cure(ids.breaker)), "“Flat batteries” would reach the wrong remedy"),
      (ask(ids.blank, support, ask(ids.cold, support, unfinished)), "a branch is unfinished"),
    )
    id = new_guide(wendy, root)
    expect wendy.open_tab("/guides/{id}").is_disabled("Publish")
    expect publish(wendy, id) fails e and e.message.contains(reason)
    expect live_of(wendy, id) is none
  })
}

test "a fault that's added while the writer is confirming stops the guide"
    with scenarios, test_tabs {
  play(() => {
    (eric, wendy) = (engineer(), writer())
    ids = stock(eric)
    id = new_guide(wendy, good_root(ids))
    tab = wendy.open_tab("/guides/{id}")
    tab.click("Publish")
    tab.set_network(:late_request(5s))
    tab.click("Publish now")
    _ = add_fault(eric, Fault { name: "Burnt relay", always: [ids.cold] })
    tab.set_network(:ok)
    wait(10s)
    expect tab.has_text(css("body"), "“Burnt relay” would reach the wrong remedy")
    expect live_of(wendy, id) is none
  })
}

test "a writer doesn't publish another's change unseen" with scenarios {
  play(() => {
    (ids, wendy, will) = (stock(engineer()), writer(), writer("will"))
    id = new_guide(wendy, good_root(ids))
    seen = Seen.of(draft_of(wendy, id))
    replace_step(will, id, [:no], support)
    expect wendy.send(Server.publishing.publish(seen)) fails e
      and e.message.contains("changed since")
  })
}

test "a writer is stopped once if the draft changes before or while they confirm"
    with scenarios, test_tabs {
  is_confirming = each(true, false)
  play(() => {
    (ids, wendy, will) = (stock(engineer()), writer(), writer("will"))
    id = new_guide(wendy, good_root(ids))
    tab = wendy.open_tab("/guides/{id}")
    if is_confirming { tab.click("Publish") }
    replace_step(will, id, [:no], support)
    wait(2s)
    if not is_confirming { tab.click("Publish") }
    tab.click("Publish now")
    expect live_of(wendy, id) is none and tab.has_text(css("body"), "has changed since")
    publish_on(tab)
    expect live_of(wendy, id)?.number == 1
  })
}

test "nothing is published if the writer backs out of the confirmation" with scenarios, test_tabs {
  play(() => {
    wendy = writer()
    id = new_guide(wendy, support)
    tab = wendy.open_tab("/guides/{id}")
    tab.click("Publish")
    expect tab.is_focused("Cancel")
    if each(true, false) { tab.click("Cancel") } else { tab.press("escape") }
    expect live_of(wendy, id) is none and tab.is_focused("Publish")
  })
}

test "a writer doesn't undo another's withdrawal unseen" with scenarios, test_tabs {
  play(() => {
    (ids, wendy, will) = (stock(engineer()), writer(), writer("will"))
    id = live_guide(wendy, good_root(ids))
    replace_step(wendy, id, [:no], support)
    tab = wendy.open_tab("/guides/{id}")
    tab.click("Publish")
    withdraw(will, id)
    wait(2s)
    tab.click("Publish now")
    expect live_of(wendy, id) is none and tab.has_text(css("body"), "has changed since")

    // Now she knows.
    publish_on(tab)
    expect live_of(wendy, id)?.number == 2
  })
}

type Move = idle | go_live | take_down

// Returns whether this changed what customers see.
fn make_move(will: TestClient, id: Str, move: Move) -> Bool {
  was = live_of(will, id)
  if move is :go_live { publish(will, id) }
  if move is :take_down and was is not none { withdraw(will, id) }
  live_of(will, id) != was
}

test "a decision on a guide stands exactly if nobody has published or withdrawn it since"
    with scenarios {
  set_time_limit(2m)
  (was_live, is_deleting) = each((true, false), (false, false), (false, true))
  moves = [each(Move.all), each(Move.all)]
  play(() => {
    (wendy, will) = (writer(), writer("will"))
    id = if was_live { live_guide(wendy, support) } else { new_guide(wendy, support) }
    seen = Seen.of(draft_of(wendy, id))
    is_stale = moves.map(move => make_move(will, id, move)).has(true)
    decision = if is_deleting {
      Server.guides.delete(seen)
    } else {
      Server.publishing.publish(seen)
    }

    expect wendy.post_call(decision).status() == if is_stale { 400 } else { 200 }
  })
}

test "publishing twice makes one edition, and a late withdrawal spares the next" with scenarios {
  play(() => {
    (ids, wendy, will) = (stock(engineer()), writer(), writer("will"))
    id = live_guide(wendy, good_root(ids))
    publish(will, id)
    first = live_of(will, id) else panic("it's live")
    expect first.number == 1

    replace_step(wendy, id, [:no], support)
    expect live_of(wendy, id) == first
    publish(wendy, id)
    expect will.send(Server.publishing.withdraw(Seen.of(first))) fails _
    expect live_of(wendy, id)?.number == 2
  })
}

test "a guide that's withdrawn and published again gets a new number" with scenarios {
  play(() => {
    wendy = writer()
    (id, other) = (live_guide(wendy, support), live_guide(wendy, support))
    for _ in 0..2 {
      withdraw(wendy, id)
      publish(wendy, id)
    }

    expect wendy.send(Server.guides.history(id)).map(it => it.number) == [3, 2, 1]
    expect live_of(wendy, id)?.number == 3 and live_of(wendy, other)?.number == 1
  })
}

test "an engineer can't publish or withdraw, and a live guide can't be deleted"
    with scenarios, test_tabs {
  play(() => {
    (eric, wendy) = (engineer(), writer())
    id = live_guide(wendy, support)
    edition = live_of(eric, id) else panic("it's live")
    expect not eric.open_tab("/guides/{id}").is_visible("Published")
    expect publish(eric, id) fails e and e.kind is :forbidden
    expect eric.send(Server.publishing.withdraw(Seen.of(edition))) fails e and e.kind is :forbidden
    expect wendy.send(Server.guides.delete(Seen.of(draft_of(wendy, id)))) fails e
      and e.message == "This guide is live. Withdraw it before you delete it."
  })
}

test "a writer compares the draft with an earlier edition, and goes back to it"
    with scenarios, test_tabs {
  play(() => {
    (ids, wendy, will) = (stock(engineer()), writer(), writer("will"))
    id = live_guide(wendy, good_root(ids))
    replace_step(will, id, [:no], support)
    publish(will, id)
    tab = wendy.open_tab("/guides/{id}?show=editions")
    expect tab.texts(css(".editions li strong")) == ["Edition 2", "Edition 1"]
    expect tab.has_text(css(".editions li:first-child"), "will")
      and tab.has_text(css(".editions li:first-child"), "Live")
    expect tab.is_visible("The draft is the same as edition 2.")
    tab.click("Edition 1")
    expect tab.has_text(css(".editions"), "No: Switch to Heat")
      and tab.has_text(css(".editions"), "No: Refer to support")
    tab.click("Go back to edition 1")
    tab.click("Replace the draft")
    expect draft_of(wendy, id).guide.root == good_root(ids) and live_of(wendy, id)?.number == 2
  })
}

test "an old edition isn't restored over unseen work, or with a deleted remedy" with scenarios {
  play(() => {
    (eric, wendy) = (engineer(), writer())
    id = sole_user_of_a_remedy(eric, wendy)
    stale = Seen.of(draft_of(wendy, id))
    replace_step(wendy, id, [], support)
    publish(wendy, id)
    expect wendy.send(Server.drafts.restore(stale, 1)) fails e
      and e.message.contains("changed since")
    eric.send(Server.remedies.delete(Seen.of(eric.send(Server.remedies.list())[0])))
    expect wendy.send(Server.drafts.restore(Seen.of(draft_of(wendy, id)), 1)) fails e
      and e.message == "An engineer has deleted a remedy that this uses."
  })
}

test "a new title alone makes a new edition" with scenarios {
  play(() => {
    wendy = writer()
    id = live_guide(wendy, support)
    about = draft_of(wendy, id).guide.about
    _ = wendy.send(Server.drafts.describe(id, Edit.of(about, About { title: "Cold house" })))
    expect live_of(wendy, id)?.guide.about == about
    publish(wendy, id)
    expect live_of(wendy, id)?.guide.about.title == "Cold house"
  })
}

test "deleting a guide takes its editions, and no other guide's" with scenarios {
  play(() => {
    wendy = writer()
    (kept, deleted) = (live_guide(wendy, support), live_guide(wendy, support))
    withdraw(wendy, deleted)
    wendy.send(Server.guides.delete(Seen.of(draft_of(wendy, deleted))))
    expect wendy.send(Server.guides.history(deleted)).is_empty()
    expect wendy.send(Server.guides.history(kept)).size == 1
  })
}
