import calls { Edit, Seen }
import server/access_test { Customer }
import server/scenarios { anonymous, TestClient }
import server/two_worlds
import ../share/catalog { Remedy, Symptom }
import ../share/examples { ask, attempt, cure, support }
import ../share/fault { Fault }
import ../share/guide { About }
import ../share/tree { Place, Question }
import ./account { joined, signed_in }
import ./contact
import ./drafts
import ./faults
import ./guides { ShownDraft }
import ./help
import ./main { play }
import ./people { invited }
import ./remedies
import ./samples
import ./setups { good_root, Stock, stock }
import ./symptoms
import ./team {
  add_fault, add_remedy, add_symptom, change_fault, draft_of, engineer, live_guide, mark_dangerous,
  mark_safe, place_in, writer,
}

// This fails if a user can see or change what's another's, or use what isn't for their role. It
// finds each export by itself.
test "each route keeps users apart" with scenarios {
  set_time_limit(5m)
  access_test.run(play, set_up_users, [
    :shared("/_calls/account/join"),
    :shared("/_calls/reset/*"),
    :shared("/_calls/help/*"),
    :shared("/_calls/contact/get"),
  ])
}

// The test above lets a `:shared` route send anything. This one plays a scene twice, changing only
// a secret, and fails if any route then sends an outsider something different.
test "only an admin can tell what a member's email address is" with scenarios {
  set_time_limit(5m)
  two_worlds.run(play, worlds => {
    (admin, (bo, _)) = (signed_in("admin"), invited("bo"))
    _ = worlds.secretly_either(
      owner: admin,
      outsiders: [bo, anonymous()],
      () => admin.post_call(Server.people.invite("Ann", "ann@example.com", :customer)),
      () => admin.post_call(Server.people.invite("Ann", "amy@example.com", :customer)),
    )
  })
}

test "customers can't tell what a fault is called, or what a draft says" with scenarios {
  set_time_limit(5m)
  is_fault = each(true, false)
  two_worlds.run(play, worlds => {
    (admin, bo) = (signed_in("admin"), joined("bo"))
    ids = stock(admin)
    id = live_guide(admin, good_root(ids))
    (place, draft) = (place_in(admin, id, [:no]), Seen.of(draft_of(admin, id)))
    _ = worlds.secretly_either(
      owner: admin,
      outsiders: [copy bo, anonymous()],
      () => admin.post_call(
        if is_fault {
          Server.faults.add(Fault { name: "Melts", always: [ids.cold] })
        } else {
          Server.drafts.create(About { title: "Recall" })
        }
      ),
      () => admin.post_call(
        if is_fault {
          Server.faults.add(Fault { name: "Hums", always: [ids.cold] })
        } else {
          Server.drafts.create(About { title: "Noises" })
        }
      ),
    )

    expect_writes_refused(bo, ids, place, draft)
  })
}

// two_worlds can't make up arguments for these.
fn expect_writes_refused(bo: TestClient, ids: Stock, place: Seen<Place>, draft: Seen<ShownDraft>) {
  (id, question) = (draft.value.id, Question { symptom_id: ids.blank, wording: "{ids.blank}?" })
  expect bo.send(Server.drafts.replace(id, place, support)) fails e and e.kind is :forbidden
  expect bo.send(Server.drafts.reword(id, [], Edit.of(question, question))) fails e
    and e.kind is :forbidden
  expect bo.send(Server.drafts.restore(draft, 1)) fails e and e.kind is :forbidden
  expect bo.send(Server.contact.update(Edit.of("", "Don't."))) fails e and e.kind is :forbidden
  expect bo.send(Server.samples.load()) fails e and e.kind is :forbidden
}

// One world has all of these changes and the other none, so a leak of any one of them shows.
test "customers can't tell of any work that leaves the live guides and their cautions as they were"
    with scenarios {
  set_time_limit(5m)
  two_worlds.run(play, worlds => {
    (admin, bo) = (signed_in("admin"), joined("bo"))
    ids = stock(admin)
    id = live_guide(admin, good_root(ids))
    relay = add_fault(admin, Fault { name: "Burnt relay", always: [ids.cold] })
    (hum, tap_it) = (add_symptom(admin, "Hum", "Does it hum?"), add_remedy(admin, "Tap it"))
    (place, draft) = (place_in(admin, id, [:no]), Seen.of(draft_of(admin, id)))
    symptom = Seen.of(admin.send(Server.symptoms.list())[0])
    _ = worlds.secretly(owner: admin, outsiders: [copy bo, anonymous()], () => {
      change_fault(admin, ids.flat, it => Fault { ..it, note: "Recall them.", sometimes: [hum] })

      mark_dangerous(admin, "Flat batteries", true)
      mark_safe(admin, ids.batteries, true)

      // The one caution stays, and has other causes.
      change_fault(admin, relay, it => Fault { ..it, remedy_id: tap_it, always: [hum] })
      _ = add_fault(admin, Fault { name: "Melts", always: [ids.icon] })

      // Symptoms are hidden even while a live guide asks about them.
      for shown in admin.send(Server.symptoms.list()) {
        changed = Symptom { name: "{shown.symptom.name}!", wording: "Smoke?", hint: "Stand back." }
        _ = admin.send(Server.symptoms.update(shown.id, Edit.of(shown.symptom, changed)))
      }

      for shown in admin.send(Server.remedies.list()) {
        if shown.id != tap_it { continue }
        changed = Remedy { name: "Send it back", instructions: "Don't use it." }
        _ = admin.send(Server.remedies.update(tap_it, Edit.of(shown.remedy, changed)))
      }

      _ = (add_symptom(admin, "Sparks", "Are there sparks?"), add_remedy(admin, "Unplug it"))
      about = draft_of(admin, id).guide.about
      _ = admin.send(Server.drafts.describe(id, Edit.of(about, About {
        title: "Recall",
        summary: "Soon.",
      })))

      admin.post_call(
        Server.drafts.replace(id, place_in(admin, id, [:no]), ask(hum, cure(tap_it), support))
      )
    })

    // The id, the edition and the answers have to agree, so the test wouldn't find these by itself.
    for answers in ["", "y", "yy", "yn", "n", "ny"] {
      expect bo.send(Server.help.step(id, 1, answers)).page.has_caution == (answers == "n")
      expect bo.send(Server.help.step(id, 2, answers)).page.answered.is_empty()
    }

    expect bo.send(Server.symptoms.delete(symptom)) fails e and e.kind is :forbidden
    expect_writes_refused(bo, ids, place, draft)
  })
}

test "customers can't tell which mark brings a try its caution" with scenarios {
  set_time_limit(5m)
  two_worlds.run(play, worlds => {
    (admin, bo) = (signed_in("admin"), joined("bo"))
    ids = stock(admin)
    mark_safe(admin, ids.batteries, true)
    id = live_guide(admin, attempt(ids.batteries, support))
    mark_safe(admin, ids.batteries, false)
    (place, draft) = (place_in(admin, id, [:no]), Seen.of(draft_of(admin, id)))
    saved = admin.send(Server.remedies.list())[0].remedy
    _ = worlds.secretly(owner: admin, outsiders: [copy bo, anonymous()], () => {
      mark_dangerous(admin, "Wrong mode", true)
      change = Edit.of(saved, Remedy { ..saved, is_safe_to_try: true })
      admin.post_call(Server.remedies.update(ids.batteries, change))
    })

    for answers in ["", "y", "n", "s"] {
      expect bo.send(Server.help.step(id, 1, answers)).page.has_caution == (answers == "")
    }

    expect_writes_refused(bo, ids, place, draft)
  })
}

// Each role is refused everything but what follows `except`, so a route that's added later is too.
const for_everyone = """
  /_calls/account/* /_calls/reset/* /_calls/help/* /_calls/contact/get /_calls/session
  /_calls/sign_out
  """
const for_colleagues = """
  {for_everyone} /_calls/symptoms/list /_calls/remedies/list /_calls/faults/whole_catalog
  /_calls/faults/one /_calls/samples/can_load /_calls/guides/history /_calls/guides/list
  /_calls/guides/live_editions /_calls/guides/one
  """
const for_writers = "{for_colleagues} /_calls/drafts/* /_calls/guides/* /_calls/publishing/*"
const for_engineers = "{for_colleagues} /_calls/symptoms/* /_calls/remedies/* /_calls/faults/*"

fn workshop_routes() -> List<Text> {
  files = ["people", "symptoms", "remedies", "faults", "drafts", "guides", "publishing", "samples"]
  files.map(file => "/_calls/{file}/*") + ["/_calls/contact/update"]
}

// This is called for each of two customers, on one server.
fn set_up_users(name: Str) -> Customer {
  (customer, signed_out, admin) = (joined(name), joined("old-{name}"), signed_in("admin"))
  expect signed_out.post("/_calls/sign_out", "").status() == 204
  (writer, _) = invited("writer-{name}", :writer)
  (engineer, _) = invited("engineer-{name}", :engineer)
  (leaver, leaver_id) = invited("left-{name}", :engineer)
  _ = live_guide(writer, support, title: "Guide of {name}")
  Customer {
    people: [copy customer],
    staff: [copy admin, copy writer, copy engineer],
    staff_only: workshop_routes(),
    refused: [
      (signed_out, "/_calls/account/my_permissions"),
      (customer, "/_calls/* except {for_everyone}"),
      (writer, "/_calls/* except {for_writers}"),
      (engineer, "/_calls/* except {for_engineers}"),
    ],
    leavers: [(leaver, admin.new_call(Server.people.set_disabled(leaver_id, true)))],
  }
}
