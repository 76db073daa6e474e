// The rules that every change has to follow, whichever mutation, job or sign-up makes it. A change
// that breaks one saves nothing, and for each `keeps_rule`, `stet prove` shows that none does.
part of state

pub State is saved_state.Stored {
  keeps_members = true
  keeps_jobs = true
  staff_role = Role.admin.rank()  // The lowest rank for an export that takes `Staff`.

  fn rules(before: State, after: State, edit tx: saved_state.Tx) {
    // A new table won't compile until it's listed here.
    State { names, symptoms, remedies, editions, live, support_contact, faults, drafts } = after

    only_own_name = names.all_changes(before.names, (member_id, _, _) => member_id == tx.user_id)
    tx.guard_rule(
      "only an admin can set someone else's name",
      only_own_name or is_allowed(tx.role, :administer),
    )

    kept_contact = tx.keeps_rule(
      "only an admin changes how to reach support",
      support_contact == before.support_contact or is_allowed(tx.role, :administer),
    )
    proved require kept_contact

    is_catalog_unchanged = symptoms.all_changes(before.symptoms, (_, _, _) => false)
      and remedies.all_changes(before.remedies, (_, _, _) => false)
      and faults.all_changes(before.faults, (_, _, _) => false)
    kept_catalog = tx.keeps_rule(
      "only an engineer changes the faults, symptoms and remedies",
      is_catalog_unchanged or is_allowed(tx.role, :keep_faults),
    )
    proved require kept_catalog

    are_guides_unchanged = drafts.all_changes(before.drafts, (_, _, _) => false)
      and editions.all_changes(before.editions, (_, _, _) => false)
      and live.all_changes(before.live, (_, _, _) => false)
    kept_guides = tx.keeps_rule(
      "only a writer changes a guide",
      are_guides_unchanged or is_allowed(tx.role, :write_guides),
    )
    proved require kept_guides

    // This only tests a guide as it goes live. A later change to the faults or the marks may bring
    // a caution or leave a remedy untested, and isn't refused.
    only_passing_go_live = live.all_changes(before.live, (_, _, new_edition) => {
      edition = new_edition else return true
      walk.can_publish(edition.guide.root, recorded(faults), unstamped(remedies))
    })

    kept_passing = tx.keeps_rule(
      "a guide goes live only if every fault ends well, and each remedy cures a fault that gets there",
      only_passing_go_live,
    )
    proved require kept_passing

    // A customer's address names an edition, so its number has to go on meaning the same questions.
    editions_are_fixed = editions.all_changes(before.editions, (key, old_edition, new_edition) => {
      old_edition is none or (new_edition is none and not drafts.has(key.0))
    })

    kept_editions = tx.keeps_rule(
      "an edition is never rewritten, and is only deleted with its guide",
      editions_are_fixed,
    )
    proved require kept_editions

    // So the history has nothing that skipped the test, and nothing is slipped in among the old.
    new_editions_go_live = editions.all_changes(before.editions, (key, _, new_edition) => {
      edition = new_edition else return true
      edition.number == key.1 and live.get(key.0) == edition
    })

    kept_new = tx.keeps_rule("an edition is only added as it goes live", new_editions_go_live)
    proved require kept_new

    edits_stay_private = drafts.all_changes(before.drafts, (id, old_draft, _) => {
      old_draft is none or live.get(id) == before.live.get(id)
    })

    kept_edits = tx.keeps_rule("editing a draft doesn't change what's live", edits_stay_private)
    proved require kept_edits

    drafts_fit = drafts.all_new_values(before.drafts, row => row.value.root, guide.fits)
    tx.guard_rule("a guide is within the limits on its size", drafts_fit)
  }

  fn invariants(before: State, after: State, edit checks: saved_state.Checks) {
    State { symptoms, remedies, editions, live, faults, drafts, .. } = after

    live_are_newest = live.all_changes(before.live, (id, _, _) => after.is_up_to_date(id))
      and editions.all_changes(before.editions, (key, _, _) => after.is_up_to_date(key.0))
    kept_newest = checks.keeps_rule("what's live is the guide's newest edition", live_are_newest)
    proved require kept_newest

    // A reference takes two rules, since it can be broken at either end. That what's saved refers
    // only to what's there is checked on every change, and isn't proved.
    faults_refer_well = faults.all_new_values(
      before.faults,
      row => row.value,
      fault => after.has_all(fault.symptom_ids(), fault.remedy_ids()),
    )
    checks.guard_rule("a fault's symptoms and remedy exist", faults_refer_well)

    drafts_refer_well = drafts.all_new_values(
      before.drafts,
      row => row.value.root,
      root => after.has_all(root.symptom_ids(), root.remedy_ids()),
    )
    live_refer_well = live.all_new_values(
      before.live,
      edition => edition.guide.root,
      root => after.has_all(root.symptom_ids(), root.remedy_ids()),
    )
    checks.guard_rule(
      "a guide's symptoms and remedies exist",
      drafts_refer_well and live_refer_well,
    )

    live_have_drafts = live.all_changes(before.live, (id, _, _) => after.is_whole(id))
      and drafts.all_changes(before.drafts, (id, _, _) => after.is_whole(id))
    kept_drafts = checks.keeps_rule("a live guide isn't deleted", live_have_drafts)
    proved require kept_drafts

    only_unused_go = symptoms.all_changes(before.symptoms, (id, _, _) => not after.misses(id))
      and remedies.all_changes(before.remedies, (id, _, _) => not after.misses(id))
    kept_used =
      checks.keeps_rule("a symptom or a remedy isn't deleted while it's used", only_unused_go)
    proved require kept_used
  }
}

fn State.is_up_to_date(self, guide_id: Str) -> Bool {
  claim result == @has_newest_live(guide_id)

  edition = @live.get(guide_id) else return true
  key = (Text(guide_id), edition.number)
  later = @editions.all().under(guide_id).after(key).keys()
  prove if later.size > 0 {
    later[0].1 > edition.number and @editions.row((guide_id, later[0].1)) is not none
  }

  @editions.get(key) == edition and later.is_empty()
}

fn State.has_all(self, symptom_ids: [Text], remedy_ids: [Text]) -> Bool {
  symptom_ids.all(id => @symptoms.has(id)) and remedy_ids.all(id => @remedies.has(id))
}

fn State.is_whole(self, guide_id: Str) -> Bool { @drafts.has(guide_id) or not @live.has(guide_id) }

// Whether something refers to this symptom or remedy, though it isn't there.
fn State.misses(self, id: Str) -> Bool {
  claim result == (@symptoms.row(id) is none and @remedies.row(id) is none and @is_using(id))

  not @symptoms.has(id) and not @remedies.has(id) and not @referrers(id).is_empty()
}

// A fault, a draft or a live guide uses this symptom or remedy.
pub spec fn State.is_using(self, id: Str) -> Bool {
  any key: Text { @fault_uses(key, id) or @guide_uses(key, id) }
}

spec fn State.fault_uses(self, fault_id: Str, id: Str) -> Bool {
  fault = @saved_fault(fault_id) else return false
  fault.always.has(id) or fault.sometimes.has(id) or fault.remedy_id == id
}

// Every live guide has a draft.
spec fn State.guide_uses(self, guide_id: Str, id: Str) -> Bool {
  draft = @saved_draft(guide_id) else return false
  draft.root.asks_about(id)
    or draft.root.offers(id)
    or (@live.row(guide_id) is some(it)
      and (it.guide.root.asks_about(id) or it.guide.root.offers(id)))
}

// No symptom has the same id as a remedy, so this serves for both.
fn State.referrers(self, id: Str) -> List<Text> {
  // The rule and the code both call this, so only this claim would notice a use being missed.
  claim result.is_empty() != @is_using(id)

  var names = List<Text>()
  for row in @faults.all() {
    invariant names.is_empty() == every key: Text {
      _rest.rows_left().get(key) is not none or not @fault_uses(key, id)
    }

    fault = row.value().value
    if fault.symptom_ids().has(id) or fault.remedy_id == id { names.push(fault.name) }
  }

  for row in @drafts.all() {
    invariant names.is_empty() == every key: Text {
      not @fault_uses(key, id)
        and (_rest.rows_left().get(key) is not none or not @guide_uses(key, id))
    }

    draft = row.value().value
    is_in_live = @live.get(row.key())?.guide.root.refers_to(id) == true
    if draft.root.refers_to(id) or is_in_live { names.push(draft.about.title) }
  }

  names
}
