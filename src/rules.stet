// The rules that every change has to follow, whichever mutation, job or sign-up makes it. A change
// that breaks one saves nothing, and `stet prove` shows that none does.
part of state

pub State is saved_state.Stored {
  keeps_members = true
  keeps_jobs = true
  staff_role = Role.admin.rank()  // The lowest rank for an export that takes `Staff`.

  fn rules(before: State, after: State, edit tx: saved_state.Tx) {
    // A new table won't compile until it's listed here.
    State { names, symptoms, remedies } = after

    only_own_name = names.all_changes(before.names, (member_id, _, _) => member_id == tx.user_id)
    tx.guard_rule(
      "only an admin can set someone else's name",
      only_own_name or is_allowed(tx.role, :administer),
    )

    is_catalog_unchanged = symptoms.all_changes(before.symptoms, (_, _, _) => false)
      and remedies.all_changes(before.remedies, (_, _, _) => false)
    kept_catalog = tx.keeps_rule(
      "only an engineer changes the faults, symptoms and remedies",
      is_catalog_unchanged or is_allowed(tx.role, :keep_faults),
    )
    proved require kept_catalog
  }
}
