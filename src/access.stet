// Who may see and do what. Queries and mutations get their rows from these functions, and don't
// test the caller's role themselves.
part of state

// The first row that matches wins.
table may(role: Role, permission: Permission) -> Bool {
  :admin               | _             => true
  :writer or :engineer | :see_workshop => true
  :writer              | :write_guides => true
  :engineer            | :keep_faults  => true
  _                    | _             => false
}

// Customers get nothing, and only an admin can change both a guide and what it's tested against.
claim every permission: Permission { not may(:customer, permission) }

claim every role: Role {
  (may(role, :write_guides) and may(role, :keep_faults)) == (role is :admin)
}

table refusal(permission: Permission) -> Str {
  :see_workshop => "This is for writers and engineers. An admin can give you a role."
  :write_guides => "Only a writer can change a guide."
  :keep_faults  => "Only an engineer can change the faults, symptoms and remedies."
  :administer   => "Only an admin can do that."
}

// For a mutation's claim. The server gives `user` and `tx` the same role, but a proof can't know
// it.
pub spec fn has_permission(user: User, tx: saved_state.Tx, permission: Permission) -> Bool {
  is_allowed(tx.role, permission) and is_allowed(user.role, :see_workshop)
}

fn is_allowed(rank: Int, permission: Permission) -> Bool {
  // The rules and the code both call this, so only these claims would notice a mistake in it.
  spec is_admin = rank == Role.admin.rank()
  spec is_writer = rank == Role.writer.rank()
  spec is_engineer = rank == Role.engineer.rank()
  claim result == match permission {
    :see_workshop => is_admin or is_writer or is_engineer
    :write_guides => is_admin or is_writer
    :keep_faults => is_admin or is_engineer
    :administer => is_admin
  }

  // That's the rank of whoever has just joined, and of a job.
  claim if rank == 0 { not result }

  may(roles.with_rank(rank), permission)
}

pub fn permissions(user: User) -> List<Permission> {
  claim every permission: Permission { result.has(permission) == is_allowed(user.role, permission) }

  Permission.all.filter(permission => is_allowed(user.role, permission))
}

// A mutation begins with this. It goes by the transaction's role, as the rules do.
pub fn permit(tx: saved_state.Tx, permission: Permission) {
  claim succeeds == is_allowed(tx.role, permission)

  if not is_allowed(tx.role, permission) { fail calls.forbidden(refusal(permission)) }
}

fn check_is_colleague(user: User) {
  if not is_allowed(user.role, :see_workshop) { fail calls.forbidden(refusal(:see_workshop)) }
}

// ## What writers and engineers may read

pub fn State.catalog(self, user: User) -> Catalog {
  check_is_colleague(user)
  Catalog {
    symptoms: unstamped(@symptoms),
    remedies: unstamped(@remedies),
    faults: unstamped(@faults),
  }
}

pub fn State.symptom(self, user: User, id: Str) -> Symptom {
  check_is_colleague(user)
  @symptoms.get(id)?.value else fail calls.not_found("That symptom has been deleted.")
}

pub fn State.remedy(self, user: User, id: Str) -> Remedy {
  check_is_colleague(user)
  @remedies.get(id)?.value else fail calls.not_found("That remedy has been deleted.")
}

pub fn State.fault(self, user: User, id: Str) -> Stamped<Fault> {
  check_is_colleague(user)
  @faults.get(id) else fail calls.not_found("That fault has been deleted.")
}

pub fn State.all_drafts(self, user: User) -> Map<Text, Stamped<Guide>> {
  check_is_colleague(user)
  @drafts.all().to_map()
}

pub fn State.all_live(self, user: User) -> Map<Text, Edition> {
  check_is_colleague(user)
  @live.all().to_map()
}

pub fn State.draft(self, user: User, id: Str) -> Stamped<Guide> {
  check_is_colleague(user)
  @drafts.get(id) else fail calls.not_found("That guide has been deleted.")
}

// Gives the newest first.
pub fn State.editions_of(self, user: User, id: Str) -> List<Edition> {
  check_is_colleague(user)
  @editions.all().under(id).reversed().values()
}

// The names of whatever refers to this symptom or remedy.
pub fn State.users_of(self, user: User, id: Str) -> List<Text> {
  check_is_colleague(user)
  @referrers(id)
}

// ## What anyone may read

pub fn State.live_edition(self, id: Str) -> Edition {
  @live.get(id) else fail calls.not_found("That guide isn't available.")
}

// The page is the step that its own answers lead to in this guide. It has the remedies as they're
// saved now, and a caution just if that same step needs one.
pub spec fn State.is_true_page(self, page: HelpPage, guide: Guide, path: [Answer]) -> Bool {
  page.is_at(guide, path, unstamped(@remedies))
    and page.has_caution
      == walk.needs_caution(guide.root, path, recorded(@faults), unstamped(@remedies))
}

// The caution is all that a customer learns from the faults and the marks. It's worked out each
// time, so it can't fall behind them.
pub fn State.help_page(self, guide: Guide, path: [Answer]) -> HelpPage {
  claim @is_true_page(result, guide, path)

  remedies = unstamped(@remedies)
  has_caution = walk.needs_caution(guide.root, path, recorded(@faults), remedies)
  help_page.at(guide, path, remedies, has_caution)
    else panic("the path is in the guide, and a live guide's remedies can't be deleted")
}
