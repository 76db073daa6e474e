// What the server saves. Rows are held in memory, and each change is synced to a log on disk before
// the reply is sent. access.stet says who may see and do what, and rules.stet what must always
// hold.
part access, rules

import calls
import server/backend { User }
import server/members
import server/saved_state
import server/store
import ../share/catalog { Catalog, Note, Remedy, Symptom }
import ../share/fault { Fault }
import ../share/guide { Guide }
import ../share/help_page { HelpPage }
import ../share/permissions { Permission }
import ../share/tree { Answer, Step }
import ../share/walk
import ./roles { Role }

pub type UserName = Text
  where not it.is_blank() and it.char_count() <= 100, "Enter a name of up to 100 characters."

// What someone saved, with who they were and when.
pub data Stamped<T> { value: T, by_id: Text, at: Moment }

pub fn stamp<T>(tx: saved_state.Tx, take value: T) -> Stamped<T> {
  Stamped { value, by_id: tx.user_id, at: tx.now }
}

fn unstamped<T: Copy + Owned>(rows: store.Table<Text, Stamped<T>>) -> Map<Text, T> {
  claim every id: Text { result.get(id) == rows.row(id)?.value }

  Map.of(rows.all().to_list(), ((id, row)) => (id, row.value))
}

// A guide as it was published. Each guide's editions are numbered from 1.
pub data Edition { number: Int, guide: Guide, by_id: Text, at: Moment }

// Each table is by id, unless it says otherwise.
pub type State {
  // By user id. Show these to others, and not email addresses.
  pub names: store.Table<Text, UserName> = store.Table(),
  pub symptoms: store.Table<Text, Stamped<Symptom>> = store.Table(),
  pub remedies: store.Table<Text, Stamped<Remedy>> = store.Table(),
  pub editions: store.Table<(Text, Int), Edition> = store.Table(),  // by guide id and number
  pub live: store.Table<Text, Edition> = store.Table(),  // what customers follow, by guide id
  pub support_contact: Note = "",

  // These are private. They may hold defects that haven't been announced, and untested advice.
  faults: store.Table<Text, Stamped<Fault>> = store.Table(),
  drafts: store.Table<Text, Stamped<Guide>> = store.Table(),
}

pub State is store.Tables

// These let other modules' claims speak of the private rows. No code can call them.
pub spec fn State.saved_fault(self, id: Str) -> Fault? { @faults.row(id)?.value }
pub spec fn State.saved_draft(self, id: Str) -> Guide? { @drafts.row(id)?.value }

// These say how little a mutation changes. `id` is the one row that may differ from `before`.
pub spec fn State.only_changes_fault(self, before: State, id: Str) -> Bool {
  identical(self, State { ..before, faults: @faults })
    and @faults.differs_only_at(before.faults, id)
}

pub spec fn State.only_changes_draft(self, before: State, id: Str) -> Bool {
  identical(self, State { ..before, drafts: @drafts })
    and @drafts.differs_only_at(before.drafts, id)
}

pub spec fn State.only_changes_symptom(self, before: State, id: Str) -> Bool {
  identical(self, State { ..before, symptoms: @symptoms })
    and @symptoms.differs_only_at(before.symptoms, id)
}

pub spec fn State.only_changes_remedy(self, before: State, id: Str) -> Bool {
  identical(self, State { ..before, remedies: @remedies })
    and @remedies.differs_only_at(before.remedies, id)
}

pub spec fn State.only_changes_editions(self, before: State) -> Bool {
  identical(self, State { ..before, editions: @editions, live: @live })
}

// The guide has gone. Nothing else has changed but editions, which rules.stet ties to their guide.
pub spec fn State.only_loses_guide(self, before: State, id: Str) -> Bool {
  identical(self, State { ..before, drafts: @drafts, editions: @editions })
    and @drafts.differs_only_at(before.drafts, id)
    and @drafts.row(id) is none
}

pub fn State.put_fault(edit self, id: Str, take fault: Stamped<Fault>) { @faults.put(id, fault) }
pub fn State.remove_fault(edit self, id: Str) { @faults.remove(id) }
pub fn State.put_draft(edit self, id: Str, take draft: Stamped<Guide>) { @drafts.put(id, draft) }

pub fn State.remove_guide(edit self, id: Str) {
  @drafts.remove(id)
  for key in @editions.all().under(id).keys() { @editions.remove(key) }
}

pub fn State.lets_publish(self, root: Step) -> Bool {
  walk.can_publish(root, recorded(@faults), unstamped(@remedies))
}

pub fn State.add_edition(edit self, tx: saved_state.Tx, id: Str, guide: Guide) {
  claim identical(self, State { ..old self, editions: @editions, live: @live })
  claim @live.differs_only_at(old @live, id) and @live.row(id)?.guide == guide
  claim @live.row(id) is some(edition)
    and (old @editions).row((id, edition.number)) is none
    and @editions.differs_only_at(old @editions, (id, edition.number))
  claim @has_newest_live(id)

  number = @last_number(id) + 1
  edition = Edition { number, guide, by_id: tx.user_id, at: tx.now }
  @editions.insert((id, number), edition)
  @live.put(id, edition)
}

// This is 0 for a guide that has never been published.
pub fn State.last_number(self, id: Str) -> Int {
  claim result == 0 or @editions.row((id, result)) is not none
  claim every number: Int { number <= result or @editions.row((id, number)) is none }

  @editions.all().under(id).keys().map(key => key.1).max() else 0
}

// If the guide is live, that's as the last of its editions.
pub spec fn State.has_newest_live(self, id: Str) -> Bool {
  edition = @live.row(id) else return true
  @editions.row((id, edition.number)) == edition and every number: Int {
    number <= edition.number or @editions.row((id, number)) is none
  }
}

// Adds each as a draft, and publishes those that pass.
pub fn State.add_guides(edit self, edit tx: saved_state.Tx, guides: [Guide]) {
  claim identical(self, State { ..old self, drafts: @drafts, editions: @editions, live: @live })
  claim @has_only_added_passing(old self)
  claim @has_only_added_drafts(old self)
  claim @has_only_added_editions(old self)

  spec before = self
  for guide in guides {
    invariant identical(self, State { ..before, drafts: @drafts, editions: @editions, live: @live })
    invariant @has_only_added_passing(before)
    invariant @has_only_added_drafts(before)
    invariant @has_only_added_editions(before)

    id = tx.new_id()
    passes = @lets_publish(guide.root)
    prove passes == before.lets_publish(guide.root)
    @drafts.insert(id, stamp(tx, guide))
    if passes { @add_edition(tx, id, guide) }
  }
}

spec fn State.has_only_added_passing(self, before: State) -> Bool {
  every id: Text {
    if @live.row(id) is some(edition) {
      identical(before.live.row(id), some(edition)) or before.lets_publish(edition.guide.root)
    }
  }
}

// Only a guide that's new has gone live.
spec fn State.has_only_added_drafts(self, before: State) -> Bool {
  every id: Text {
    if before.drafts.row(id) is none and @drafts.row(id) is not none {
      identical(@live.row(id), before.live.row(id)) or @has_newest_live(id)
    } else {
      identical(@drafts.row(id), before.drafts.row(id))
        and identical(@live.row(id), before.live.row(id))
    }
  }
}

// Each edition is as it was, or is the one that a new guide has live.
spec fn State.has_only_added_editions(self, before: State) -> Bool {
  every key: (Text, Int) {
    if not identical(@editions.row(key), before.editions.row(key)) {
      before.editions.row(key) is none
        and @editions.row(key) is some(edition)
        and edition.number == key.1
        and identical(@live.row(key.0), some(edition))
        and @drafts.row(key.0) is not none
        and @has_newest_live(key.0)
    }
  }
}

fn recorded(faults: store.Table<Text, Stamped<Fault>>) -> List<Fault> {
  // The rules and the code both call this, so only this claim would notice a fault being left out.
  claim result == faults.entries().map(entry => entry.1.value)

  faults.all().to_list().map(entry => entry.1.value)
}

pub const database = saved_state.Database<State>.new()

// Users sign in with an email address that they've shown is theirs. Their session is in a cookie.
pub const store_options: saved_state.Options = saved_state.Options {
  members: members.Options {
    token_transport: :cookie,
    names: :confirmed_emails,
    top_role: Role.admin.rank(),  // So that an admin who leaves can be removed by another.
  },
}
