// What the server saves, and the rules that it follows. Rows are held in memory, and each change is
// synced to a log on disk before the reply is sent.
import server/members
import server/private_rows { Private }
import server/saved_state
import server/store
import ../share/spelling
import ./client { CallNote, Client, Contact, Name, Rename }
import ./ledger
import ./model { Model, Version }
import ./need { Need }
import ./roles { rank }
import ./rules/access_rules
import ./rules/answer_rules
import ./rules/change { Change }
import ./rules/history_rules
import ./rules/name_rules
import ./rules/number_rules
import ./rules/space_rules
import ./rules/undo_rules

// No index is unique, since an older book may have twins: two names or numbers with one key. The
// rules keep out new ones.
pub data ClientIndexes { name: store.Index<Text> }

pub ClientIndexes is store.Indexes<Text, Client> {
  fn add_keys(edit self, _id: Text, row: Client) { @name.add(spelling.key(row.name)) }
}

pub data ModelIndexes {
  owner: store.Index<Text>,
  shelved_number: store.Index<Text>,
  former_number: store.Index<Text>,  // Of the models that have left, in any way.
}

pub ModelIndexes is store.Indexes<Text, Model> {
  fn add_keys(edit self, _id: Text, row: Model) {
    @owner.add(row.details.owner_id)

    // A model that was collected may come back, and is then entered again under its old number.
    number = spelling.key(row.details.number)
    if row.status is :gone(_, _) { @former_number.add(number) } else { @shelved_number.add(number) }
  }
}

pub type State {
  // By user id. Show these to others, and not email addresses.
  pub names: store.Table<Text, Name> = store.Table(),
  pub clients: store.Table<Text, Client, store.InMemory, ClientIndexes> = store.Table(),
  pub renames: store.Table<(Text, Int), Rename> = store.Table(),  // by client id, and then in turn
  pub models: store.Table<Text, Model, store.InMemory, ModelIndexes> = store.Table(),
  pub history: store.Table<(Text, Int), Version> = store.Table(),  // by model id and revision
  pub needs: store.Table<Text, Need> = store.Table(),

  // These are by client id, and only access.stet can look inside them.
  pub contacts: store.Table<Text, Private<Contact>> = store.Table(),
  pub notes: store.Table<(Text, Text), Private<CallNote>> = store.Table(),
}

pub State is store.Tables

// Every change to a model goes through here, which adds it to the model's history.
pub fn State.save_model(
  edit self,
  tx: saved_state.Tx,
  id: Str,
  changed: Model,
  is_undo: Bool = false,
) {
  saved = Model { ..changed, revision: changed.revision + 1 }
  owner_name = @clients.get(saved.details.owner_id)?.name
  line = Version { model: saved, at: tx.now, author_id: tx.user_id, is_undo, owner_name }
  @history.insert((id, saved.revision), line)
  @models.put(id, saved)
}

pub const database = saved_state.Database<State>.new()

// Users sign in with an email address that they've shown is theirs. Their session is in a cookie.
pub const store_options: saved_state.Options = saved_state.Options {
  members: members.Options {
    token_transport: :cookie,
    names: :confirmed_emails,
    // So that an admin who leaves can be removed by another.
    top_role: rank(:admin),
  },
}

pub State is saved_state.Stored {
  keeps_members = true
  keeps_jobs = true
  staff_role = rank(:admin)  // The lowest rank for an export that takes `Staff`.

  // This runs after every change, and if a rule is broken, nothing is saved.
  fn rules(before: State, after: State, edit tx: saved_state.Tx) {
    // A new table won't compile until it's listed here, as a reminder to give it rules.
    State {
      names: _,
      clients: _,
      renames: _,
      models: _,
      history: _,
      needs: _,
      contacts: _,
      notes: _,
    } = after

    change = Change { before, after, role: roles.with_rank(tx.role) }

    access_rules.writer_is_signed_in(change, edit tx)
    access_rules.others_names_are_the_admins(change, edit tx)
    access_rules.clients_are_kept(change, edit tx)
    access_rules.files_are_the_managers(change, edit tx)
    access_rules.shelves_are_the_chiefs(change, edit tx)
    access_rules.needs_are_the_chiefs(change, edit tx)

    name_rules.name_is_their_own(change, edit tx)
    name_rules.name_stays_with_its_permission(change, edit tx)
    name_rules.rename_is_recorded(change, edit tx)
    name_rules.lines_are_true(change, edit tx)

    number_rules.number_may_be_used(change, edit tx)
    number_rules.number_is_its_own(change, edit tx)

    answer_rules.answers_come_from_managers(change, edit tx)
    answer_rules.answer_stays_with_its_hull(change, edit tx)
    answer_rules.collection_was_promised(change, edit tx)
    answer_rules.scrapping_is_permitted(change, edit tx)
    answer_rules.scrapper_is_not_the_recorder(change, edit tx)
    answer_rules.recorder_is_true(change, edit tx)

    undo_rules.undo_is_permitted(change, edit tx)
    undo_rules.permission_stays_canceled(change, edit tx)
    undo_rules.permission_has_its_old_name(change, edit tx)

    history_rules.the_past_stays(change, edit tx)
    history_rules.is_a_real_change(change, edit tx)
    history_rules.is_next_revision(change, edit tx)
    history_rules.change_has_its_line(change, edit tx)
    history_rules.line_has_its_change(change, edit tx)
    history_rules.old_lines_stay(change, edit tx)

    space_rules.work_takes_what_is_free(change, edit tx)
    space_rules.moved_in_work_stays(change, edit tx)
    space_rules.only_a_return_is_entered_with_space(change, edit tx)
    space_rules.held_space_follows_length(change, edit tx)
    space_rules.holds_no_more_than_its_length(change, edit tx)

    // Only a function that has such a line passes on the rules' own, to be proved of each mutation.
    proved require true
  }

  // No client is ever erased, so only a model's owner has to be tested.
  fn invariants(before: State, after: State, edit checks: saved_state.Checks) {
    has_owner = after.models.all_new_values(
      before.models,
      row => row.details.owner_id,
      id => after.clients.has(id),
    )
    kept_owner = checks.keeps_rule("a model's owner is in the book", has_owner)
    proved require kept_owner

    has_space = ledger.takes_no_space(before, after) or ledger.count_free_space(after) >= 0
    kept_space = checks.keeps_rule("freed space is never below zero", has_space)
    proved require kept_space

    // A start comes from an empty State. The rule above covers it too, but a proof can't see that.
    starts_with_space = before.models.size() > 0 or ledger.count_free_space(after) >= 0
    checks.guard_rule("freed space doesn't start below zero", starts_with_space)

    // Those two skip the count for most changes. This shows that they lose nothing by that.
    proved require if has_space and starts_with_space and checks.have_passed() {
      ledger.free_space(before) < 0 or ledger.free_space(after) >= 0
    }
  }
}
