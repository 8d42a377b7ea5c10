// What the server saves, and the rules that it follows. Rows are held in memory, and each change is
// synced to a log on disk before the reply is sent.
import server/members
import server/private_rows { Private }
import server/saved_state
import server/store
import ../share/spelling
import ./client { CallNote, Client, Contact, Name, Rename }
import ./client_rules
import ./ledger
import ./model { Model, Version }
import ./model_rules
import ./need { Need }
import ./recorder
import ./roles { rank }

// No index is unique, since an older book may have twins: two names or numbers with one key. The
// rules keep out new ones.
pub data ClientIndexes { name: store.Index<Text> }

pub ClientIndexes is store.Indexes<Text, Client> {
  fn add_keys(edit self, _id: Text, row: Client) { @name.add(spelling.key(row.name)) }
}

pub data ModelIndexes {
  owner: store.Index<Text>,
  shelved_number: store.Index<Text>,
  former_number: store.Index<Text>,  // Of the models that have left, in any way.
}

pub ModelIndexes is store.Indexes<Text, Model> {
  fn add_keys(edit self, _id: Text, row: Model) {
    @owner.add(row.details.owner_id)

    // A model that was collected may come back, and is then entered again under its old number.
    number = spelling.key(row.details.number)
    if row.status is :gone(_, _) { @former_number.add(number) } else { @shelved_number.add(number) }
  }
}

pub type State {
  // By user id. Show these to others, and not email addresses.
  pub names: store.Table<Text, Name> = store.Table(),
  pub clients: store.Table<Text, Client, store.InMemory, ClientIndexes> = store.Table(),
  pub renames: store.Table<(Text, Int), Rename> = store.Table(),  // by client id, and then in turn
  pub models: store.Table<Text, Model, store.InMemory, ModelIndexes> = store.Table(),
  pub history: store.Table<(Text, Int), Version> = store.Table(),  // by model id and revision
  pub needs: store.Table<Text, Need> = store.Table(),

  // These are by client id, and only access.stet can look inside them.
  pub contacts: store.Table<Text, Private<Contact>> = store.Table(),
  pub notes: store.Table<(Text, Text), Private<CallNote>> = store.Table(),
}

pub State is store.Tables

// Every change to a model goes through here, which adds it to the model's history.
pub fn State.save_model(
  edit self,
  tx: saved_state.Tx,
  id: Str,
  changed: Model,
  is_undo: Bool = false,
) {
  saved = Model { ..changed, revision: changed.revision + 1 }
  owner_name = @clients.get(saved.details.owner_id)?.name
  line = Version { model: saved, at: tx.now, author_id: tx.user_id, is_undo, owner_name }
  @history.insert((id, saved.revision), line)
  @models.put(id, saved)
}

pub const database = saved_state.Database<State>.new()

// Users sign in with an email address that they've shown is theirs. Their session is in a cookie.
pub const store_options: saved_state.Options = saved_state.Options {
  members: members.Options {
    token_transport: :cookie,
    names: :confirmed_emails,
    // So that an admin who leaves can be removed by another.
    top_role: rank(:admin),
  },
}

pub State is saved_state.Stored {
  keeps_members = true
  keeps_jobs = true
  staff_role = rank(:admin)  // The lowest rank for an export that takes `Staff`.

  // This runs after every change, and if a rule is broken, nothing is saved. Each `proved require`
  // shows that no mutation can break that rule.
  fn rules(before: State, after: State, edit tx: saved_state.Tx) {
    State { names, clients, renames, models, history, needs, contacts, notes } = after
    role = roles.with_rank(tx.role)

    // A visitor's change, or a job's, has the rank 0, which is also an account manager's. This is a
    // guard, since a proof doesn't know that a mutation which takes a User has a caller.
    signed_in = tx.caller_id != ""
      or (clients.all_changes(before.clients, (_, _, _) => false)
        and models.all_changes(before.models, (_, _, _) => false)
        and contacts.all_changes(before.contacts, (_, _, _) => false)
        and notes.all_changes(before.notes, (_, _, _) => false))
    tx.guard_rule("only someone who is signed in writes in the book", signed_in)

    only_own_name = names.all_changes(before.names, (member_id, _, _) => member_id == tx.user_id)
    tx.guard_rule("only an administrator sets someone else's name", only_own_name or role is :admin)

    clients_are_kept =
      clients.all_changes(before.clients, (_, _, row) => row is not none and role is not :admin)
    kept_clients =
      tx.keeps_rule("managers and the chief keep the clients, and erase none", clients_are_kept)
    proved require kept_clients

    own_name = clients.all_changes(
      before.clients,
      (_, was, now) => client_rules.name_is_their_own(was, now, after),
    )
    tx.guard_rule("no client is given a name that matches another's", own_name)

    same_name = clients.all_changes(
      before.clients,
      (id, _, _) => client_rules.name_stays_with_its_permission(id, before, after),
    )
    kept_same_name = tx.keeps_rule("a name stays while its permission to scrap stands", same_name)
    proved require kept_same_name

    renaming = clients.all_changes(
      before.clients,
      (id, _, _) => client_rules.rename_is_recorded(id, before, after),
    )
    kept_renaming = tx.keeps_rule("each rename is recorded", renaming)
    proved require kept_renaming

    true_lines = renames.all_changes(before.renames, (key, was, now) => {
      was is none and now is some(line) and client_rules.line_is_true(key, line, before, after, tx)
    })

    kept_true_lines = tx.keeps_rule("the record of renames is true, and only grows", true_lines)
    proved require kept_true_lines

    scrapping = models.all_changes(
      before.models,
      (_, was, now) => model_rules.scrapping_is_permitted(was, now, role),
    )
    kept_scrapping = tx.keeps_rule("only the chief scraps, and only with permission", scrapping)
    proved require kept_scrapping

    two_accounts = models.all_changes(before.models, (id, _, now) => {
      now?.status is not some(:gone(:scrapped, _)) or recorder.of_answer(before, id) != tx.user_id
    })

    kept_two_accounts = tx.keeps_rule("nobody scraps on their own permission", two_accounts)
    proved require kept_two_accounts

    // This pins down whom the rule above means. A proof starts from any rows, so it has to say that
    // the history was up to date.
    same_recorder = models.all_changes(before.models, (id, was, now) => {
      if now?.status is not some(:answered(_)) { return true }
      earlier = was else return false
      if before.history.get((id, earlier.revision))?.model != earlier { return true }
      recorder.of_answer(after, id)
        == if history.get((id, earlier.revision + 1))?.is_undo == true {
          recorder.as_of(before, id, earlier.revision - 1)
        } else if role is :manager {
          some(tx.user_id)
        } else {
          recorder.of_answer(before, id)
        }
    })

    kept_same_recorder =
      tx.keeps_rule("an answer's recorder is the manager who last recorded it", same_recorder)
    proved require kept_same_recorder

    undoing = all_undos(
      before,
      after,
      (id, now) => model_rules.undo_is_permitted(id, now, before, tx, role),
    )
    kept_undoing = tx.keeps_rule("an answer is only undone by its recorder, on that day", undoing)
    proved require kept_undoing

    canceled = all_undos(
      before,
      after,
      (id, now) => model_rules.undo_leaves_permission_canceled(before.models.get(id), now),
    )
    kept_canceled = tx.keeps_rule("no undo brings back what a booking canceled", canceled)
    proved require kept_canceled

    old_name =
      all_undos(before, after, (id, now) => client_rules.undo_keeps_the_name(id, now, before))
    kept_old_name = tx.keeps_rule("no undo brings a permission back under another name", old_name)
    proved require kept_old_name

    collecting = models.all_changes(
      before.models,
      (_, was, now) => model_rules.collection_was_promised(was, now),
    )
    kept_collecting = tx.keeps_rule("only a promised model is collected", collecting)
    proved require kept_collecting

    answering = models.all_changes(
      before.models,
      (_, was, now) => model_rules.answers_come_from_managers(was, now, role),
    )
    kept_answering = tx.keeps_rule("only account managers record answers", answering)
    proved require kept_answering

    shelving = models.all_changes(
      before.models,
      (_, was, now) => model_rules.shelves_are_the_chiefs(was, now, role),
    )
    kept_shelving = tx.keeps_rule("only the chief enters a model or marks it gone", shelving)
    proved require kept_shelving

    same_hull = models.all_changes(
      before.models,
      (_, was, now) => model_rules.answer_stays_with_its_hull(was, now),
    )
    kept_same_hull = tx.keeps_rule("an answer stays with its model and owner", same_hull)
    proved require kept_same_hull

    past = models.all_changes(before.models, (_, was, now) => model_rules.the_past_stays(was, now))
    kept_past = tx.keeps_rule("no model is erased, or changed once it has left", past)
    proved require kept_past

    numbering = models.all_changes(
      before.models,
      (_, was, now) => model_rules.number_may_be_used(was, now, before),
    )
    kept_numbering =
      tx.keeps_rule("the number of a hull that has left isn't used for another", numbering)
    proved require kept_numbering

    own_number = models.all_changes(
      before.models,
      (_, was, now) => model_rules.number_is_its_own(was, now, after),
    )
    tx.guard_rule("no model is given a number that's on the shelves", own_number)

    recording = models.all_changes(before.models, (id, _, now) => {
      saved = now else return true
      history.get((id, saved.revision)) is some(version)
        and version.model == saved
        and version.author_id == tx.user_id
    })

    kept_recording = tx.keeps_rule("each change to a model is in its history", recording)
    proved require kept_recording

    backed = history.all_changes(before.history, (key, _, line) => {
      version = line else return true
      models.get(key.0) == version.model
        and version.model.revision == key.1
        and before.models.get(key.0)?.revision != key.1
        and version.author_id == tx.user_id
        and version.at == tx.now
        and client_rules.has_owners_name(version, before, after)
    })

    kept_backed = tx.keeps_rule("a line of history is its author's change, made then", backed)
    proved require kept_backed

    counting =
      models.all_changes(before.models, (_, was, now) => model_rules.is_next_revision(was, now))
    kept_counting = tx.keeps_rule("each change to a model is its next revision", counting)
    proved require kept_counting

    changing = models.all_changes(
      before.models,
      (_, was, now) => model_rules.is_a_real_change(was, now, role),
    )
    kept_changing = tx.keeps_rule("a model is only saved when something has happened", changing)
    proved require kept_changing

    kept_history =
      tx.keeps_rule("history is never rewritten", history.all_old_rows(before.history, _ => false))
    proved require kept_history

    planning = needs.all_changes(before.needs, (_, _, _) => role is :chief)
    kept_planning = tx.keeps_rule("only the chief says what space is needed", planning)
    proved require kept_planning

    moved_in = needs.all_old_rows(before.needs, work => work.reused is none)
    kept_moved_in = tx.keeps_rule("work that has moved in stays as it is", moved_in)
    proved require kept_moved_in

    using = needs.all_changes(before.needs, (_, _, now) => {
      work = now else return true
      taken = work.reused else return true
      taken.units == min(work.length.units, ledger.count_free_space(before))
    })

    kept_using = tx.keeps_rule("work takes what it needs of the space that's really free", using)
    proved require kept_using

    entering = models.all_changes(
      before.models,
      (_, was, now) => model_rules.only_a_return_takes_space(was, now, before),
    )
    kept_entering = tx.keeps_rule("a returned hull takes its space back, and no other", entering)
    proved require kept_entering

    holding = models.all_changes(
      before.models,
      (_, was, now) => model_rules.holds_no_more_than_its_length(was, now),
    )
    kept_holding = tx.keeps_rule("a returned hull holds no more space than its length", holding)
    proved require kept_holding

    calling = contacts.all_changes(before.contacts, (_, _, _) => role is :manager)
      and notes.all_changes(before.notes, (_, _, _) => role is :manager)
    kept_calling = tx.keeps_rule("only account managers write contacts and notes", calling)
    proved require kept_calling
  }

  // No client is ever erased, so only a model's owner has to be tested.
  fn invariants(before: State, after: State, edit checks: saved_state.Checks) {
    has_owner = after.models.all_new_values(
      before.models,
      row => row.details.owner_id,
      id => after.clients.has(id),
    )
    kept_owner = checks.keeps_rule("a model's owner is in the book", has_owner)
    proved require kept_owner

    has_space = ledger.takes_no_space(before, after) or ledger.count_free_space(after) >= 0
    kept_space = checks.keeps_rule("freed space is never below zero", has_space)
    proved require kept_space

    // A start comes from an empty State. The rule above covers it too, but a proof can't see that.
    starts_with_space = before.models.size() > 0 or ledger.count_free_space(after) >= 0
    checks.guard_rule("freed space doesn't start below zero", starts_with_space)

    // Those two skip the count for most changes. This shows that they lose nothing by that.
    proved require if has_space and starts_with_space and checks.have_passed() {
      ledger.free_space(before) < 0 or ledger.free_space(after) >= 0
    }
  }
}

// Whether `holds` is true of each model that this change saved as an undo.
fn all_undos(before: State, after: State, holds: fn(Str, Model) -> Bool) -> Bool {
  after.history.all_changes(before.history, (key, _, line) => {
    version = line else return true
    not version.is_undo or holds(key.0, version.model)
  })
}
