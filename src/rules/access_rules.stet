// Who may write in which table. The rules on answers say which changes to a model are a manager's.
import server/saved_state { Tx }
import ./change { Change }

// A visitor's change, or a job's, has the rank 0, which is also an account manager's. This isn't
// proved, since a proof doesn't know that a mutation which takes a User has a caller.
pub fn writer_is_signed_in(change: Change, edit tx: Tx) {
  holds = tx.caller_id != ""
    or (change.all_clients((_, _, _) => false)
      and change.all_models((_, _, _) => false)
      and leaves_files_alone(change))
  tx.guard_rule("only someone who is signed in writes in the book", holds)
}

pub fn others_names_are_the_admins(change: Change, edit tx: Tx) {
  holds = change.role is :admin
    or change.after.names.all_changes(change.before.names, (id, _, _) => id == tx.user_id)
  tx.guard_rule("only an administrator sets someone else's name", holds)
}

pub fn clients_are_kept(change: Change, edit tx: Tx) {
  holds = change.all_clients((_, _, now) => now is not none and change.role is not :admin)
  kept = tx.keeps_rule("managers and the chief keep the clients, and erase none", holds)
  proved require kept
}

pub fn files_are_the_managers(change: Change, edit tx: Tx) {
  holds = change.role is :manager or leaves_files_alone(change)
  kept = tx.keeps_rule("only account managers write contacts and notes", holds)
  proved require kept
}

fn leaves_files_alone(change: Change) -> Bool {
  change.after.contacts.all_changes(change.before.contacts, (_, _, _) => false)
    and change.after.notes.all_changes(change.before.notes, (_, _, _) => false)
}

pub fn shelves_are_the_chiefs(change: Change, edit tx: Tx) {
  holds = change.all_models((_, was, now) => {
    change.role is :chief
      or (was?.details == now?.details
        and was?.times_tested == now?.times_tested
        and now?.status is not some(:gone(_, _)))
  })

  kept = tx.keeps_rule("only the chief enters a model or marks it gone", holds)
  proved require kept
}

pub fn needs_are_the_chiefs(change: Change, edit tx: Tx) {
  holds = change.after.needs.all_changes(change.before.needs, (_, _, _) => change.role is :chief)
  kept = tx.keeps_rule("only the chief says what space is needed", holds)
  proved require kept
}
