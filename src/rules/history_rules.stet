// A model's history has one true line for each change, and the past stays as it was.
import server/saved_state { Tx }
import ../model { Version }
import ./change { Change }

pub fn the_past_stays(change: Change, edit tx: Tx) {
  holds =
    change.all_models((_, was, now) => now is not none and was?.status is not some(:gone(_, _)))
  kept = tx.keeps_rule("no model is erased, or changed once it has left", holds)
  proved require kept
}

// Otherwise the history would show the model's answer again, under the name of whoever saved it.
// An account manager may do just that, when an owner repeats what they said.
pub fn is_a_real_change(change: Change, edit tx: Tx) {
  holds = change.all_models((_, was, now) => {
    was?.details != now?.details
      or was?.status != now?.status
      or (change.role is :manager and now?.status is some(:answered(_)))
  })

  kept = tx.keeps_rule("a model is only saved when something has happened", holds)
  proved require kept
}

// So a revision is never used twice, and a screen that shows one is out of date after any change.
pub fn is_next_revision(change: Change, edit tx: Tx) {
  holds = change.all_models((_, was, now) => now?.revision == (was?.revision else 0) + 1)
  kept = tx.keeps_rule("each change to a model is its next revision", holds)
  proved require kept
}

pub fn change_has_its_line(change: Change, edit tx: Tx) {
  holds = change.all_models((id, _, now) => {
    saved = now else return true
    change.after.history.get((id, saved.revision)) is some(line)
      and line.model == saved
      and line.author_id == tx.user_id
  })

  kept = tx.keeps_rule("each change to a model is in its history", holds)
  proved require kept
}

pub fn line_has_its_change(change: Change, edit tx: Tx) {
  holds = change.after.history.all_changes(change.before.history, (key, _, now) => {
    line = now else return true
    change.after.models.get(key.0) == line.model
      and line.model.revision == key.1
      and change.before.models.get(key.0)?.revision != key.1
      and line.author_id == tx.user_id
      and line.at == tx.now
      and has_owners_name(change, line)
  })

  kept = tx.keeps_rule("a line of history is its author's change, made then", holds)
  proved require kept
}

// A change that renames the owner as well may give either name.
fn has_owners_name(change: Change, line: Version) -> Bool {
  owner_id = line.model.details.owner_id
  line.owner_name == change.after.clients.get(owner_id)?.name
    or (line.owner_name is some(name) and change.before.clients.get(owner_id)?.name == name)
}

pub fn old_lines_stay(change: Change, edit tx: Tx) {
  holds = change.after.history.all_old_rows(change.before.history, _ => false)
  kept = tx.keeps_rule("history is never rewritten", holds)
  proved require kept
}
