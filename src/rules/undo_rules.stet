// Taking back an answer that was recorded by mistake.
import server/saved_state { Tx }
import ../calendar { today }
import ../model { Model }
import ./change { Change }

// An undo takes back a new answer that its author recorded that day, and puts back what it
// replaced.
pub fn undo_is_permitted(change: Change, edit tx: Tx) {
  holds = all_undos(change, (id, now) => {
    was = change.before.models.get(id) else return false
    mistake = change.before.history.get((id, was.revision)) else return false
    earlier = change.before.history.get((id, was.revision - 1))?.model else return false
    change.role is :manager
      and mistake.author_id == tx.user_id
      and today(mistake.at) == today(tx.now)
      and was.status is :answered(_)
      and was.details == earlier.details
      and not mistake.is_undo
      and now.status == earlier.status
  })

  kept = tx.keeps_rule("an answer is only undone by its recorder, on that day", holds)
  proved require kept
}

pub fn permission_stays_canceled(change: Change, edit tx: Tx) {
  holds = all_undos(change, (id, now) => {
    if now.status.decision() is not some(:scrap) { return true }
    change.before.models.get(id)?.status.decision() is not some(:new_test(_))
  })

  kept = tx.keeps_rule("no undo brings back what a booking canceled", holds)
  proved require kept
}

// That's the name that its owner had when the mistake replaced it.
pub fn permission_has_its_old_name(change: Change, edit tx: Tx) {
  holds = all_undos(change, (id, now) => {
    if now.status.decision() is not some(:scrap) { return true }
    mistake = change.before.history.get((id, now.revision - 1)) else return false
    owner_id = now.details.owner_id
    match mistake.owner_name {
      some(name) => change.before.clients.get(owner_id)?.name == name
      none => change.before.renames.count_under(owner_id) == 0
    }
  })

  kept = tx.keeps_rule("no undo brings a permission back under another name", holds)
  proved require kept
}

// Whether `holds` is true of each model that this change saved as an undo.
fn all_undos(change: Change, holds: fn(Str, Model) -> Bool) -> Bool {
  change.after.history.all_changes(change.before.history, (key, _, line) => {
    version = line else return true
    not version.is_undo or holds(key.0, version.model)
  })
}
