// Clients' names, and the record of their renames.
import server/saved_state { Tx }
import ../../share/spelling
import ../state { State }
import ./change { Change }

pub fn name_is_their_own(change: Change, edit tx: Tx) {
  holds = change.all_clients((_, was, now) => {
    name = now?.name else return true
    was?.name == name or change.after.clients.count_by(it => it.name, spelling.key(name)) <= 1
  })

  tx.guard_rule("no client is given a name that matches another's", holds)
}

pub fn name_stays_with_its_permission(change: Change, edit tx: Tx) {
  holds = all_renamed(
    change,
    id => not (has_permission(change.before, id) or has_permission(change.after, id)),
  )
  kept = tx.keeps_rule("a name stays while its permission to scrap stands", holds)
  proved require kept
}

pub fn rename_is_recorded(change: Change, edit tx: Tx) {
  holds = all_renamed(change, id => {
    next = (Text(id), change.before.renames.count_under(id))
    change.after.renames.has(next) and not change.before.renames.has(next)
  })

  kept = tx.keeps_rule("each rename is recorded", holds)
  proved require kept
}

// A new line is its client's next, and says just what this change did.
pub fn lines_are_true(change: Change, edit tx: Tx) {
  holds = change.after.renames.all_changes(change.before.renames, (key, was, now) => {
    was is none
      and now is some(line)
      and key.1 == change.before.renames.count_under(key.0)
      and change.before.clients.get(key.0)?.name == line.old_name
      and change.after.clients.get(key.0)?.name == line.new_name
      and line.old_name != line.new_name
      and line.author_id == tx.user_id
      and line.at == tx.now
  })

  kept = tx.keeps_rule("the record of renames is true, and only grows", holds)
  proved require kept
}

// Whether `holds` is true of the id of each client who no longer has the name that they had.
fn all_renamed(change: Change, holds: fn(Str) -> Bool) -> Bool {
  change.all_clients((id, was, now) => was is none or was?.name == now?.name or holds(id))
}

fn has_permission(db: State, client_id: Str) -> Bool {
  claim result == any id: Text {
    db.models.row(id) is some(saved)
      and saved.details.owner_id == client_id
      and saved.status.decision() is some(:scrap)
  }

  owned = db.models.all_with_key(it => it.owner, client_id).to_list()
  owned.any(((_, saved)) => saved.status is :answered(answer) and answer.decision is :scrap)
}
