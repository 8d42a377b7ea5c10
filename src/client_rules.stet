// What State.rules asks of each change to a client's name, and to the record of those changes.
import server/saved_state { Tx }
import ../share/spelling
import ./client { Client, Rename }
import ./model { Model, Version }
import ./state { State }

pub fn name_is_their_own(was: Client?, now: Client?, after: State) -> Bool {
  saved = now else return true
  was?.name == saved.name or after.clients.count_by(it => it.name, spelling.key(saved.name)) <= 1
}

pub fn name_stays_with_its_permission(id: Str, before: State, after: State) -> Bool {
  not is_renamed(id, before, after) or not (has_permission(before, id) or has_permission(after, id))
}

// A change that renames the owner as well may give either name.
pub fn has_owners_name(line: Version, before: State, after: State) -> Bool {
  owner_id = line.model.details.owner_id
  line.owner_name == after.clients.get(owner_id)?.name
    or (line.owner_name is some(name) and before.clients.get(owner_id)?.name == name)
}

// A permission that an undo brings back has the name that it had when the mistake replaced it.
pub fn undo_keeps_the_name(id: Str, now: Model, before: State) -> Bool {
  if now.status.decision() is not some(:scrap) { return true }
  mistake = before.history.get((id, now.revision - 1)) else return false
  owner_id = now.details.owner_id
  match mistake.owner_name {
    some(name) => before.clients.get(owner_id)?.name == name
    none => before.renames.count_under(owner_id) == 0
  }
}

pub fn rename_is_recorded(id: Str, before: State, after: State) -> Bool {
  next = (Text(id), before.renames.count_under(id))
  not is_renamed(id, before, after) or (after.renames.has(next) and not before.renames.has(next))
}

// A new line is its client's next, and says just what this change did.
pub fn line_is_true(key: (Text, Int), line: Rename, before: State, after: State, tx: Tx) -> Bool {
  key.1 == before.renames.count_under(key.0)
    and before.clients.get(key.0)?.name == line.old_name
    and after.clients.get(key.0)?.name == line.new_name
    and line.old_name != line.new_name
    and line.author_id == tx.user_id
    and line.at == tx.now
}

fn is_renamed(id: Str, before: State, after: State) -> Bool {
  before.clients.get(id) is some(was) and after.clients.get(id)?.name != was.name
}

fn has_permission(db: State, client_id: Str) -> Bool {
  claim result == any id: Text {
    db.models.row(id) is some(saved)
      and saved.details.owner_id == client_id
      and saved.status.decision() is some(:scrap)
  }

  owned = db.models.all_with_key(it => it.owner, client_id).to_list()
  owned.any(((_, saved)) => saved.status is :answered(answer) and answer.decision is :scrap)
}
