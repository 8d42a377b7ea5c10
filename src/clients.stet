// The list of clients.
import calls { Edit }
import fields
import server/backend { Tx, User }
import ../share/spelling
import ./access
import ./account
import ./client { Client, Name, Rename, ShortText }
import ./roles
import ./state { State }

pub data ListedClient { key id: Text, name: Text, place: Text, manager: Text }

pub ListedClient is fields.Fields

pub data ClientDetails { name: Name, place: ShortText = "", manager_id: Text? = none }

fn ClientDetails.new(saved: Client) -> ClientDetails {
  ClientDetails { name: saved.name, place: saved.place, manager_id: saved.manager_id }
}

fn ClientDetails.to_save(self) -> Client {
  Client { name: @name, place: @place, manager_id: @manager_id }
}

pub data ShownRename { old_name: Text, new_name: Text, at: Moment, author: Text }

// The newest rename comes first.
pub data ClientPage { details: ClientDetails, manager: Text, renames: List<ShownRename> }

export query list(user: User, db: State) -> List<ListedClient> {
  access.clients(db, user).map(((id, saved)) => ListedClient {
    id,
    name: saved.name,
    place: saved.place,
    manager: manager_name(db, saved),
  })
}

export query one(user: User, db: State, id: Text) -> ClientPage {
  saved = access.find_client(db, user, id)
  renames = access.renames(db, user, id).map(line => ShownRename {
    old_name: line.old_name,
    new_name: line.new_name,
    at: line.at,
    author: account.name_of(db, line.author_id),
  })

  ClientPage { details: ClientDetails(saved), manager: manager_name(db, saved), renames }
}

pub fn manager_name(db: State, saved: Client) -> Text {
  if saved.manager_id is some(id) { account.name_of(db, id) } else { "" }
}

export mutation add(user: User, edit db: State, edit tx: Tx, details: ClientDetails) -> Text {
  access.permit(user, :keep_clients)
  id = tx.new_id()
  check_name_is_free(db, id, details.name)
  check_is_manager(tx, details.manager_id)
  db.clients.insert(id, details.to_save())
  id
}

export mutation update(
  user: User,
  edit db: State,
  edit tx: Tx,
  id: Text,
  change: Edit<ClientDetails>,
) -> ClientDetails {
  access.permit(user, :keep_clients)
  saved = access.find_client(db, user, id)
  details = change.over(ClientDetails(saved))

  // A taken name is refused first, then the manager, and then a permission. So the manager's check
  // comes between the rename's two.
  is_renamed = details.name != saved.name
  if is_renamed { check_name_is_free(db, id, details.name) }
  if details.manager_id != saved.manager_id { check_is_manager(tx, details.manager_id) }
  if is_renamed {
    check_no_permission_stands(db, user, id)
    record_rename(edit db, tx, id, saved.name, details.name)
  }

  db.clients.put(id, details.to_save())
  details
}

fn record_rename(edit db: State, tx: Tx, id: Str, old_name: Name, new_name: Name) {
  line = Rename { old_name, new_name, at: tx.now, author_id: tx.user_id }
  db.renames.insert((id, db.renames.count_under(id)), line)
}

// The permission would seem to have come from whoever has the new name.
fn check_no_permission_stands(db: State, user: User, id: Str) {
  owned = access.models_of(db, user, id)
  (_, model) = owned.first_where(((_, it)) => it.status.decision() is some(:scrap)) else return
  fail calls.invalid(
    "{model.details.number} has a permission to scrap under this name. An account manager has to withdraw the permission first.",
    field: "name",
  )
}

fn check_name_is_free(db: State, id: Str, name: Str) {
  if db.clients.all_with_key(it => it.name, spelling.key(name)).keys().any(other => other != id) {
    fail calls.invalid("There's already a client with that name.", field: "name")
  }
}

fn check_is_manager(tx: Tx, manager_id: Text?) {
  id = manager_id else return
  if tx.members.get(id) is some(member) and roles.can_be_given_clients(member) { return }
  fail calls.invalid("That person isn't an account manager.", field: "manager_id")
}
