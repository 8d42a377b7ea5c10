// Who may see and do what. Queries and mutations get their rows from these functions, and don't
// test the user themselves.
import calls
import server/backend { Tx, User }
import server/private_rows { Private }
import ../share/job_titles { Role }
import ./client { CallNote, Client, Contact, Rename }
import ./model { Model, Version }
import ./need { Need }
import ./recorder
import ./roles
import ./state { State }

pub table Job    | refusal: Str {
  keep_clients   | "Only account managers and the workshop chief can change the list of clients."
  contact_owners | "Only an account manager can do that."
  run_workshop   | "Only the workshop chief can do that."
}

table includes(role: Role, job: Job) -> Bool {
  :manager or :chief | :keep_clients   => true
  :manager           | :contact_owners => true
  :chief             | :run_workshop   => true
  _                  | _               => false
}

pub fn may(user: User, job: Job) -> Bool { includes(roles.with_rank(user.role), job) }

pub fn permit(user: User, job: Job) {
  // Each job is open to everyone in its role, so the rules aren't kept by refusing them all.
  spec role = roles.with_rank(user.role)
  claim succeeds == match job {
    :keep_clients => role is not :admin
    :contact_owners => role is :manager
    :run_workshop => role is :chief
  }

  if not may(user, job) { fail calls.forbidden(job.refusal) }
}

pub fn looks_after(user: User, owner: Client) -> Bool { owner.manager_id == user.id }

pub fn is_author(user: User, line: Version) -> Bool { line.author_id == user.id }

// ## What everyone who is signed in may read

pub fn clients(db: State, _user: User) -> List<(Text, Client)> { db.clients.all().to_list() }

pub fn find_client(db: State, _user: User, id: Str) -> Client {
  db.clients.get(id) else fail calls.not_found("That client isn't in the book.")
}

// The newest comes first.
pub fn renames(db: State, _user: User, client_id: Str) -> List<Rename> {
  db.renames.all().under(client_id).reversed().values()
}

pub fn models(db: State, _user: User) -> List<(Text, Model)> { db.models.all().to_list() }

pub fn models_of(db: State, _user: User, owner_id: Str) -> List<(Text, Model)> {
  db.models.all_with_key(it => it.owner, owner_id).to_list()
}

pub fn find_model(db: State, _user: User, id: Str) -> Model {
  db.models.get(id) else fail calls.not_found("That model isn't in the book.")
}

// The oldest comes first.
pub fn versions(db: State, _user: User, model_id: Str) -> List<Version> {
  db.history.all().under(model_id).values()
}

pub fn version(db: State, _user: User, model_id: Str, revision: Int) -> Version? {
  db.history.get((model_id, revision))
}

pub fn needs(db: State, _user: User) -> List<(Text, Need)> { db.needs.all().to_list() }

// ## What's for the chief

pub fn need_to_change(db: State, user: User, id: Str) -> Need {
  permit(user, :run_workshop)
  saved = db.needs.get(id) else fail calls.not_found("That work has been removed.")
  if saved.reused is not none { fail calls.invalid("{saved.title} has already moved in.") }
  saved
}

// The chief may have been an account manager.
pub fn check_permission_is_anothers(db: State, tx: Tx, id: Str, saved: Model) {
  if recorder.of_answer(db, id) != tx.user_id { return }
  fail calls.invalid(
    "Don't scrap {saved.details.number}. You recorded its permission yourself, so an account manager has to record it again."
  )
}

// ## What's for account managers

pub fn unlock<T>(user: User, stored: Private<T>) -> read T? {
  from stored

  claim if result is not none { roles.with_rank(user.role) is :manager }

  if not may(user, :contact_owners) { return none }
  stored.read(private_rows.read_as(stored.owner))
}

// This is blank if nothing has been entered, and none if the user may not know either way.
pub fn contact(db: State, user: User, client_id: Str) -> Contact? {
  stored = db.contacts.get(client_id) else Private(client_id, Contact {})
  copy try unlock(user, stored)
}

pub fn newest_notes(db: State, user: User, client_id: Str, limit: Int) -> List<CallNote> {
  stored = db.notes.all().under(client_id).reversed().limit(limit).values()
  stored.filter_map(note => some(copy try unlock(user, note)))
}
