// Proves that only account managers can learn anything from the clients' contact details and the
// notes of calls. Nothing runs this code.
import calls { Seen }
import server/backend { Now, User }
import server/private_rows { Private }
import server/store
import ./account
import ./call_list
import ./client { CallNote, Contact }
import ./clients
import ./contacts
import ./history
import ./models { ModelForm }
import ./roles
import ./shown_model { Stamp }
import ./space
import ./state { State }
import ./undo

pub data Files {
  contacts: store.Table<Text, Private<Contact>>,
  notes: store.Table<(Text, Text), Private<CallNote>>,
}

// This has a proof to itself, since it's the longest.
pub fn call_list_ignores_files(
  edit db: State,
  user: User,
  now: Now,
  take other: Files,
) -> ProofOnly<Bool> fails nothing {
  claim result

  ignores_files(edit db, user, other, it => call_list.current(user, it, now))
}

// Every other query that's given the State, with its arguments. Add a case for each new one.
pub type Query =
  | me
  | clients
  | client(id: Text)
  | file(id: Text)
  | history(id: Text)
  | models
  | models_of(id: Text)
  | model(id: Text)
  | is_return(ModelForm)
  | last_collected(number: Text)
  | space
  | warning(id: Text)
  | undo(Seen<Stamp>)

pub fn other_queries_ignore_files(
  edit db: State,
  user: User,
  now: Now,
  query: Query,
  take other: Files,
) -> ProofOnly<Bool> fails nothing {
  claim result

  match query {
    :me => ignores_files(edit db, user, other, it => account.me(user, it))
    :clients => ignores_files(edit db, user, other, it => clients.list(user, it))
    :client(id) => ignores_files(edit db, user, other, it => clients.one(user, it, id))
    :file(id) => ignores_files(edit db, user, other, it => contacts.file(user, it, id))
    :history(id) => ignores_files(edit db, user, other, it => history.of_model(user, it, id))
    :models => ignores_files(edit db, user, other, it => models.list(user, it, now))
    :models_of(id) => ignores_files(edit db, user, other, it => models.owned_by(user, it, now, id))
    :model(id) => ignores_files(edit db, user, other, it => models.one(user, it, now, id))
    :is_return(entered) =>
      ignores_files(edit db, user, other, it => models.is_return(user, it, now, entered))
    :last_collected(number) =>
      ignores_files(edit db, user, other, it => models.last_collected(user, it, number))
    :space => ignores_files(edit db, user, other, it => space.overview(user, it, now))
    :warning(id) => ignores_files(edit db, user, other, it => space.warning(user, it, now, id))
    :undo(seen) => ignores_files(edit db, user, other, it => undo.preview(user, it, now, seen))
  }
}

// Whether anyone but a manager gets the same reply, or the same refusal, when all the files are
// replaced by others.
fn ignores_files<T: Owned, E>(
  edit db: State,
  user: User,
  take other: Files,
  query: fn(State) -> T fails E,
) -> ProofOnly<Bool> {
  if roles.with_rank(user.role) is :manager { return proof_only(true) }
  before = outcome(db, query)
  db.contacts = take other.contacts
  db.notes = take other.notes
  after = outcome(db, query)
  proof_only(identical(before, after))
}

type Outcome<T, E> = replied(T) | refused(E)

fn outcome<T: Owned, E>(db: State, query: fn(State) -> T fails E) -> Outcome<T, E> {
  :replied(query(db) catch refusal { return :refused(refusal) })
}
