// Who recorded a model's answer. It's read from the history, which every saved book has.
import ./state { State }

pub fn of_answer(db: State, id: Str) -> Text? {
  saved = try db.models.get(id)
  db.history.get((id, before_corrections(db, id, saved.revision)))?.author_id
}

// While an answer stands, a line that changes the details is the chief's correction, and any other
// is a manager recording it.
fn before_corrections(db: State, id: Str, last: Int) -> Int {
  claim result <= last and not changes_details(db, id, result)
  claim every later in result + 1..=last { changes_details(db, id, later) }

  var revision = last
  while changes_details(db, id, revision) { revision -= 1 }
  revision
}

fn changes_details(db: State, id: Str, revision: Int) -> Bool {
  db.history.get((id, revision))?.model.details != db.history.get((id, revision - 1))?.model.details
}

// A correction only adds a line that's passed over.
pub proof fn survives_correction(before: State, after: State, id: Str, last: Int, next: Int) {
  require next == last + 1 and after.history.differs_only_at(before.history, (Text(id), next))

  claim if changes_details(after, id, next) {
    before_corrections(after, id, next) == before_corrections(before, id, last)
  }

  if not changes_details(after, id, next) { return }
  prove not changes_details(after, id, before_corrections(before, id, last))
  prove not changes_details(before, id, before_corrections(after, id, next))
}
