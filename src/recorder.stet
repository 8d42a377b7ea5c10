// Who recorded a model's answer. It's read from the history, which every saved book has.
import ./state { State }

pub fn of_answer(db: State, id: Str) -> Text? { as_of(db, id, (try db.models.get(id)).revision) }

// Who had recorded the answer that the model had at this revision.
pub fn as_of(db: State, id: Str, revision: Int) -> Text? {
  db.history.get((id, recording(db, id, revision)))?.author_id
}

// While an answer stands, a line that changes the details is the chief's correction, an undo goes
// back to before the answer that it took back, and any other is a manager recording it.
fn recording(db: State, id: Str, last: Int) -> Int {
  var revision = last
  while lines_to_skip(db, id, revision) > 0 { revision -= lines_to_skip(db, id, revision) }
  revision
}

fn lines_to_skip(db: State, id: Str, revision: Int) -> Int {
  line = db.history.get((id, revision)) else return 0
  if line.is_undo { return 2 }
  if line.model.details != db.history.get((id, revision - 1))?.model.details { 1 } else { 0 }
}
