// Who recorded a model's answer. It's read from the history, which every saved book has.
import ./state { State }

pub fn of_answer(db: State, id: Str) -> Text? { as_of(db, id, (try db.models.get(id)).revision) }

// Who had recorded the answer that the model had at this revision.
pub fn as_of(db: State, id: Str, revision: Int) -> Text? {
  db.history.get((id, recording(db, id, revision)))?.author_id
}

// While an answer stands, a line that changes the details is the chief's correction, and an undo
// cancels out with the line before it. Any other is a manager recording the answer.
fn recording(db: State, id: Str, last: Int) -> Int {
  claim result <= last and not is_passed_over(db, id, result, last)
  claim every later in result + 1..=last { is_passed_over(db, id, later, last) }

  var revision = last
  while is_passed_over(db, id, revision, last) { revision -= 1 }
  revision
}

fn is_passed_over(db: State, id: Str, revision: Int, last: Int) -> Bool {
  changes_details(db, id, revision)
    or is_undo(db, id, revision)
    or (revision < last and is_undo(db, id, revision + 1))
}

fn changes_details(db: State, id: Str, revision: Int) -> Bool {
  db.history.get((id, revision))?.model.details != db.history.get((id, revision - 1))?.model.details
}

fn is_undo(db: State, id: Str, revision: Int) -> Bool {
  db.history.get((id, revision))?.is_undo == true
}

// Lines that are passed over leave the recorder as it was at `last`.
pub proof fn survives(before: State, after: State, id: Str, last: Int, next: Int) {
  require last < next and after.history.differs_only_at(before.history, (Text(id), next))

  spec is_skipped = not is_undo(after, id, last + 1)
    and every later in last + 1..=next { is_passed_over(after, id, later, next) }
  claim if is_skipped { recording(after, id, next) == recording(before, id, last) }

  if not is_skipped { return }
  prove not is_passed_over(after, id, recording(before, id, last), next)
  prove recording(after, id, next) <= last
  prove not is_passed_over(before, id, recording(after, id, next), last)
}
