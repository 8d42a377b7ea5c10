// What a client used to be called. It's read from the record of renames.
import ./state { State }

// Their name until this moment. A rename at that very moment counts as coming after it.
pub fn at(db: State, id: Str, moment: Moment) -> Text? {
  spec count = db.renames.count_under(id)
  claim every turn in 0..count {
    if is_since(db, id, turn, moment)
        and every sooner in 0..turn { not is_since(db, id, sooner, moment) } {
      result == db.renames.row((id, turn))?.old_name
    }
  }

  claim if every turn in 0..count { not is_since(db, id, turn, moment) } {
    result == db.clients.row(id)?.name
  }

  for turn in 0..db.renames.count_under(id) {
    if db.renames.get((id, turn)) is some(line) and line.at >= moment { return line.old_name }
  }

  db.clients.get(id)?.name
}

spec fn is_since(db: State, id: Str, turn: Int, moment: Moment) -> Bool {
  db.renames.row((id, turn)) is some(line) and line.at >= moment
}
