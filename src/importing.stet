// Enters many models at once, for a workshop that has kept them in a spreadsheet.
import calls
import server/backend { Tx, User }
import ../share/spelling
import ./access
import ./client { Client, Name }
import ./ledger
import ./models { ModelForm }
import ./sheet
import ./state { State }

// Enters all of the rows or none, and returns how many there were.
export mutation paste(user: User, edit db: State, edit tx: Tx, text: Text) -> Int {
  access.permit(user, :run_workshop)
  rows = sheet.read_rows(text)
  for row in rows {
    invariant ledger.free_space(db) == ledger.free_space(old db)
    invariant every id: Text {
      if (old db).models.row(id) is some(saved) { db.models.row(id) == saved }
    }

    owner_id = find_or_add_client(edit db, edit tx, row.owner)
    _ = models.enter(edit db, edit tx, ModelForm {
      ..row.entered,
      owner_id,
    }) catch calls.CallError(refusal) {
      fail sheet.problem(row.line, refusal.message)
    }
  }

  rows.size
}

// Of an older book's twins, this finds the older, since ids sort by age.
fn find_or_add_client(edit db: State, edit tx: Tx, name: Name) -> Text {
  matching = db.clients.all_with_key(it => it.name, spelling.key(name)).keys()
  if matching.first() is some(id) { return id }
  new_id = tx.new_id()
  db.clients.insert(new_id, Client { name })
  new_id
}
