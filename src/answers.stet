// What owners say about their models, as account managers record it.
import calls { Seen }
import server/backend { Tx, User }
import ../share/status { Answer }
import ./access
import ./calendar { today }
import ./shown_model { Stamp, check_is_current }
import ./state { State }

export mutation record(user: User, edit db: State, edit tx: Tx, seen: Seen<Stamp>, answer: Answer) {
  access.permit(user, :contact_owners)
  saved = access.find_model(db, user, seen.value.id)
  changed = saved.answered(answer, today(tx.now))
  check_is_current(seen, saved)
  db.save_model(tx, seen.value.id, changed)
}

export mutation withdraw(user: User, edit db: State, edit tx: Tx, seen: Seen<Stamp>) {
  access.permit(user, :contact_owners)
  saved = access.find_model(db, user, seen.value.id)
  changed = saved.unanswered()
  check_is_current(seen, saved)
  db.save_model(tx, seen.value.id, changed)
}
