// What the workshop chief has done with a model.
import calls { Seen }
import server/backend { Tx, User }
import ./access
import ./calendar { today }
import ./shown_model { Stamp, check_is_current }
import ./state { State }

pub type Mark = scrapped | collected | tested | struck_out

export mutation mark(user: User, edit db: State, edit tx: Tx, seen: Seen<Stamp>, done: Mark) {
  access.permit(user, :run_workshop)
  (saved, day) = (access.find_model(db, user, seen.value.id), today(tx.now))

  // The step is tried first, since its refusal says more than that something has changed.
  changed = match done {
    :scrapped => saved.scrapped(day)
    :collected => saved.collected(day)
    :tested => saved.tested(day)
    :struck_out => saved.struck_out(day)
  }

  check_is_current(seen, saved)
  db.save_model(tx, seen.value.id, changed)
}
