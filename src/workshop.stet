// What the workshop chief has done with a model.
import calls { Seen }
import server/backend { Tx, User }
import ../share/status { Status }
import ./access
import ./calendar { today }
import ./recorder
import ./roles
import ./shown_model { Stamp, check_is_current }
import ./state { State }

pub type Mark = scrapped | collected | tested | struck_out

export mutation mark(user: User, edit db: State, edit tx: Tx, seen: Seen<Stamp>, done: Mark) {
  spec id = seen.value.id

  // Scrapping works just when the chief asks, a permission stands that another account recorded,
  // and their screen is current.
  claim if done is :scrapped {
    succeeds
      == (roles.with_rank(user.role) is :chief
        and (old db).models.row(id) is some(was)
        and was.status.decision() is some(:scrap)
        and recorder.of_answer(old db, id) != tx.user_id
        and was.revision == seen.value.revision)
  }

  // A booking can't be ended before its day.
  claim if succeeds and done is :tested {
    (old db).models.row(id) is some(was)
      and was.status.decision() is some(:new_test(planned))
      and planned <= today(tx.now)
  }

  // It marks the model that was asked for, as was asked, and no other.
  claim if succeeds {
    db.models.differs_only_at((old db).models, id)
      and db.models.row(id)?.status == match done {
        :scrapped => Status.gone(:scrapped, today(tx.now))
        :collected => Status.gone(:collected, today(tx.now))
        :tested => Status.idle
        :struck_out => Status.gone(:struck_out, today(tx.now))
      }
  }

  // So it frees the length that was entered, and no other.
  claim if succeeds {
    db.models.row(id)?.details.length == (old db).models.row(id)?.details.length
  }

  access.permit(user, :run_workshop)
  (saved, day) = (access.find_model(db, user, seen.value.id), today(tx.now))

  // The step is tried first, since its refusal says more than that something has changed.
  changed = match done {
    :scrapped => saved.scrapped(day)
    :collected => saved.collected(day)
    :tested => saved.tested(day)
    :struck_out => saved.struck_out(day)
  }

  if done is :scrapped {
    access.check_permission_is_anothers(db, tx, seen.value.id, saved)
  }

  check_is_current(seen, saved)
  db.save_model(tx, seen.value.id, changed)
}
