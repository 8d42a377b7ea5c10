// What owners say about their models, as account managers record it.
import calls { Seen }
import server/backend { Tx, User }
import ../share/status { Answer, Status }
import ./access
import ./calendar { today }
import ./model { Model }
import ./roles
import ./shown_model { Stamp, check_is_current }
import ./state { State }

// `owner_name` is whose answer the form asked for.
export mutation record(
  user: User,
  edit db: State,
  edit tx: Tx,
  seen: Seen<Stamp>,
  owner_name: Text,
  answer: Answer,
) {
  spec id = seen.value.id
  spec is_up_to_date = (old db).models.row(id) is some(was)
    and was.status is not :gone(_, _)
    and was.revision == seen.value.revision

  // A manager whose screen is current can book a test for this year or the next, whatever the owner
  // said before.
  claim if is_up_to_date
      and roles.with_rank(user.role) is :manager
      and answer.decision is :new_test(day) {
    succeeds or day < today(tx.now) or day.year > today(tx.now).year + 1
  }

  // It saves the answer that was given, on the model that was asked for and no other.
  claim if succeeds {
    is_up_to_date
      and db.models.differs_only_at((old db).models, id)
      and db.models.row(id)?.status == Status.answered(answer)
  }

  // A permission is only saved under the name that its recorder was shown.
  claim if succeeds and answer.decision is :scrap {
    db.models.row(id) is some(now) and db.clients.row(now.details.owner_id)?.name == owner_name
  }

  access.permit(user, :contact_owners)
  saved = access.find_model(db, user, seen.value.id)
  changed = saved.answered(answer, today(tx.now))
  check_is_current(seen, saved)
  if answer.decision is :scrap { check_owner_name(db, user, saved, owner_name) }
  db.save_model(tx, seen.value.id, changed)
}

// A rename leaves the model's revision as it was.
fn check_owner_name(db: State, user: User, saved: Model, shown: Str) {
  name = access.find_client(db, user, saved.details.owner_id).name
  if name == shown { return }
  fail calls.invalid("The owner of {saved.details.number} is now {name}.").with_code("renamed")
}

export mutation withdraw(user: User, edit db: State, edit tx: Tx, seen: Seen<Stamp>) {
  access.permit(user, :contact_owners)
  saved = access.find_model(db, user, seen.value.id)
  changed = saved.unanswered()
  check_is_current(seen, saved)
  db.save_model(tx, seen.value.id, changed)
}
