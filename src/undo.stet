// Taking back an answer that was recorded by mistake.
import calls { Seen }
import time { Date }
import server/backend { Now, Tx, User }
import ./access
import ./calendar { today }
import ./model { Model, Version }
import ./recorder
import ./roles
import ./shown_model { ShownModel, Stamp }
import ./state { State }

// Whether to show the button. It's also there for a permission that can't come back, to say why.
pub fn is_offered(db: State, user: User, id: Str, saved: Model, day: Date) -> Bool {
  access.may(user, :contact_owners)
    and last_answer(db, user, id, saved) is some((line, _))
    and access.is_author(user, line)
    and today(line.at) == day
}

// The model as an undo would leave it. This refuses whatever `apply` would.
export query preview(user: User, db: State, now: Now, seen: Seen<Stamp>) -> ShownModel {
  claim if succeeds {
    db.history.row((seen.value.id, seen.value.revision - 1))?.model.status == result.status
  }

  day = today(now)
  shown_model.show(db, user, seen.value.id, undone(db, user, seen, day), day)
}

export mutation apply(user: User, edit db: State, edit tx: Tx, seen: Seen<Stamp>) {
  spec id = seen.value.id
  spec revision = seen.value.revision

  // It takes back the answer that was asked about, and changes nothing else.
  claim if succeeds {
    (old db).models.row(id) is some(was)
      and was.revision == revision
      and (old db).history.row((id, revision - 1)) is some(earlier)
      and db.models.row(id) == Model {
        ..was,
        status: earlier.model.status,
        revision: db.models.row(id)?.revision else 0,
      }
      and db.history.row((id, revision + 1))?.is_undo == true
      and db.models.differs_only_at((old db).models, id)
      and identical(db, State { ..old db, models: db.models, history: db.history })
  }

  // It works for whoever recorded that answer today, if it didn't replace a permission to scrap.
  claim if roles.with_rank(user.role) is :manager
      and (old db).models.row(id) is some(was)
      and was.revision == revision
      and was.status is :answered(_)
      and (old db).history.row((id, revision)) is some(mistake)
      and not mistake.is_undo
      and mistake.author_id == user.id
      and today(mistake.at) == today(tx.now)
      and (old db).history.row((id, revision - 1)) is some(earlier)
      and earlier.model.details == was.details
      and earlier.model.status.decision() is not some(:scrap) {
    succeeds
  }

  restored = undone(db, user, seen, today(tx.now))
  db.save_model(tx, seen.value.id, restored, is_undo: true)
  proof recorder.survives(old db, db, id, restored.revision - 1, restored.revision + 1)
}

fn undone(db: State, user: User, seen: Seen<Stamp>, day: Date) -> Model {
  access.permit(user, :contact_owners)
  id = seen.value.id
  saved = access.find_model(db, user, id)
  number = saved.details.number
  seen.check_unchanged(
    Stamp { id, revision: saved.revision },
    message: "{number} has changed since you looked, so that answer can no longer be undone.",
  )

  (mistake, earlier) = last_answer(db, user, id, saved) else fail calls.invalid(
    "The last change to {number} wasn't a new answer, so it can't be undone."
  )
  if not access.is_author(user, mistake) {
    fail calls.forbidden("Only the account manager who recorded an answer can undo it.")
  }

  if today(mistake.at) != day {
    fail calls.invalid(
      "The answer for {number} wasn't recorded today, so it can no longer be undone."
    )
  }

  restored = saved.undone(earlier)
  if restored.status.decision() is some(:scrap) { check_same_name(db, user, saved, mistake) }
  restored
}

// The permission would seem to have come from whoever has the new name. Saved times can't say which
// came first, a rename or the mistake, since the clock may have been set back.
fn check_same_name(db: State, user: User, saved: Model, mistake: Version) {
  owner_id = saved.details.owner_id
  given: Text = match mistake.owner_name {
    some(name) if name == access.find_client(db, user, owner_id).name => return
    some(name) => "was given under the name {name}"
    none if access.renames(db, user, owner_id).is_empty() => return
    none => "may have been given under another name"
  }

  fail calls.invalid(
    "The permission to scrap {saved.details.number} {given}, so an undo can't bring it back. Ask the owner for a new permission."
  )
}

// If the model's last change was a new answer, its line of history and the model as it was before.
fn last_answer(db: State, user: User, id: Str, saved: Model) -> (Version, Model)? {
  if saved.status is not :answered(_) { return none }
  line = try access.version(db, user, id, saved.revision)
  earlier = (try access.version(db, user, id, saved.revision - 1)).model
  is_correction = earlier.details != saved.details
  if line.is_undo or is_correction { return none }
  (line, earlier)
}
