// A model as the page is shown it.
import calls { Seen }
import fields
import time { Date }
import server/backend { User }
import ../share/lengths { Metres, ModelLength }
import ../share/status { Standing, Status }
import ./access
import ./model { Model }
import ./state { State }

// The version of a model that someone was looking at when they decided something about it.
pub data Stamp { id: Text, revision: Int }

pub fn check_is_current(seen: Seen<Stamp>, saved: Model) {
  message = "Someone has changed {saved.details.number} since you looked. Check it, and try again."
  seen.check_unchanged(Stamp { id: seen.value.id, revision: saved.revision }, message: message)
}

pub data ShownModel {
  key id: Text,
  stamp: Stamp,
  number: Text,
  ship: Text,
  owner_id: Text,
  owner: Text,
  length: ModelLength,
  rack: Text,
  last_tested: Date,
  idle_months: Int,
  status: Status,
  standing: Standing,
  took: Metres = 0,  // The freed space that it holds, if it came back.
  leave_by: Date? = none,  // Only the call list gives this, for a model to ask about or to hurry.
  offers_undo: Bool = false,  // Only the model's page and the client's page give this.
}

pub ShownModel is fields.Fields

pub fn ShownModel.collection_day(self) -> Date? {
  if @status.decision() is some(:collect(by)) { by } else { none }
}

// Whether this says what's saved about the model, in all that a decision or a total depends on.
pub spec fn ShownModel.is_true_to(self, id: Str, saved: Model, today: Date) -> Bool {
  @id == id
    and @stamp.id == id
    and @stamp.revision == saved.revision
    and @number == saved.details.number
    and @owner_id == saved.details.owner_id
    and @length == saved.details.length
    and @last_tested == saved.details.last_tested
    and @status == saved.status
    and @standing == saved.status.standing(today)
    and @took == (saved.took else 0)
}

// Whether `shown` has each of these rows once, and nothing else.
pub spec fn are_true_to(shown: [ShownModel], rows: [(Text, Model)], today: Date) -> Bool {
  shown.size == rows.size
    and every i in 0..rows.size { shown[i].is_true_to(rows[i].0, rows[i].1, today) }
}

pub fn show(db: State, user: User, id: Str, saved: Model, today: Date) -> ShownModel {
  claim if succeeds { result.is_true_to(id, saved, today) }

  details = saved.details
  ShownModel {
    id,
    stamp: Stamp { id, revision: saved.revision },
    number: details.number,
    ship: details.ship,
    owner_id: details.owner_id,
    owner: access.find_client(db, user, details.owner_id).name,
    length: details.length,
    rack: details.rack,
    last_tested: details.last_tested,
    idle_months: details.last_tested.months_until(today),
    status: saved.status,
    standing: saved.status.standing(today),
    took: saved.took else 0,
  }
}

pub fn all(db: State, user: User, today: Date) -> List<ShownModel> {
  claim if succeeds { are_true_to(result, db.models.entries(), today) }

  access.models(db, user).map(((id, saved)) => show(db, user, id, saved, today))
}
