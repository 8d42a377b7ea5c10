// The register of models, which the workshop chief keeps.
import calls { Edit, Seen }
import time { Date }
import server/backend { Now, Tx, User }
import ../share/lengths { Metres, ModelLength, TakenLength }
import ../share/spelling
import ./access
import ./calendar { today }
import ./client { Name, ShortText }
import ./departure { Departure }
import ./ledger
import ./model { Details, Model, ModelNumber }
import ./recorder
import ./shown_model { ShownModel }
import ./space
import ./state { State }
import ./undo

pub data ModelForm {
  number: ModelNumber,
  ship: Name,
  owner_id: Text?,
  length: ModelLength,
  rack: ShortText = "",
  last_tested: Date,
}

fn ModelForm.new(details: Details) -> ModelForm {
  Details { number, ship, owner_id, length, rack, last_tested } = details
  ModelForm { number, ship, owner_id, length, rack, last_tested }
}

// This has the models that have left too.
export query list(user: User, db: State, now: Now) -> List<ShownModel> {
  shown_model.all(db, user, today(now))
}

export query owned_by(user: User, db: State, now: Now, id: Text) -> List<ShownModel> {
  day = today(now)
  owned = access.models_of(db, user, id)
    .map(((model_id, saved)) => show_with_undo(db, user, model_id, saved, day))
  owned.sorted_by(shown => (shown.status is :gone(_, _), shown.last_tested))
}

pub data ModelPage { model: ShownModel, form: ModelForm }

export query one(user: User, db: State, now: Now, id: Text) -> ModelPage {
  saved = access.find_model(db, user, id)
  ModelPage {
    model: show_with_undo(db, user, id, saved, today(now)),
    form: ModelForm(saved.details),
  }
}

fn show_with_undo(db: State, user: User, id: Str, saved: Model, day: Date) -> ShownModel {
  ShownModel {
    ..shown_model.show(db, user, id, saved, day),
    offers_undo: undo.is_offered(db, user, id, saved, day),
  }
}

// This refuses a collected model's number, which is for `bring_back`.
export mutation add(user: User, edit db: State, edit tx: Tx, entered: ModelForm) -> Text {
  access.permit(user, :run_workshop)
  enter(edit db, edit tx, entered)
}

pub fn enter(edit db: State, edit tx: Tx, entered: ModelForm) -> Text {
  claim ledger.free_space(db) == ledger.free_space(old db)

  (id, new_model) = checked_entry(db, edit tx, entered)
  departure.check_not_collected(db, entered.number)
  db.save_model(tx, id, new_model)
  id
}

// Whether to ask if the hull is back. An entry with a mistake in it goes to `add`, which says what.
export query is_return(user: User, db: State, now: Now, entered: ModelForm) -> Bool {
  access.permit(user, :run_workshop)
  _ = checked_model(db, "", entered, today(now)) catch _ { return false }
  departure.was_collected(db, entered.number)
}

export query last_collected(user: User, db: State, number: Text) -> Departure {
  access.permit(user, :run_workshop)
  departure.last_collection(db, number)
}

// Enters a hull that has come back. `seen` is the collection that the chief was told of.
export mutation bring_back(
  user: User,
  edit db: State,
  edit tx: Tx,
  entered: ModelForm,
  seen: Seen<Departure>,
) -> Text {
  claim if succeeds {
    ledger.free_space(db) == max(0, ledger.free_space(old db) - entered.length.units)
  }

  access.permit(user, :run_workshop)
  (id, new_model) = checked_entry(db, edit tx, entered)
  seen.check_unchanged(
    departure.last_collection(db, entered.number),
    message: "{entered.number} has been collected again since you were asked. Check it, and try again.",
  )

  freed = space.freed_of(db, user, shown_model.all(db, user, today(tx.now)))
  db.save_model(tx, id, Model { ..new_model, took: min(freed, entered.length) })
  id
}

// A model that's ready to be saved, and its id.
fn checked_entry(db: State, edit tx: Tx, entered: ModelForm) -> (Text, Model) {
  id = tx.new_id()
  if db.models.has(id) { panic("a new id is already in use") }
  new_model = checked_model(db, id, entered, today(tx.now))
  (id, new_model)
}

fn checked_model(db: State, id: Str, entered: ModelForm, day: Date) -> Model {
  new_model = Model(checked_details(db, id, entered), day)
  departure.check_not_scrapped(db, entered.number)
  new_model
}

export mutation correct(
  user: User,
  edit db: State,
  edit tx: Tx,
  id: Text,
  change: Edit<ModelForm>,
) -> ModelForm {
  access.permit(user, :run_workshop)
  saved = access.find_model(db, user, id)
  details = checked_details(db, id, change.over(ModelForm(saved.details)))

  // A hull that has come back shares its number with the model that was collected.
  if spelling.key(details.number) != spelling.key(saved.details.number) {
    departure.check_not_scrapped(db, details.number)
    departure.check_not_collected(db, details.number)
  }

  if details != saved.details {
    corrected = saved.corrected(details, today(tx.now))
    took = space_held(db, user, saved, details.length, today(tx.now))
    db.save_model(tx, id, Model { ..corrected, took })
    proof recorder.survives(old db, db, id, saved.revision, saved.revision + 1)
  }

  ModelForm(details)
}

// The freed space that a returned hull holds once its length is corrected.
fn space_held(db: State, user: User, saved: Model, length: ModelLength, day: Date) -> TakenLength? {
  var held: Metres = try saved.took
  growth = length - saved.details.length
  if growth == 0 { return held }
  if growth > 0 {
    held += min(growth, space.freed_of(db, user, shown_model.all(db, user, day)))
  }

  min(held, length)
}

fn checked_details(db: State, id: Str, entered: ModelForm) -> Details {
  ModelForm { number, ship, length, rack, last_tested, .. } = entered
  owner_id = entered.owner_id else ""
  if not db.clients.has(owner_id) {
    fail calls.invalid("Choose the owner from the clients.", field: "owner_id")
  }

  // An older book's twins may keep their numbers.
  shelved = db.models.all_with_key(it => it.shelved_number, spelling.key(number)).keys()
  if db.models.get(id)?.details.number != number and shelved.any(other => other != id) {
    fail calls.invalid("Another model on the shelves has that number.", field: "number")
  }

  Details { number, ship, owner_id, length, rack, last_tested }
}
