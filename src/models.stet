// The register of models, which the workshop chief keeps.
import calls { Edit, Seen }
import time { Date }
import server/backend { Now, Tx, User }
import ../share/lengths { Metres, ModelLength, TakenLength }
import ../share/spelling
import ./access
import ./calendar { today }
import ./client { Name, ShortText }
import ./departure { Departure }
import ./ledger
import ./model { Details, Model, ModelNumber }
import ./recorder
import ./shown_model { ShownModel }
import ./space
import ./state { State }
import ./undo

pub data ModelForm {
  number: ModelNumber,
  ship: Name,
  owner_id: Text?,
  length: ModelLength,
  rack: ShortText = "",
  last_tested: Date,
}

fn ModelForm.new(details: Details) -> ModelForm {
  Details { number, ship, owner_id, length, rack, last_tested } = details
  ModelForm { number, ship, owner_id, length, rack, last_tested }
}

// This refuses an owner who isn't a client.
fn ModelForm.to_details(self, db: State) -> Details {
  ModelForm { number, ship, length, rack, last_tested, .. } = self
  if @owner_id is some(owner_id) and db.clients.has(owner_id) {
    return Details { number, ship, owner_id, length, rack, last_tested }
  }

  fail calls.invalid("Choose the owner from the clients.", field: "owner_id")
}

// ## Looking models up

// This has the models that have left too.
export query list(user: User, db: State, now: Now) -> List<ShownModel> {
  shown_model.all(db, user, today(now))
}

export query owned_by(user: User, db: State, now: Now, id: Text) -> List<ShownModel> {
  day = today(now)
  owned = access.models_of(db, user, id)
    .map(((model_id, saved)) => show_with_undo(db, user, model_id, saved, day))
  owned.sorted_by(shown => (shown.status is :gone(_, _), shown.last_tested))
}

pub data ModelPage { model: ShownModel, form: ModelForm }

export query one(user: User, db: State, now: Now, id: Text) -> ModelPage {
  saved = access.find_model(db, user, id)
  ModelPage {
    model: show_with_undo(db, user, id, saved, today(now)),
    form: ModelForm(saved.details),
  }
}

fn show_with_undo(db: State, user: User, id: Str, saved: Model, day: Date) -> ShownModel {
  ShownModel {
    ..shown_model.show(db, user, id, saved, day),
    offers_undo: undo.is_offered(db, user, id, saved, day),
  }
}

// ## Entering a model

// This refuses a collected model's number, which is for `bring_back`.
export mutation add(user: User, edit db: State, edit tx: Tx, entered: ModelForm) -> Text {
  access.permit(user, :run_workshop)
  enter(edit db, edit tx, entered)
}

// Enters a hull that isn't a return, from the form or from a sheet.
pub fn enter(edit db: State, edit tx: Tx, entered: ModelForm) -> Text {
  claim ledger.free_space(db) == ledger.free_space(old db)

  entry = new_model(db, entered, today(tx.now))
  departure.check_not_collected(db, entered.number)
  save_under_new_id(edit db, edit tx, entry)
}

// Whether to ask if the hull is back. An entry with a mistake in it goes to `add`, which says what.
export query is_return(user: User, db: State, now: Now, entered: ModelForm) -> Bool {
  access.permit(user, :run_workshop)
  _ = new_model(db, entered, today(now)) catch _ { return false }
  departure.was_collected(db, entered.number)
}

export query last_collected(user: User, db: State, number: Text) -> Departure {
  access.permit(user, :run_workshop)
  departure.last_collection(db, number)
}

// Enters a hull that has come back. `seen` is the collection that the chief was told of.
export mutation bring_back(
  user: User,
  edit db: State,
  edit tx: Tx,
  entered: ModelForm,
  seen: Seen<Departure>,
) -> Text {
  claim if succeeds {
    ledger.free_space(db) == max(0, ledger.free_space(old db) - entered.length.units)
  }

  access.permit(user, :run_workshop)
  entry = new_model(db, entered, today(tx.now))
  seen.check_unchanged(
    departure.last_collection(db, entered.number),
    message: "{entered.number} has been collected again since you were asked. Check it, and try again.",
  )

  took = min(space.freed_now(db, user, today(tx.now)), entered.length)
  save_under_new_id(edit db, edit tx, Model { ..entry, took })
}

// This refuses all that would be wrong with an entry whether or not it's a return.
fn new_model(db: State, entered: ModelForm, day: Date) -> Model {
  details = entered.to_details(db)
  check_not_shelved(db, details.number)
  entry = Model(details, day)
  departure.check_not_scrapped(db, details.number)
  entry
}

fn save_under_new_id(edit db: State, edit tx: Tx, entry: Model) -> Text {
  id = tx.new_id()
  if db.models.has(id) { panic("a new id is already in use") }
  db.save_model(tx, id, entry)
  id
}

// `apart_from` is the id of a model that's being corrected.
fn check_not_shelved(db: State, number: Str, apart_from: Str? = none) {
  shelved = db.models.all_with_key(it => it.shelved_number, spelling.key(number)).keys()
  if shelved.any(id => id != apart_from) {
    fail calls.invalid("Another model on the shelves has that number.", field: "number")
  }
}

// ## Correcting a model

export mutation correct(
  user: User,
  edit db: State,
  edit tx: Tx,
  id: Text,
  change: Edit<ModelForm>,
) -> ModelForm {
  access.permit(user, :run_workshop)
  saved = access.find_model(db, user, id)
  details = change.over(ModelForm(saved.details)).to_details(db)
  check_renumbering(db, id, saved.details.number, details.number)
  if details != saved.details {
    corrected = saved.corrected(details, today(tx.now))
    took = space_held(db, user, saved, details.length, today(tx.now))
    db.save_model(tx, id, Model { ..corrected, took })
    proof recorder.survives(old db, db, id, saved.revision, saved.revision + 1)
  }

  ModelForm(details)
}

fn check_renumbering(db: State, id: Str, old_number: Str, number: Str) {
  // An older book's twins may keep their numbers.
  if number == old_number { return }
  check_not_shelved(db, number, apart_from: id)

  // A hull that has come back shares its number with the model that was collected.
  if spelling.key(number) == spelling.key(old_number) { return }
  departure.check_not_scrapped(db, number)
  departure.check_not_collected(db, number)
}

// The freed space that a returned hull holds once its length is corrected.
fn space_held(db: State, user: User, saved: Model, length: ModelLength, day: Date) -> TakenLength? {
  var held: Metres = try saved.took
  growth = length - saved.details.length
  if growth == 0 { return held }
  if growth > 0 { held += min(growth, space.freed_now(db, user, day)) }

  min(held, length)
}
