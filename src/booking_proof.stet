// Proves that booking a test cancels a permission to scrap, by calling the mutations that people
// call. Nothing runs this code.
import calls { Edit, Seen }
import server/backend { Tx, User }
import ../share/status { Answer }
import ./answers
import ./departure { Departure }
import ./importing
import ./models { ModelForm }
import ./shown_model { Stamp }
import ./state { State }
import ./undo
import ./workshop { Mark }

// Every mutation that saves a model, with its arguments. A claim in main.stet notices a new one.
pub type Mutation =
  | record(Seen<Stamp>, Text, Answer)
  | withdraw(Seen<Stamp>)
  | undo(Seen<Stamp>)
  | mark(Seen<Stamp>, Mark)
  | add(ModelForm)
  | bring_back(ModelForm, Seen<Departure>)
  | correct(Text, Edit<ModelForm>)
  | paste(Text)

// Each has its own caller and its own time.
pub data Request { user: User, tx: Tx, mutation: Mutation }

// After a booking, no requests at all, from anyone and from screens of any age, leave the model
// scrapped or with a permission. The one exception is a new permission, from a screen that's no
// older than the booking.
pub fn booked_model_is_never_scrapped(
  edit db: State,
  user: User,
  edit tx: Tx,
  seen: Seen<Stamp>,
  owner_name: Text,
  booking: Answer,
  edit later: List<Request>,
) -> ProofOnly<Bool> fails nothing {
  claim result

  if booking.decision is not :new_test(_) { return proof_only(true) }
  answers.record(user, edit db, edit tx, seen, owner_name, booking) catch _ {
    return proof_only(true)
  }

  for edit request in later {
    invariant is_safe_since(db, seen.value)

    if is_new_permission(request.mutation, seen.value) { return proof_only(true) }

    // The store keeps nothing of a mutation that fails.
    var draft = copy db
    send(edit draft, request.user, edit request.tx, request.mutation, seen.value) catch _ {
      continue
    }

    db = draft
  }

  proof_only(is_safe_since(db, seen.value))
}

// `booked_from` is the version of the model on which the test was booked.
spec fn is_safe_since(db: State, booked_from: Stamp) -> Bool {
  db.models.row(booked_from.id) is some(saved)
    and saved.revision > booked_from.revision
    and saved.status is not :gone(:scrapped, _)
    and saved.status.decision() is not some(:scrap)
    and db.history.row((booked_from.id, saved.revision))?.model == saved
    // An undo goes back to the line before, unless that's a permission and this is a booking.
    and (saved.status.decision() is some(:new_test(_))
      or db.history.row((booked_from.id, saved.revision - 1))?.model.status.decision()
        is not some(:scrap))
}

fn is_new_permission(mutation: Mutation, booked_from: Stamp) -> Bool {
  mutation is :record(seen, _, answer)
    and answer.decision is :scrap
    and seen.value.id == booked_from.id
    and seen.value.revision > booked_from.revision
}

fn send(edit db: State, user: User, edit tx: Tx, mutation: Mutation, booked_from: Stamp) {
  claim if succeeds
      and is_safe_since(old db, booked_from)
      and not is_new_permission(mutation, booked_from) {
    is_safe_since(db, booked_from)
  }

  match mutation {
    :record(seen, name, answer) => answers.record(user, edit db, edit tx, seen, name, answer)
    :withdraw(seen) => answers.withdraw(user, edit db, edit tx, seen)
    :undo(seen) => undo.apply(user, edit db, edit tx, seen)
    :mark(seen, done) => workshop.mark(user, edit db, edit tx, seen, done)
    :add(entered) => _ = models.add(user, edit db, edit tx, entered)
    :bring_back(entered, seen) => _ = models.bring_back(user, edit db, edit tx, entered, seen)
    :correct(id, change) => _ = models.correct(user, edit db, edit tx, id, change)
    :paste(text) => _ = importing.paste(user, edit db, edit tx, text)
  }
}
