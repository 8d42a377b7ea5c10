// What people do in the book, as calls to the server. Each step is taken by the user that it's
// given, from an up-to-date screen, and fails if the server refuses it.
import calls { Edit, ExportCall, Seen }
import email { Email }
import tasks
import server/scenarios { TestClient }
import ../../share/lengths { NeededLength }
import ../../share/status { Answer, Decision }
import ../answers
import ../clients { ClientDetails }
import ../contacts { ContactForm }
import ../models { ModelForm }
import ../shown_model { ShownModel, Stamp }
import ../space { NeedForm, ShownNeed }
import ../undo
import ../workshop { Mark }
import ./samples { date, ferry_of, says }

// ## Clients

pub fn add_client(user: TestClient, name: Str) -> Text {
  user.send(Server.clients.add(ClientDetails { name }))
}

pub fn edit_client(user: TestClient, id: Str, make_edit: fn(edit ClientDetails)) {
  saved = user.send(Server.clients.one(id)).details
  var entered = copy saved
  make_edit(edit entered)
  _ = user.send(Server.clients.update(id, Edit.of(saved, entered)))
}

pub fn rename(user: TestClient, client_id: Str, name: Str) {
  edit_client(user, client_id, it => { it.name = name })
}

pub fn hand_over(user: TestClient, client_id: Str, manager_id: Text?) {
  edit_client(user, client_id, it => { it.manager_id = manager_id })
}

// For a client who has no contact details yet.
pub fn give_contact(user: TestClient, client_id: Str, address: Str, person: Str = "Mrs Visser") {
  entered = ContactForm { person, email: Email.read(address) }
  _ = user.send(Server.contacts.update(client_id, Edit.of(ContactForm {}, entered)))
}

// ## Models

pub fn shown(user: TestClient, id: Str) -> ShownModel { user.send(Server.models.one(id)).model }

pub fn seen_now(user: TestClient, id: Str) -> Seen<Stamp> { Seen.of(shown(user, id).stamp) }

// Enters M-1 for Maas Ferries, and returns its id.
pub fn add_ferry(user: TestClient) -> Text {
  user.send(Server.models.add(ferry_of(add_client(user, "Maas Ferries"))))
}

// Says yes to the question whether the hull has come back, and returns the new model's id.
pub fn enter_return(user: TestClient, entered: ModelForm) -> Text {
  collection = Seen.of(user.send(Server.models.last_collected(entered.number)))
  user.send(Server.models.bring_back(entered, collection))
}

pub fn correct_model(user: TestClient, id: Str, make_edit: fn(edit ModelForm)) {
  saved = user.send(Server.models.one(id)).form
  var entered = copy saved
  make_edit(edit entered)
  _ = user.send(Server.models.correct(id, Edit.of(saved, entered)))
}

pub fn mark_as(user: TestClient, id: Str, done: Mark) {
  user.send(Server.workshop.mark(seen_now(user, id), done))
}

// ## Answers

pub fn record_for(user: TestClient, id: Str, answer: Answer) {
  model = shown(user, id)
  user.send(Server.answers.record(Seen.of(model.stamp), model.owner, answer))
}

// Records what Mrs Visser has decided.
pub fn answer_for(user: TestClient, id: Str, decision: Decision) {
  record_for(user, id, says(decision))
}

pub fn withdraw_for(user: TestClient, id: Str) {
  user.send(Server.answers.withdraw(seen_now(user, id)))
}

pub fn undo_for(user: TestClient, id: Str) { user.send(Server.undo.apply(seen_now(user, id))) }

// ## Space

// A day in 2027 is written as "04-01".
pub fn add_need(user: TestClient, title: Str, length: NeededLength, due: Str = "03-01") {
  user.send(Server.space.add(NeedForm { title, length, due: date("2027-{due}") }))
}

// The newest waiting work that has this title.
pub fn work_called(user: TestClient, title: Str) -> ShownNeed {
  waiting = user.send(Server.space.overview()).needs
  copy (waiting.last_where(it => it.need.form.title == title)
    else panic("there's no such work")).need
}

pub fn move_work_in(user: TestClient, title: Str) {
  user.send(Server.space.move_in(Seen.of(work_called(user, title))))
}

// ## Races

// Sends both calls at the same moment, and returns the status of each reply. The test is run again
// for each order in which they can be served. `copies` sends the second more than once.
pub fn race<A: Owned, B: Owned>(
  first: (TestClient, ExportCall<A>),
  second: (TestClient, ExportCall<B>),
  copies: Int = 1,
) -> List<Int> {
  simulate(only: [], () => tasks.map_index(1 + copies, i => {
    reply = if i == 0 { first.0.post_call(first.1) } else { second.0.post_call(second.1) }
    reply.status()
  }))
}
