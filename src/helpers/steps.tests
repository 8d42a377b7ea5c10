// What people do in the book, as calls to the server. Each step is taken by the user that it's
// given, from an up-to-date screen, and fails if the server refuses it.
import calls { Edit, Seen }
import server/scenarios { TestClient }
import ../../share/status { Answer, Decision }
import ../answers
import ../clients { ClientDetails }
import ../models
import ../shown_model { ShownModel, Stamp }
import ../undo
import ./samples { ferry_of, says }

// ## Clients

pub fn add_client(user: TestClient, name: Str) -> Text {
  user.send(Server.clients.add(ClientDetails { name }))
}

pub fn hand_over(user: TestClient, client_id: Str, manager_id: Text?) {
  saved = user.send(Server.clients.one(client_id)).details
  change = Edit.of(saved, ClientDetails { ..saved, manager_id })
  _ = user.send(Server.clients.update(client_id, change))
}

// ## Models

pub fn shown(user: TestClient, id: Str) -> ShownModel { user.send(Server.models.one(id)).model }

pub fn seen_now(user: TestClient, id: Str) -> Seen<Stamp> { Seen.of(shown(user, id).stamp) }

// Enters M-1 for Maas Ferries, and returns its id.
pub fn add_ferry(user: TestClient) -> Text {
  user.send(Server.models.add(ferry_of(add_client(user, "Maas Ferries"))))
}

// ## Answers

pub fn record_for(user: TestClient, id: Str, answer: Answer) {
  model = shown(user, id)
  user.send(Server.answers.record(Seen.of(model.stamp), model.owner, answer))
}

pub fn answer_for(user: TestClient, id: Str, decision: Decision) {
  record_for(user, id, says(decision))
}

pub fn undo_for(user: TestClient, id: Str) { user.send(Server.undo.apply(seen_now(user, id))) }
