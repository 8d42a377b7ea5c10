// Whom to call to free the space that's missing.
import time { Date }
import server/backend { Now, User }
import ../share/lengths { Metres }
import ./access
import ./calendar { today }
import ./clients
import ./contacts { ClientFile }
import ./ledger
import ./planning { Balance, total_length }
import ./shown_model { ShownModel }
import ./space
import ./state { State }

// One call covers all of an owner's listed models.
pub data Call {
  key client_id: Text,
  name: Text,
  place: Text,
  manager: Text,
  is_mine: Bool,
  models: List<ShownModel>,
  length: Metres,
  file: ClientFile?,  // It has only the newest note.
}

pub data CallList {
  balance: Balance,
  to_ask: List<Call>,
  to_chase: List<Call>,  // These owners have missed a collection.
  to_call_back: List<Call>,
  shortfall: Metres,  // What would still be missing if everyone in `to_ask` agreed.
}

export query current(user: User, db: State, now: Now) -> CallList {
  claim if succeeds { ledger.is_true_balance(result.balance, db, today(now)) }

  models = shown_model.all(db, user, today(now))
  balance = space.balance_of(db, user, models)
  idle = planning.to_ask(models, balance.missing)
  CallList {
    balance,
    to_ask: by_owner(db, user, idle),
    to_chase: by_owner(db, user, models.filter(model => model.standing is :overdue)),
    to_call_back: reminders(db, user, today(now)),
    shortfall: max(0, balance.missing - total_length(idle)),
  }
}

// The owners come in the order of their first models.
fn by_owner(db: State, user: User, listed: [ShownModel]) -> List<Call> {
  var groups = Map<Text, List<ShownModel>>()
  for model in listed { groups.get_or_insert(model.owner_id, []).push(model) }

  groups.map((client_id, models) => call_about(db, user, client_id, models))
}

fn call_about(db: State, user: User, client_id: Str, models: [ShownModel]) -> Call {
  owner = access.find_client(db, user, client_id)
  Call {
    client_id,
    name: owner.name,
    place: owner.place,
    manager: clients.manager_name(db, owner),
    is_mine: access.looks_after(user, owner),
    models,
    length: total_length(models),
    file: contacts.file_of(db, user, client_id, 1),
  }
}

fn reminders(db: State, user: User, day: Date) -> List<Call> {
  everyone = access.clients(db, user).map(((client_id, _)) => call_about(db, user, client_id, []))
  everyone.filter(call => call.file is some(file) and file.is_call_due(day))
}
