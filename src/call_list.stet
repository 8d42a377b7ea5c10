// Whom to call to free the space that's missing.
import time { Date }
import server/backend { Now, User }
import ../share/lengths { Metres }
import ./access
import ./calendar { today }
import ./clients
import ./contacts { ClientFile }
import ./forecast_proof
import ./ledger
import ./planning { Balance, total_length }
import ./shown_model { ShownModel }
import ./space
import ./state { State }

// One call covers all of an owner's listed models.
pub data Call {
  key client_id: Text,
  name: Text,
  place: Text,
  manager_id: Text?,
  manager: Text,
  is_mine: Bool,  // The reader is that manager. The page's `keeper_of` says whose list it's on.
  models: List<ShownModel>,
  length: Metres,
  file: ClientFile?,  // It has only the newest note.
}

pub data CallList {
  balance: Balance,
  first_short_deadline: Date?,
  to_ask: List<Call>,
  to_hurry: List<Call>,  // These owners have promised a collection that's too late.
  to_chase: List<Call>,  // These owners have missed a collection.
  to_call_back: List<Call>,
  shortfall: Metres,  // What would still be missing if everyone in `to_ask` agreed.
}

export query current(user: User, db: State, now: Now) -> CallList {
  claim if succeeds { ledger.is_true_balance(result.balance, db, today(now)) }

  // The claims of the functions that are called here say which models these are, and their days.
  claim if succeeds
      and shown_model.all(db, user, today(now)) returns stored
      and space.forecast_of(db, user, stored, today(now)) returns ahead {
    ahead.is_first_beyond(result.first_short_deadline, 0)
      and are_calls_about(
        result.to_ask,
        planning.with_days(planning.to_ask(stored, result.balance.missing), ahead),
      )
      and are_calls_about(result.to_hurry, planning.to_hurry(stored, ahead.first_short_deadline()))
      and are_calls_about(result.to_chase, stored.filter(model => model.standing is :overdue))
  }

  claim if succeeds { would_all_fit(result, db, today(now)) }

  // If the list frees too little, it says by how much.
  claim if succeeds {
    result.shortfall == max(0, result.balance.missing - result.to_ask.sum(call => call.length))
  }

  list_on(db, user, newest_files(db, user), today(now))
}

fn list_on(db: State, user: User, files: Files, day: Date) -> CallList {
  claim if succeeds { ledger.is_true_balance(result.balance, db, day) }
  claim if succeeds { would_all_fit(result, db, day) }

  models = shown_model.all(db, user, day)
  ahead = space.forecast_of(db, user, models, day)
  balance = space.balance_of(db, ahead, day)
  first_short_deadline = ahead.first_short_deadline()
  idle = planning.with_days(planning.to_ask(models, balance.missing), ahead)
  prove every work in ahead.work.items {
    idle.sum(model => planning.freed_by(model, work.day))
      >= min(ahead.lack(work.day), idle.sum(model => model.length.units))
  } by {
    forecast_proof.days_cover(idle, ahead, work)
  }

  CallList {
    balance,
    first_short_deadline,
    to_ask: by_owner(db, user, files, idle),
    to_hurry: by_owner(db, user, files, planning.to_hurry(models, first_short_deadline)),
    to_chase: by_owner(db, user, files, models.filter(model => model.standing is :overdue)),
    to_call_back: reminders(db, user, files, day),
    shortfall: max(0, balance.missing - total_length(idle)),
  }
}

// Whether no work would lack more than the list says, if every promise were kept and every model to
// ask about left by its day.
spec fn would_all_fit(list: CallList, db: State, today: Date) -> Bool {
  every day: Date {
    if ledger.is_deadline(db, today, day) {
      ledger.work_due(db, today, day)
        <= ledger.free_space(db)
          + ledger.promises_kept(db, today, day)
          + freed_by_calls(list.to_ask, day)
          + list.shortfall.units
    }
  }
}

spec fn freed_by_calls(calls: [Call], day: Date) -> Int {
  calls.sum(call => call.models.sum(model => planning.freed_by(model, day)))
}

// Whether there's one call to each owner of a listed model, about just their listed models.
spec fn are_calls_about(calls: [Call], listed: [ShownModel]) -> Bool {
  calls.all_distinct(call => call.client_id)
    and (every model in listed {
      any call in calls { call.client_id == model.owner_id }
    })
    and every call in calls {
      call.models == listed.filter(model => model.owner_id == call.client_id)
        and not call.models.is_empty()
        and call.length == call.models.sum(model => model.length)
    }
}

// The owners come in the order of their first models.
fn by_owner(db: State, user: User, files: Files, listed: [ShownModel]) -> List<Call> {
  claim if succeeds { are_calls_about(result, listed) }
  claim if succeeds {
    result.sum(call => call.length) == listed.sum(model => model.length)
  }

  claim if succeeds {
    every day: Date {
      freed_by_calls(result, day) == listed.sum(model => planning.freed_by(model, day))
    }
  }

  groups = listed.group_by(model => model.owner_id)
  calls = groups.map((client_id, models) => call_about(db, user, files, client_id, models))
  spec entries = groups.entry_list()
  prove every i in 0..calls.size {
    calls[i].client_id == entries[i].key
      and identical(calls[i].models, entries[i].value)
      and calls[i].length == entries[i].value.sum(model => model.length)
  }

  proof sum_by_groups(listed, model => model.owner_id, groups, model => model.length.units)
  prove every day: Date {
    freed_by_calls(calls, day) == listed.sum(model => planning.freed_by(model, day))
  } by {
    sum_by_groups(listed, model => model.owner_id, groups, model => planning.freed_by(model, day))
  }

  calls
}

fn call_about(db: State, user: User, files: Files, client_id: Str, models: [ShownModel]) -> Call {
  claim if succeeds {
    result.client_id == client_id
      and identical(result.models, models)
      and result.length == models.sum(model => model.length)
  }

  owner = access.find_client(db, user, client_id)
  Call {
    client_id,
    name: owner.name,
    place: owner.place,
    manager_id: owner.manager_id,
    manager: clients.manager_name(db, owner),
    is_mine: access.looks_after(user, owner),
    models,
    length: total_length(models),
    file: files.get(client_id),
  }
}

fn reminders(db: State, user: User, files: Files, day: Date) -> List<Call> {
  due = files.keys().filter(client_id => files[client_id].is_call_due(day))
  due.map(client_id => call_about(db, user, files, client_id, []))
}

// Each client's file, by their id.
type Files = Map<Text, ClientFile>

// This is all that the call list reads of the files, and it's empty for anyone but a manager.
fn newest_files(db: State, user: User) -> Files {
  var files = Files()
  if not access.may(user, :contact_owners) { return files }
  for (client_id, _) in access.clients(db, user) {
    if contacts.file_of(db, user, client_id, 1) is some(file) { files[client_id] = file }
  }

  files
}
