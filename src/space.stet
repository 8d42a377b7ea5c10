// The space that new work needs, and how much of it has been found.
import calls { Edit, Seen }
import time { Date }
import server/backend { Now, Tx, User }
import ../share/lengths { Metres, NeededLength }
import ./access
import ./calendar { check_is_ahead, today }
import ./client { Name }
import ./forecast { Forecast, Readiness, deadline }
import ./forecast_proof { are_true_promises, is_true_forecast, is_true_work }
import ./ledger
import ./need { Need }
import ./planning { Balance }
import ./running_total { Dated, RunningTotal, sum_by }
import ./shown_model { ShownModel }
import ./state { State }

pub data NeedForm { title: Name, length: NeededLength, due: Date }
pub data ShownNeed { key id: Text, form: NeedForm }

// Readiness is kept out of `need`, so that an owner's answer doesn't stop a decision on the work.
pub data WaitingWork { need: ShownNeed, readiness: Readiness }

// `needs` has the work that's still waiting, soonest first.
pub data Overview { balance: Balance, needs: List<WaitingWork>, today: Date }

fn ShownNeed.new(id: Str, saved: Need) -> ShownNeed {
  ShownNeed { id, form: NeedForm { title: saved.title, length: saved.length, due: saved.due } }
}

fn NeedForm.to_save(self) -> Need { Need { title: @title, length: @length, due: @due } }

export query overview(user: User, db: State, now: Now) -> Overview {
  claim if succeeds { ledger.is_true_balance(result.balance, db, today(now)) }
  claim if succeeds {
    every work in result.needs {
      ledger.is_true_readiness(work.readiness, work.need.form.due, db, today(now))
    }
  }

  day = today(now)
  ahead = forecast_now(db, user, day)
  needs = waiting(db, user).map(((id, saved)) => WaitingWork {
    need: ShownNeed(id, saved),
    readiness: ahead.readiness(deadline(saved.due, day)),
  })

  Overview {
    balance: balance_of(db, ahead, day),
    needs: needs.sorted_by(work => work.need.form.due),
    today: day,
  }
}

fn waiting(db: State, user: User) -> List<(Text, Need)> {
  access.needs(db, user).filter(((_, saved)) => saved.reused is none)
}

// The space that's really free.
pub fn freed_now(db: State, user: User, day: Date) -> Metres {
  claim if succeeds { result.units == ledger.free_space(db) }

  freed_of(db, user, shown_model.all(db, user, day))
}

fn freed_of(db: State, user: User, models: [ShownModel]) -> Metres {
  claim every day: Date {
    if shown_model.are_true_to(models, db.models.entries(), day) {
      result.units == ledger.free_space(db)
    }
  } by {
    ledger.totals_agree(models, db.models.entries(), day)
  }

  needs = access.needs(db, user).map(((_, saved)) => saved)
  prove needs.sum(saved => saved.reused else 0).units
    == db.needs.entries().sum(((_, work)) => ledger.used_by(work))
  planning.freed(models, needs.sum(saved => saved.reused else 0))
}

fn forecast_now(db: State, user: User, day: Date) -> Forecast {
  claim if succeeds { is_true_forecast(result, db, day) }

  forecast_of(db, user, shown_model.all(db, user, day), day)
}

// For a caller that already has all the models.
pub fn forecast_of(db: State, user: User, models: [ShownModel], day: Date) -> Forecast {
  proved require shown_model.are_true_to(models, db.models.entries(), day)
  claim is_true_forecast(result, db, day)

  Forecast {
    freed: freed_of(db, user, models),
    work: work_of(db, user, day),
    promises: promises_of(db, models, day),
  }
}

fn work_of(db: State, user: User, day: Date) -> RunningTotal {
  claim is_true_work(result.items, db, day)

  work = waiting(db, user)
    .map(((_, saved)) => Dated { day: deadline(saved.due, day), length: saved.length })
  prove is_true_work(work, db, day)
  RunningTotal(work)
}

fn promises_of(db: State, models: [ShownModel], day: Date) -> RunningTotal {
  proved require shown_model.are_true_to(models, db.models.entries(), day)
  claim are_true_promises(result.items, db, day)

  promises = planning.promises(models, day)
  proof ledger.totals_agree(models, db.models.entries(), day)
  prove every it: Date {
    if day <= it { sum_by(promises, it) == ledger.promises_kept(db, day, it) }
  } by {
    forecast_proof.promises_agree(models, db.models.entries(), day, it)
  }

  RunningTotal(promises)
}

pub fn balance_of(db: State, ahead: Forecast, day: Date) -> Balance {
  proved require is_true_forecast(ahead, db, day)
  claim ledger.is_true_balance(result, db, day)

  prove every it: Date {
    if ledger.is_first_short_deadline(db, day, it) { ahead.is_first_beyond(it, 0) and day <= it }
  } by {
    forecast_proof.first_short_agrees(ahead, db, day, it)
  }

  planning.balance(ahead)
}

export mutation add(user: User, edit db: State, edit tx: Tx, entered: NeedForm) {
  access.permit(user, :run_workshop)
  check_is_ahead(entered.due, today(tx.now), "due")
  db.needs.insert(tx.new_id(), entered.to_save())
}

export mutation update(
  user: User,
  edit db: State,
  now: Now,
  id: Text,
  change: Edit<NeedForm>,
) -> NeedForm {
  saved = access.need_to_change(db, user, id)
  entered = change.over(ShownNeed(id, saved).form)
  if entered.due != saved.due { check_is_ahead(entered.due, today(now), "due") }
  db.needs.put(id, entered.to_save())
  entered
}

export mutation remove(user: User, edit db: State, seen: Seen<ShownNeed>) {
  id = seen.value.id
  seen.check_unchanged(ShownNeed(id, access.need_to_change(db, user, id)))
  db.needs.remove(id)
}

// What moving in out of turn would do: the first earlier deadline to lose by it, the titles of the
// work that has that deadline, and its new shortage.
pub data Warning { day: Date, titles: List<Text>, shortage: Metres }

export query warning(user: User, db: State, now: Now, id: Text) -> Warning? {
  claim if succeeds {
    db.needs.row(id) is some(moving) and ledger.is_true_warning(result, moving, db, today(now))
  }

  day = today(now)
  saved = access.need_to_change(db, user, id)
  warning_for(db, user, saved, forecast_now(db, user, day), day)
}

fn warning_for(db: State, user: User, moving: Need, ahead: Forecast, day: Date) -> Warning? {
  proved require is_true_forecast(ahead, db, day)
  claim ledger.is_true_warning(result, moving, db, day)

  taken = min(ahead.freed, moving.length)
  (first, shortage) = try ahead.first_to_lose(taken, deadline(moving.due, day))
  losing = waiting(db, user).filter(((_, saved)) => deadline(saved.due, day) == first)
  Warning { day: first, titles: losing.map(((_, saved)) => Text(saved.title)), shortage }
}

// The work takes what it needs of the space that's really free, and none that's only promised. If
// that's too little, the chief has found the rest somewhere else. `accepted` is the warning that
// the chief said yes to.
export mutation move_in(
  user: User,
  edit db: State,
  now: Now,
  seen: Seen<ShownNeed>,
  accepted: Warning? = none,
) {
  // If any deadline is left shorter, the chief has said yes to the new shortage of the first that
  // is.
  claim if succeeds {
    every day: Date {
      if ledger.has_lost(old db, db, today(now), day) {
        accepted is some(told)
          and told.day <= day
          and ledger.has_lost(old db, db, today(now), told.day)
          and told.shortage.units == ledger.shortage(db, today(now), told.day)
      }
    }
  }

  (id, day) = (seen.value.id, today(now))
  saved = access.need_to_change(db, user, id)
  seen.check_unchanged(ShownNeed(id, saved))
  ahead = forecast_now(db, user, day)
  if warning_for(db, user, saved, ahead, day) is some(current) and accepted != current {
    fail calls.invalid(
      "{saved.title} isn't marked as moved in. What that would do to earlier work has changed since you were asked, so try again."
    )
  }

  spec moving = saved
  taken = min(ahead.freed, saved.length)
  db.needs.put(id, Need { ..saved, reused: taken })
  prove every it: Date {
    ledger.has_lost(old db, db, day, it) == ledger.would_lose(moving, old db, day, it)
      and if ledger.has_lost(old db, db, day, it) {
        ledger.shortage(db, day, it) == ledger.shortage_without(moving, old db, day, it)
      }
  } by {
    forecast_proof.after_moving_in(old db, db, id, moving, taken, day, it)
  }
}
