// Lemmas that tie a Forecast to the saved rows, as ledger.stet reads them.
import time { Date }
import ../share/lengths { Metres }
import ./forecast { Forecast }
import ./ledger
import ./model { Model }
import ./need { Need }
import ./planning
import ./running_total { Dated, sum_by }
import ./shown_model { ShownModel }
import ./state { State }

pub spec fn is_true_work(work: [Dated], db: State, today: Date) -> Bool {
  work.sum(it => it.length.units) == db.needs.entries().sum(((_, saved)) => ledger.needed_by(saved))
    and (every day: Date { sum_by(work, day) == ledger.work_due(db, today, day) })
    and (every it in work { ledger.is_deadline(db, today, it.day) })
    and every day: Date {
      if ledger.is_deadline(db, today, day) {
        any it in work { it.day == day }
      }
    }
}

pub spec fn are_true_promises(promises: [Dated], db: State, today: Date) -> Bool {
  promises.sum(it => it.length.units)
      == db.models.entries().sum(((_, saved)) => ledger.promised_by(saved, today))
    and every day: Date {
      if today <= day {
        sum_by(promises, day) == ledger.promises_kept(db, today, day)
      }
    }
}

pub spec fn is_true_forecast(ahead: Forecast, db: State, today: Date) -> Bool {
  ahead.freed.units == ledger.free_space(db)
    and is_true_work(ahead.work.items, db, today)
    and are_true_promises(ahead.promises.items, db, today)
}

pub proof fn promises_agree(shown: [ShownModel], rows: [(Text, Model)], today: Date, day: Date) {
  require shown_model.are_true_to(shown, rows, today) and today <= day

  claim shown.sum(it => planning.promised_in_time(it, today, day))
    == rows.sum(((_, saved)) => ledger.promised_in_time(saved, today, day))

  if rows.size > 0 {
    promises_agree(shown[..rows.size - 1], rows[..rows.size - 1], today, day)
  }
}

// The models that have to leave by a deadline cover its shortage, or else they're the whole list.
pub proof fn days_cover(listed: [ShownModel], ahead: Forecast, work: Dated) {
  require ahead.work.items.has(work)
  require every i in 0..listed.size {
    ahead.is_first_beyond(listed[i].leave_by, listed[..i].sum(model => model.length.units))
  }

  claim listed.sum(model => planning.freed_by(model, work.day))
    >= min(ahead.lack(work.day), listed.sum(model => model.length.units))

  if listed.size > 0 { days_cover(listed[..listed.size - 1], ahead, work) }
}

pub proof fn first_short_agrees(ahead: Forecast, db: State, today: Date, day: Date) {
  require is_true_forecast(ahead, db, today) and ledger.is_first_short_deadline(db, today, day)

  claim ahead.is_first_beyond(day, 0) and today <= day
}

// What moving work in does to any day's shortage. It can only grow before that work's deadline.
pub proof fn after_moving_in(
  before: State,
  after: State,
  id: Text,
  was: Need,
  taken: Metres,
  today: Date,
  day: Date,
) {
  require before.needs.row(id) == was and was.reused is none
  require taken.units == min(ledger.free_space(before), was.length.units)
  require after.needs.differs_only_at(before.needs, id)
    and after.needs.row(id) == Need { ..was, reused: taken }
  require identical(after.models, before.models)

  claim ledger.free_space(after) == max(0, ledger.free_space(before) - was.length.units)
  claim if ledger.is_due_by(was, today, day) {
    ledger.shortage(after, today, day) <= ledger.shortage(before, today, day)
  } else {
    ledger.shortage(after, today, day) == ledger.shortage_without(was, before, today, day)
  }
}
