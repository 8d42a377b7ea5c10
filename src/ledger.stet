// The shelf space, worked out plainly from the saved rows. Claims and State's rules judge the code
// by this, so it shares nothing with planning.stet or `Status.standing`. Lengths are in
// centimetres.
import time { Date }
import ../share/spelling
import ../share/status { Exit }
import ./forecast { Readiness }
import ./model { Model }
import ./need { Need }
import ./planning { Balance }
import ./shown_model { ShownModel }
import ./space { Warning }
import ./state { State }

// This is below zero for a returned hull that's on the shelves.
pub fn freed_by(saved: Model) -> Int {
  taken = if saved.took is some(length) { length.units } else { 0 }
  match saved.status {
    :gone(:scrapped, _) | :gone(:collected, _) => saved.details.length.units - taken
    :gone(:struck_out, _) => 0
    else => -taken
  }
}

// Whether a model has left in this way, with a number that has this `spelling.key`.
pub fn has_left(db: State, number: Str, exit: Exit) -> Bool {
  claim result == any id: Text {
    db.models.row(id) is some(saved)
      and spelling.key(saved.details.number) == number
      and saved.status is :gone(how, _)
      and how == exit
  }

  former = db.models.all_with_key(it => it.former_number, number).to_list()
  former.any(((_, saved)) => saved.status is :gone(how, _) and how == exit)
}

pub fn used_by(work: Need) -> Int {
  if work.reused is some(length) { length.units } else { 0 }
}

// What hulls have left behind, and neither work nor a returned hull has taken.
pub spec fn free_space(db: State) -> Int {
  db.models.entries().sum(((_, saved)) => freed_by(saved))
    - db.needs.entries().sum(((_, work)) => used_by(work))
}

// This reads every model, so the rules skip it unless space is taken or the book starts empty.
pub fn count_free_space(db: State) -> Int {
  claim result == free_space(db)

  db.models.all().to_list().sum(((_, saved)) => freed_by(saved))
    - db.needs.all().to_list().sum(((_, work)) => used_by(work))
}

// Whether no row frees less space than it did, or uses more. This reads only those that changed.
pub fn takes_no_space(before: State, after: State) -> Bool {
  after.models.all_changes(
    before.models,
    (_, was, now) => (now.map(freed_by) else 0) >= (was.map(freed_by) else 0),
  )
    and after.needs.all_changes(
      before.needs,
      (_, was, now) => (now.map(used_by) else 0) <= (was.map(used_by) else 0),
    )
}

pub proof fn a_new_book_has_no_free_space() { claim free_space(State {}) == 0 }

pub spec fn promised_by(saved: Model, today: Date) -> Int {
  :answered(answer) = saved.status else return 0
  match answer.decision {
    :scrap => saved.details.length.units
    :collect(by) if today <= by => saved.details.length.units
    else => 0
  }
}

pub spec fn needed_by(work: Need) -> Int {
  if work.reused is none { work.length.units } else { 0 }
}

// Whether this is waiting work that has to fit by `day`. Overdue work has to fit today.
pub spec fn is_due_by(work: Need, today: Date, day: Date) -> Bool {
  work.reused is none and work.due <= day and today <= day
}

pub spec fn has_deadline(work: Need, today: Date, day: Date) -> Bool {
  is_due_by(work, today, day) and (day == work.due or day == today)
}

pub spec fn is_deadline(db: State, today: Date, day: Date) -> Bool {
  db.needs.entries().any(((_, work)) => has_deadline(work, today, day))
}

pub spec fn work_due(db: State, today: Date, day: Date) -> Int {
  db.needs.entries()
    .sum(((_, work)) => if is_due_by(work, today, day) { work.length.units } else { 0 })
}

// What a model's promise will have freed by `day`, if it's kept.
pub spec fn promised_in_time(saved: Model, today: Date, day: Date) -> Int {
  :answered(answer) = saved.status else return 0
  match answer.decision {
    :scrap => saved.details.length.units
    :collect(by) if today <= by and by <= day => saved.details.length.units
    else => 0
  }
}

pub spec fn promises_kept(db: State, today: Date, day: Date) -> Int {
  db.models.entries().sum(((_, saved)) => promised_in_time(saved, today, day))
}

pub spec fn shortage(db: State, today: Date, day: Date) -> Int {
  max(0, work_due(db, today, day) - free_space(db) - promises_kept(db, today, day))
}

// Whether a change gave this deadline a shortage, or a larger one.
pub spec fn has_lost(before: State, after: State, today: Date, day: Date) -> Bool {
  is_deadline(before, today, day) and shortage(after, today, day) > shortage(before, today, day)
}

pub spec fn is_first_short_deadline(db: State, today: Date, day: Date) -> Bool {
  is_deadline(db, today, day) and shortage(db, today, day) > 0 and every sooner: Date {
    if sooner < day and is_deadline(db, today, sooner) { shortage(db, today, sooner) == 0 }
  }
}

// Whether the figures are the true ones.
pub spec fn is_true_balance(shown: Balance, db: State, today: Date) -> Bool {
  needed = db.needs.entries().sum(((_, work)) => needed_by(work))
  promised = db.models.entries().sum(((_, saved)) => promised_by(saved, today))
  shown.needed.units == needed
    and shown.freed.units == free_space(db)
    and shown.promised.units == promised
    and (every day: Date {
      if is_deadline(db, today, day) { shortage(db, today, day) <= shown.missing.units }
    })
    and (every day: Date {
      if is_first_short_deadline(db, today, day) {
        shown.too_late.units == promised - promises_kept(db, today, day)
      }
    })
    and if shown.missing == 0 {
      shown.too_late == 0
    } else {
      any day: Date {
        is_deadline(db, today, day) and shortage(db, today, day) == shown.missing.units
      }
    }
}

pub spec fn is_true_readiness(shown: Readiness, due: Date, db: State, today: Date) -> Bool {
  day = if due < today { today } else { due }
  is_covered = work_due(db, today, day) <= free_space(db)
  match shown {
    :ready => is_covered
    :promised => not is_covered and shortage(db, today, day) == 0
    :short(length) => length > 0 and length.units == shortage(db, today, day)
  }
}

// A deadline's shortage once later work has taken what it needs of the freed space.
pub spec fn shortage_without(moving: Need, db: State, today: Date, day: Date) -> Int {
  left = max(0, free_space(db) - moving.length.units)
  max(0, work_due(db, today, day) - left - promises_kept(db, today, day))
}

pub spec fn would_lose(moving: Need, db: State, today: Date, day: Date) -> Bool {
  is_deadline(db, today, day)
    and day < moving.due
    and shortage_without(moving, db, today, day) > shortage(db, today, day)
}

// Whether this gives the first deadline that would lose, and its new shortage, if there is one.
pub spec fn is_true_warning(shown: Warning?, moving: Need, db: State, today: Date) -> Bool {
  (every day: Date {
    if would_lose(moving, db, today, day) { shown is some(told) and told.day <= day }
  })
    and if shown is some(told) {
      would_lose(moving, db, today, told.day)
        and told.shortage.units == shortage_without(moving, db, today, told.day)
    }
}

// Adding up the models as they're shown gives the same totals as adding up their rows.
pub proof fn totals_agree(shown: [ShownModel], rows: [(Text, Model)], today: Date) {
  require shown_model.are_true_to(shown, rows, today)

  claim shown.sum(it => if it.standing is :scrapped | :collected { it.length } else { 0 }).units
      - shown.sum(it => if it.standing is :struck_out { 0 } else { it.took }).units
    == rows.sum(((_, saved)) => freed_by(saved))
  claim shown.sum(it => if it.standing is :to_scrap | :to_collect { it.length } else { 0 }).units
    == rows.sum(((_, saved)) => promised_by(saved, today))

  if rows.size > 0 {
    totals_agree(shown[..rows.size - 1], rows[..rows.size - 1], today)
  }
}
