// What State.rules asks of each change to a model. `was` is none for a model that's being entered,
// and `now` for one that's being erased. These share no code with the steps in model.stet, so that
// one slip can't change both.
import server/saved_state { Tx }
import ../share/job_titles { Role }
import ../share/spelling
import ./calendar { today }
import ./ledger
import ./model { Model }
import ./state { State }

pub fn scrapping_is_permitted(was: Model?, now: Model?, role: Role) -> Bool {
  if now?.status is not some(:gone(:scrapped, _)) { return true }
  role is :chief and was?.status is some(:answered(answer)) and answer.decision is :scrap
}

pub fn collection_was_promised(was: Model?, now: Model?) -> Bool {
  if now?.status is not some(:gone(:collected, _)) { return true }
  was?.status is some(:answered(answer)) and answer.decision is :collect(_)
}

// The chief can only end an answer by carrying it out.
pub fn answers_come_from_managers(was: Model?, now: Model?, role: Role) -> Bool {
  if role is :manager or was?.status == now?.status { return true }
  match (was?.status, now?.status) {
    (_, some(:answered(_))) => false
    (some(:answered(answer)), some(:idle)) =>
      answer.decision is :new_test(_) and was?.times_tested != now?.times_tested
    (some(:answered(_)), some(:gone(:struck_out, _))) => false
    else => true
  }
}

pub fn shelves_are_the_chiefs(was: Model?, now: Model?, role: Role) -> Bool {
  role is :chief
    or (was?.details == now?.details
      and was?.times_tested == now?.times_tested
      and now?.status is not some(:gone(_, _)))
}

pub fn answer_stays_with_its_hull(was: Model?, now: Model?) -> Bool {
  (some(earlier), some(later)) = (was, now) else return true
  later.status is :idle
    or (later.details.number == earlier.details.number
      and later.details.ship == earlier.details.ship
      and later.details.owner_id == earlier.details.owner_id)
}

pub fn the_past_stays(was: Model?, now: Model?) -> Bool {
  now is not none and was?.status is not some(:gone(_, _))
}

// A collected hull can come back, and is then entered anew. A scrapped one can't.
pub fn number_may_be_used(was: Model?, now: Model?, before: State) -> Bool {
  saved = now else return true
  number = spelling.key(saved.details.number)
  if was is some(earlier) and spelling.key(earlier.details.number) == number { return true }
  not ledger.has_left(before, number, :scrapped)
    and (was is none or not ledger.has_left(before, number, :collected))
}

pub fn number_is_its_own(was: Model?, now: Model?, after: State) -> Bool {
  number = now?.details.number else return true
  was?.details.number == number
    or after.models.count_by(it => it.shelved_number, spelling.key(number)) <= 1
}

// It takes its length, or all that's really free if that's less.
pub fn only_a_return_takes_space(was: Model?, now: Model?, before: State) -> Bool {
  saved = now else return true
  if was is some(earlier) { return space_follows_length(earlier, saved, before) }
  if ledger.has_left(before, spelling.key(saved.details.number), :collected) {
    saved.took is some(taken)
      and taken.units == min(saved.details.length.units, ledger.count_free_space(before))
  } else {
    saved.took is none
  }
}

// A longer hull takes the difference too, as far as it's free. A shorter one gives back what's
// beyond its length.
fn space_follows_length(was: Model, now: Model, before: State) -> Bool {
  (some(held), some(holds)) = (was.took, now.took) else return now.took == was.took
  (old_length, length) = (was.details.length.units, now.details.length.units)
  if length == old_length { return holds == held }
  if length < old_length { return holds.units == min(held.units, length) }
  holds.units == min(held.units + min(length - old_length, ledger.count_free_space(before)), length)
}

// A correction in an older book may have left one with more. That stays until its length changes.
pub fn holds_no_more_than_its_length(was: Model?, now: Model?) -> Bool {
  saved = now else return true
  (saved.took else 0) <= saved.details.length
    or (was?.took == saved.took and was?.details.length == saved.details.length)
}

// So a revision is never used twice, and a screen that shows one is out of date after any change.
pub fn is_next_revision(was: Model?, now: Model?) -> Bool {
  now?.revision == (was?.revision else 0) + 1
}

// Otherwise the history would show the model's answer again, under the name of whoever saved it.
// An account manager may do just that, when an owner repeats what they said.
pub fn is_a_real_change(was: Model?, now: Model?, role: Role) -> Bool {
  was?.details != now?.details
    or was?.status != now?.status
    or (role is :manager and now?.status is some(:answered(_)))
}

// An undo takes back a new answer that its author recorded that day, and puts back what it
// replaced.
pub fn undo_is_permitted(id: Str, now: Model, before: State, tx: Tx, role: Role) -> Bool {
  was = before.models.get(id) else return false
  mistake = before.history.get((id, was.revision)) else return false
  earlier = before.history.get((id, was.revision - 1))?.model else return false
  role is :manager
    and mistake.author_id == tx.user_id
    and today(mistake.at) == today(tx.now)
    and was.status is :answered(_)
    and was.details == earlier.details
    and not mistake.is_undo
    and now.status == earlier.status
}

pub fn undo_leaves_permission_canceled(was: Model?, now: Model) -> Bool {
  now.status.decision() is not some(:scrap) or was?.status.decision() is not some(:new_test(_))
}
