// What State.rules asks of each change to a model. `was` is none for a model that's being entered,
// and `now` for one that's being erased. These share no code with the steps in model.stet, so that
// one slip can't change both.
import ../share/job_titles { Role }
import ./model { Model }

pub fn scrapping_is_permitted(was: Model?, now: Model?, role: Role) -> Bool {
  if now?.status is not some(:gone(:scrapped, _)) { return true }
  role is :chief and was?.status is some(:answered(answer)) and answer.decision is :scrap
}

pub fn collection_was_promised(was: Model?, now: Model?) -> Bool {
  if now?.status is not some(:gone(:collected, _)) { return true }
  was?.status is some(:answered(answer)) and answer.decision is :collect(_)
}

// The chief can only end an answer by carrying it out.
pub fn answers_come_from_managers(was: Model?, now: Model?, role: Role) -> Bool {
  if role is :manager or was?.status == now?.status { return true }
  match (was?.status, now?.status) {
    (_, some(:answered(_))) => false
    (some(:answered(answer)), some(:idle)) => answer.decision is :new_test(_)
    (some(:answered(_)), some(:gone(:struck_out, _))) => false
    else => true
  }
}

pub fn shelves_are_the_chiefs(was: Model?, now: Model?, role: Role) -> Bool {
  role is :chief or (was?.details == now?.details and now?.status is not some(:gone(_, _)))
}

pub fn answer_stays_with_its_hull(was: Model?, now: Model?) -> Bool {
  (some(earlier), some(later)) = (was, now) else return true
  later.status is :idle
    or (later.details.number == earlier.details.number
      and later.details.ship == earlier.details.ship
      and later.details.owner_id == earlier.details.owner_id)
}

pub fn the_past_stays(was: Model?, now: Model?) -> Bool {
  now is not none and was?.status is not some(:gone(_, _))
}
