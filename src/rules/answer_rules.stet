// Recording an owner's answer, and carrying it out.
import server/saved_state { Tx }
import ../recorder
import ./change { Change }

// The chief can only end an answer by carrying it out.
pub fn answers_come_from_managers(change: Change, edit tx: Tx) {
  holds = change.all_models((_, was, now) => {
    if change.role is :manager or was?.status == now?.status { return true }
    match (was?.status, now?.status) {
      (_, some(:answered(_))) => false
      (some(:answered(answer)), some(:idle)) =>
        answer.decision is :new_test(_) and was?.times_tested != now?.times_tested
      (some(:answered(_)), some(:gone(:struck_out, _))) => false
      else => true
    }
  })

  kept = tx.keeps_rule("only account managers record answers", holds)
  proved require kept
}

pub fn answer_stays_with_its_hull(change: Change, edit tx: Tx) {
  holds = change.all_models((_, was, now) => {
    (some(earlier), some(later)) = (was, now) else return true
    later.status is :idle
      or (later.details.number == earlier.details.number
        and later.details.ship == earlier.details.ship
        and later.details.owner_id == earlier.details.owner_id)
  })

  kept = tx.keeps_rule("an answer stays with its model and owner", holds)
  proved require kept
}

pub fn collection_was_promised(change: Change, edit tx: Tx) {
  holds = change.all_models((_, was, now) => {
    if now?.status is not some(:gone(:collected, _)) { return true }
    was?.status is some(:answered(answer)) and answer.decision is :collect(_)
  })

  kept = tx.keeps_rule("only a promised model is collected", holds)
  proved require kept
}

pub fn scrapping_is_permitted(change: Change, edit tx: Tx) {
  holds = change.all_models((_, was, now) => {
    if now?.status is not some(:gone(:scrapped, _)) { return true }
    change.role is :chief and was?.status is some(:answered(answer)) and answer.decision is :scrap
  })

  kept = tx.keeps_rule("only the chief scraps, and only with permission", holds)
  proved require kept
}

pub fn scrapper_is_not_the_recorder(change: Change, edit tx: Tx) {
  holds = change.all_models((id, _, now) => {
    if now?.status is not some(:gone(:scrapped, _)) { return true }
    recorder.of_answer(change.before, id) != tx.user_id
  })

  kept = tx.keeps_rule("nobody scraps on their own permission", holds)
  proved require kept
}

// This pins down whom the rule above means.
pub fn recorder_is_true(change: Change, edit tx: Tx) {
  holds = change.all_models((id, was, now) => {
    if now?.status is not some(:answered(_)) { return true }
    earlier = was else return false

    // A proof starts from any rows, so this has to say that the history was up to date.
    if change.before.history.get((id, earlier.revision))?.model != earlier { return true }
    recorder.of_answer(change.after, id) == expected_recorder(change, tx, id, earlier.revision)
  })

  kept = tx.keeps_rule("an answer's recorder is the manager who last recorded it", holds)
  proved require kept
}

// An undo brings back the recorder from before the mistake, and a correction keeps the recorder.
fn expected_recorder(change: Change, tx: Tx, id: Str, old_revision: Int) -> Text? {
  if change.after.history.get((id, old_revision + 1))?.is_undo == true {
    recorder.as_of(change.before, id, old_revision - 1)
  } else if change.role is :manager {
    tx.user_id
  } else {
    recorder.of_answer(change.before, id)
  }
}
