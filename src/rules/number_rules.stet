// Which numbers a model may be given.
import server/saved_state { Tx }
import ../../share/spelling
import ../ledger
import ./change { Change }

// A collected hull can come back, and is then entered anew. A scrapped one can't.
pub fn number_may_be_used(change: Change, edit tx: Tx) {
  holds = change.all_models((_, was, now) => {
    saved = now else return true
    number = spelling.key(saved.details.number)
    if was is some(earlier) and spelling.key(earlier.details.number) == number { return true }
    not ledger.has_left(change.before, number, :scrapped)
      and (was is none or not ledger.has_left(change.before, number, :collected))
  })

  kept = tx.keeps_rule("the number of a hull that has left isn't used for another", holds)
  proved require kept
}

pub fn number_is_its_own(change: Change, edit tx: Tx) {
  holds = change.all_models((_, was, now) => {
    number = now?.details.number else return true
    was?.details.number == number
      or change.after.models.count_by(it => it.shelved_number, spelling.key(number)) <= 1
  })

  tx.guard_rule("no model is given a number that's on the shelves", holds)
}
