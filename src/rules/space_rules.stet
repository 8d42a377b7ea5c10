// What new work and returned hulls take of the freed space. That it's never below zero is true of
// the whole book, so that's in State.invariants.
import server/saved_state { Tx }
import ../../share/spelling
import ../ledger
import ./change { Change }

pub fn work_takes_what_is_free(change: Change, edit tx: Tx) {
  holds = change.after.needs.all_changes(change.before.needs, (_, _, now) => {
    work = now else return true
    taken = work.reused else return true
    taken.units == min(work.length.units, ledger.count_free_space(change.before))
  })

  kept = tx.keeps_rule("work takes what it needs of the space that's really free", holds)
  proved require kept
}

pub fn moved_in_work_stays(change: Change, edit tx: Tx) {
  holds = change.after.needs.all_old_rows(change.before.needs, work => work.reused is none)
  kept = tx.keeps_rule("work that has moved in stays as it is", holds)
  proved require kept
}

// When it's entered, it takes its length, or all that's really free if that's less.
pub fn only_a_return_is_entered_with_space(change: Change, edit tx: Tx) {
  holds = change.all_models((_, was, now) => {
    (none, some(entered)) = (was, now) else return true
    if ledger.has_left(change.before, spelling.key(entered.details.number), :collected) {
      entered.took is some(taken)
        and taken.units == min(entered.details.length.units, ledger.count_free_space(change.before))
    } else {
      entered.took is none
    }
  })

  kept = tx.keeps_rule("a returned hull takes its space back, and no other", holds)
  proved require kept
}

// If a correction makes a returned hull longer, it takes the difference too, as far as that's free.
// If one makes it shorter, it gives back what's beyond its length.
pub fn held_space_follows_length(change: Change, edit tx: Tx) {
  holds = change.all_models((_, was, now) => {
    (some(earlier), some(later)) = (was, now) else return true
    (some(old_held), some(held)) = (earlier.took, later.took) else return later.took == earlier.took
    (old_length, length) = (earlier.details.length.units, later.details.length.units)
    if length == old_length { return held == old_held }
    if length < old_length { return held.units == min(old_held.units, length) }
    growth = min(length - old_length, ledger.count_free_space(change.before))
    held.units == min(old_held.units + growth, length)
  })

  kept = tx.keeps_rule("what a returned hull holds only changes with its length", holds)
  proved require kept
}

// A correction in an older book may have left one with more. That stays until its length changes.
pub fn holds_no_more_than_its_length(change: Change, edit tx: Tx) {
  holds = change.all_models((_, was, now) => {
    saved = now else return true
    (saved.took else 0) <= saved.details.length
      or (was?.took == saved.took and was?.details.length == saved.details.length)
  })

  kept = tx.keeps_rule("a returned hull holds no more space than its length", holds)
  proved require kept
}
