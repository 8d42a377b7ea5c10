// How and when a hull left, which decides whether its number can be used again.
import calls
import time { Date }
import ../share/spelling
import ../share/status { Exit }
import ./calendar
import ./ledger
import ./state { State }

pub data Departure { model_id: Text, number: Text, day: Date }

// The last model with this number to have left in this way.
fn latest(db: State, number: Str, exit: Exit) -> Departure? {
  claim (result is not none) == ledger.has_left(db, spelling.key(number), exit)

  former = db.models.all_with_key(it => it.former_number, spelling.key(number)).to_list()
  departures = former.filter_map(((model_id, saved)) => match saved.status {
    :gone(how, day) if how == exit =>
      some(Departure { model_id, number: saved.details.number, day })
    else => none
  })

  copy try departures.max_by(it => (it.day, it.model_id[..]))
}

pub fn was_collected(db: State, number: Str) -> Bool { latest(db, number, :collected) is not none }

pub fn last_collection(db: State, number: Str) -> Departure {
  latest(db, number, :collected) else fail calls.not_found("No such model has been collected.")
}

pub fn check_not_scrapped(db: State, number: Str) {
  hull = latest(db, number, :scrapped) else return
  fail hull.refusal("scrapped", "Its number can't be used again.")
}

pub fn check_not_collected(db: State, number: Str) {
  hull = latest(db, number, :collected) else return
  fail hull.refusal("collected", "If it has come back, enter it with “Enter a model”.")
}

fn Departure.refusal(self, how: Str, advice: Str) -> calls.CallError {
  calls.invalid("{@number} was {how} on {calendar.in_words(@day)}. {advice}", field: "number")
}
