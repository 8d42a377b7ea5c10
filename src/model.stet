// A ship model, and each step that it can take. These don't ask who is taking the step, which is
// for access.stet. A step that's refused says why, in words for someone whose screen may be behind.
import calls
import time { Date }
import ../share/lengths { ModelLength, TakenLength }
import ../share/status { Answer, Decision, Status }
import ./calendar
import ./client { Name, ShortText }

pub type ModelNumber = Text
  where not it.is_blank() and it.char_count() <= 20, "Enter a number of up to 20 characters."

// What the workshop chief enters.
pub data Details {
  number: ModelNumber,
  ship: Name,
  owner_id: Text,
  length: ModelLength,
  rack: ShortText = "",
  last_tested: Date,
}

// `revision` counts the times that it has been saved, and `times_tested` its tests since it was
// entered. A collected hull that comes back is a new model, and only those have `took`, which is
// the freed space that they hold now.
pub data Model {
  details: Details,
  status: Status = :idle,
  times_tested: Int = 0,
  revision: Int = 0,
  took: TakenLength? = none,
}

// A line of a model's history: how it was saved, when, and by whom. An undo takes back the answer
// on the line before it. `owner_name` is what its owner was called then, which older books didn't
// save.
pub data Version {
  model: Model,
  at: Moment,
  author_id: Text,
  is_undo: Bool = false,
  owner_name: Name? = none,
}

// An owner's answer is about this much of a model.
pub fn Details.is_same_hull(self, other: Details) -> Bool {
  @number == other.number and @ship == other.ship and @owner_id == other.owner_id
}

pub fn Model.new(details: Details, today: Date) -> Model {
  check_last_tested(details, today)
  Model { details }
}

pub fn Model.corrected(self, details: Details, today: Date) -> Model {
  @check_is_here()
  check_last_tested(details, today)
  if @status is :answered(_) and not details.is_same_hull(@details) {
    fail calls.invalid(
      "The owner's answer is about this number, ship and owner. To change one, have an account manager withdraw the answer first."
    )
  }

  Model { ..self, details }
}

// The new answer takes the place of any earlier one.
pub fn Model.answered(self, answer: Answer, today: Date) -> Model {
  claim if succeeds { result.status == Status.answered(answer) }

  @check_is_here()
  check_date(answer.decision, today)
  Model { ..self, status: :answered(answer) }
}

pub fn Model.unanswered(self) -> Model {
  // Any answer can be withdrawn, and that brings back no earlier one.
  claim succeeds == (@status is :answered(_))
  claim if succeeds { result.status is :idle }

  @check_is_here()
  if @status is :idle {
    fail calls.invalid("{@details.number} has no answer to withdraw.")
  }

  Model { ..self, status: :idle }
}

// `earlier` is this model as it was before its answer was recorded. The day of the answer that
// comes back may have passed.
pub fn Model.undone(self, earlier: Model) -> Model {
  if earlier.status is :gone(_, _) { panic("a model that has left takes no answer") }
  if earlier.status.decision() is some(:scrap) and @status.decision() is some(:new_test(_)) {
    fail calls.invalid(
      "Booking a test canceled the permission to scrap {@details.number}, and an undo can't bring that back. Withdraw the booking, or ask the owner for a new permission."
    )
  }

  Model { ..self, status: earlier.status }
}

pub fn Model.scrapped(self, today: Date) -> Model {
  claim succeeds == (@status is :answered(answer) and answer.decision is :scrap)

  @check_is_here()
  match @status.decision() {
    some(:scrap) => Model { ..self, status: :gone(:scrapped, today) }
    some(:new_test(_)) => fail calls.invalid(
      "Don't scrap {@details.number}. A test has been booked, which cancels any permission."
    )
    else =>
      fail calls.invalid("Don't scrap {@details.number}. There's no permission from its owner.")
  }
}

pub fn Model.collected(self, today: Date) -> Model {
  @check_is_here()
  if @status.decision() is not some(:collect(_)) {
    fail calls.invalid("The owner of {@details.number} hasn't promised to collect it.")
  }

  Model { ..self, status: :gone(:collected, today) }
}

// Its idle time starts again.
pub fn Model.tested(self, today: Date) -> Model {
  claim succeeds == (@status.decision() is some(:new_test(planned)) and planned <= today)
  claim if succeeds {
    result.status is :idle and result.details.last_tested == today
  }

  @check_is_here()
  some(:new_test(day)) =
    @status.decision() else fail calls.invalid("No test is booked for {@details.number}.")
  if day > today {
    fail calls.invalid(
      "The test of {@details.number} is still to come. If it was run early, have an account manager book it for today."
    )
  }

  Model {
    ..self,
    details: Details { ..@details, last_tested: today },
    status: :idle,
    times_tested: @times_tested + 1,
  }
}

pub fn Model.struck_out(self, today: Date) -> Model {
  @check_is_here()
  if @status is not :idle {
    fail calls.invalid("{@details.number} has an answer from its owner, so it can't be struck out.")
  }

  Model { ..self, status: :gone(:struck_out, today) }
}

fn Model.check_is_here(self) {
  :gone(exit, _) = @status else return
  what = match exit {
    :scrapped => "scrapped"
    :collected => "collected"
    :struck_out => "struck out"
  }

  fail calls.invalid("{@details.number} has already been {what}.")
}

fn check_last_tested(details: Details, today: Date) {
  if details.last_tested > today {
    fail calls.invalid("The last test can't be in the future.", field: "last_tested")
  }

  // A year that was typed as "19" would otherwise top the call list.
  if details.last_tested.year < 1900 {
    fail calls.invalid("Write the year of the last test in full.", field: "last_tested")
  }
}

// An answer takes a model off the call list until its date, so a slip in the year mustn't get in.
fn check_date(decision: Decision, today: Date) {
  (day, months) = match decision {
    :scrap => return
    :new_test(planned) => (planned, 24)
    :collect(limit) | :keep(limit) => (limit, 12)
  }

  calendar.check_is_ahead(day, today, "day")
  if today.plus_months(months) is some(latest) and day > latest {
    fail calls.invalid("Choose a date within {months} months.", field: "day")
  }
}
