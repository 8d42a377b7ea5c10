// What an owner has said about a model, and where that leaves it on a given day.
import time { Date }

pub type Speaker = Text
  where not it.is_blank() and it.char_count() <= 100, "Say who told you, in up to 100 characters."

pub type Remark = Text where it.char_count() <= 500, "Keep the remark to 500 characters."

pub type Decision = new_test(day: Date) | collect(by: Date) | scrap | keep(until: Date)

// `given_by` is the person who spoke for the owner.
pub data Answer { decision: Decision, given_by: Speaker, remark: Remark = "" }

pub type Exit = scrapped | collected | struck_out

// A model has one answer at a time, so a booked test and a permission to scrap can't both stand.
pub type Status = idle | answered(Answer) | gone(Exit, day: Date)

pub fn Status.decision(self) -> Decision? {
  if self is :answered(answer) { answer.decision } else { none }
}

pub table Standing | label: Str {
  idle             | "Idle"
  booked           | "Test booked"
  kept             | "Kept for the owner"
  to_collect       | "Collection promised"
  overdue          | "Collection overdue"
  to_scrap         | "May be scrapped"
  collected        | "Collected"
  scrapped         | "Scrapped"
  struck_out       | "Struck out"
}

pub fn Status.standing(self, today: Date) -> Standing {
  // The call list goes by this, so nobody is asked about a model that's booked, promised or gone.
  claim (result == :idle)
    == (self is :idle or (@decision() is some(:keep(limit)) and limit < today))
  claim (result == :overdue) == (@decision() is some(:collect(limit)) and limit < today)

  match self {
    :idle => :idle
    :answered(answer) => match answer.decision {
      :new_test(_) => :booked
      :collect(by) => if by < today { :overdue } else { :to_collect }
      :scrap => :to_scrap
      :keep(until) => if until < today { :idle } else { :kept }
    }
    :gone(:scrapped, _) => :scrapped
    :gone(:collected, _) => :collected
    :gone(:struck_out, _) => :struck_out
  }
}
