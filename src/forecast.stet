// How much work is due by each day, and how much space will be there for it.
import time { Date }
import ../share/lengths { Metres }
import ./running_total { RunningTotal }

// `work` counts from its deadline, and `promises` from the day on which their space will be there.
pub data Forecast { freed: Metres, work: RunningTotal, promises: RunningTotal }

pub fn deadline(due: Date, today: Date) -> Date {
  if due < today { today } else { due }
}

pub fn Forecast.shortage(self, day: Date) -> Metres {
  max(0, @work.by(day) - @freed - @promises.by(day))
}

pub fn Forecast.largest_shortage(self) -> Metres {
  claim every work in @work.items { @shortage(work.day) <= result }
  claim result == 0 or any work in @work.items { @shortage(work.day) == result }

  @work.items.map(work => @shortage(work.day)).max() else 0
}

// Whether `found` is the first deadline whose shortage is more than `covered`, or none if none is.
pub spec fn Forecast.is_first_beyond(self, found: Date?, covered: Int) -> Bool {
  (every work in @work.items {
    @shortage(work.day).units <= covered or (found is some(first) and first <= work.day)
  })
    and if found is some(first) {
      @shortage(first).units > covered and any work in @work.items { work.day == first }
    }
}

pub fn Forecast.first_short_deadline(self) -> Date? {
  claim @is_first_beyond(result, 0)

  @work.items.first_where(work => @shortage(work.day) > 0)?.day
}

pub type Readiness = ready | promised | short(Metres)

// Of the work whose deadline is `day`.
pub fn Forecast.readiness(self, day: Date) -> Readiness {
  if @work.by(day) <= @freed { return :ready }
  shortage = @shortage(day)
  if shortage > 0 { :short(shortage) } else { :promised }
}

// The first deadline before `day` that would be short, or shorter, if `taken` were no longer free.
// It comes with its new shortage.
pub fn Forecast.first_to_lose(self, taken: Metres, day: Date) -> (Date, Metres)? {
  after = Forecast { ..self, freed: @freed - taken }
  work =
    try @work.items.first_where(it => it.day < day and after.shortage(it.day) > @shortage(it.day))
  (work.day, after.shortage(work.day))
}
