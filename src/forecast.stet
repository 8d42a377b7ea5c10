// How much work is due by each day, and how much space will be there for it.
import time { Date }
import ../share/lengths { Metres }
import ./running_total { RunningTotal, sum_by }

// `work` counts from its deadline, and `promises` from the day on which their space will be there.
pub data Forecast { freed: Metres, work: RunningTotal, promises: RunningTotal }

pub fn deadline(due: Date, today: Date) -> Date {
  if due < today { today } else { due }
}

// The shortage in centimetres, for claims.
pub spec fn Forecast.lack(self, day: Date) -> Int {
  max(0, sum_by(@work.items, day) - @freed.units - sum_by(@promises.items, day))
}

pub fn Forecast.shortage(self, day: Date) -> Metres {
  claim result.units == @lack(day)

  max(0, @work.by(day) - @freed - @promises.by(day))
}

pub fn Forecast.largest_shortage(self) -> Metres {
  claim every work in @work.items { @lack(work.day) <= result.units }
  claim result == 0 or any work in @work.items { @lack(work.day) == result.units }

  @work.items.map(work => @shortage(work.day)).max() else 0
}

// Whether `found` is the first deadline whose shortage is more than `covered`, or none if none is.
pub spec fn Forecast.is_first_beyond(self, found: Date?, covered: Int) -> Bool {
  (every work in @work.items {
    @lack(work.day) <= covered or (found is some(first) and first <= work.day)
  })
    and if found is some(first) {
      @lack(first) > covered and any work in @work.items { work.day == first }
    }
}

pub fn Forecast.first_short_deadline(self) -> Date? {
  claim @is_first_beyond(result, 0)

  @work.items.first_where(work => @shortage(work.day) > 0)?.day
}

pub type Readiness = ready | promised | short(Metres)

// Of the work whose deadline is `day`.
pub fn Forecast.readiness(self, day: Date) -> Readiness {
  if @work.by(day) <= @freed { return :ready }
  shortage = @shortage(day)
  if shortage > 0 { :short(shortage) } else { :promised }
}

pub spec fn Forecast.lack_without(self, taken: Metres, day: Date) -> Int {
  max(0, sum_by(@work.items, day) - (@freed.units - taken.units) - sum_by(@promises.items, day))
}

// The first deadline before `day` that would be short, or shorter, if `taken` were no longer free.
// It comes with its new shortage.
pub fn Forecast.first_to_lose(self, taken: Metres, day: Date) -> (Date, Metres)? {
  claim every it in @work.items {
    if it.day < day and @lack_without(taken, it.day) > @lack(it.day) {
      result is some((first, _)) and first <= it.day
    }
  }

  claim if result is some((first, shortage)) {
    first < day
      and shortage.units == @lack_without(taken, first)
      and shortage.units > @lack(first)
      and any it in @work.items { it.day == first }
  }

  after = Forecast { ..self, freed: @freed - taken }
  work =
    try @work.items.first_where(it => it.day < day and after.shortage(it.day) > @shortage(it.day))
  (work.day, after.shortage(work.day))
}
