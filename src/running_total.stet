// Lengths that each count from a certain day, and what they come to by any day.
import time { Date }
import ../share/lengths { Metres }

pub data Dated { day: Date, length: Metres }

// In centimetres.
pub spec fn sum_by(items: [Dated], day: Date) -> Int {
  items.sum(item => if item.day <= day { item.length.units } else { 0 })
}

pub type RunningTotal { pub readonly items: List<Dated>, totals: List<Metres> }
  claim every j in 0..@items.size {
    every i in 0..j { @items[i].day <= @items[j].day }
  }
  claim @totals.size == @items.size + 1
  claim every i in 0..@totals.size { @totals[i] == @items[..i].sum(item => item.length) }

pub fn RunningTotal.new(unsorted: [Dated]) -> RunningTotal {
  claim is_permutation(result.items, unsorted)
  claim every day: Date { sum_by(result.items, day) == sum_by(unsorted, day) }

  items = unsorted.sorted_by(item => item.day.day_number())
  var totals: List<Metres> = [0]
  for i, item in items { totals.push(totals[i] + item.length) }
  RunningTotal { items, totals }
}

pub fn RunningTotal.by(self, day: Date) -> Metres {
  claim result.units == sum_by(@items, day)

  @totals[@items.partition_point(item => item.day <= day)]
}

pub fn RunningTotal.whole(self) -> Metres {
  claim result.units == @items.sum(item => item.length.units)

  @totals[@items.size]
}
