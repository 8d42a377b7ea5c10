// How much shelf space is still missing, and whose models have to go to free it.
import time { Date }
import ../share/lengths { Metres }
import ../share/status { Standing, Status }
import ./forecast { Forecast }
import ./running_total { Dated, sum_by }
import ./shown_model { ShownModel }

pub data Balance {
  needed: Metres,
  freed: Metres,     // The hulls have left, and nothing has taken their place.
  promised: Metres,  // The hulls are still here.
  too_late: Metres,  // This much of `promised` comes after the first deadline with a shortage.
  missing: Metres,   // The largest shortage.
}

table is_freed(standing: Standing) -> Bool {
  :scrapped or :collected => true
  _                       => false
}

table is_promised(standing: Standing) -> Bool {
  :to_scrap or :to_collect => true
  _                        => false
}

// `reused` is the freed space that new work has already moved into.
pub fn freed(models: [ShownModel], reused: Metres) -> Metres {
  // This doesn't call the table above, so that one slip can't change both.
  spec taken_back = models.sum(model => if model.standing is :struck_out { 0 } else { model.took })
  claim result + reused + taken_back
    == models.sum(model => if model.standing is :scrapped | :collected { model.length } else { 0 })

  taken = models.sum(model => if model.standing == :struck_out { 0 } else { model.took })
  total_length(models.filter(model => is_freed(model.standing))) - reused - taken
}

// The space that's promised, each from its day. A permission to scrap can be used at once.
pub fn promises(models: [ShownModel], today: Date) -> List<Dated> {
  claim result.sum(it => it.length)
    == models.sum(model => if model.standing is :to_scrap | :to_collect { model.length } else { 0 })
  claim every day: Date {
    sum_by(result, day) == models.sum(model => promised_in_time(model, today, day))
  }

  models
    .filter(model => is_promised(model.standing))
    .map(model => Dated { day: model.collection_day() else today, length: model.length })
}

pub spec fn promised_in_time(model: ShownModel, today: Date, day: Date) -> Int {
  is_in_time = (model.collection_day() else today) <= day
  if model.standing is :to_scrap | :to_collect and is_in_time { model.length.units } else { 0 }
}

pub fn balance(ahead: Forecast) -> Balance {
  claim result.freed == ahead.freed
  claim result.needed.units == ahead.work.items.sum(it => it.length.units)
  claim result.promised.units == ahead.promises.items.sum(it => it.length.units)
  claim every work in ahead.work.items { ahead.lack(work.day) <= result.missing.units }
  claim if result.missing == 0 {
    result.too_late == 0
  } else {
    any work in ahead.work.items { ahead.lack(work.day) == result.missing.units }
  }

  claim every day: Date {
    if ahead.is_first_beyond(day, 0) {
      result.too_late.units == result.promised.units - sum_by(ahead.promises.items, day)
    }
  }

  promised = ahead.promises.whole()
  Balance {
    needed: ahead.work.whole(),
    freed: ahead.freed,
    promised,
    too_late: ahead.first_short_deadline().map(day => promised - ahead.promises.by(day)) else 0,
    missing: ahead.largest_shortage(),
  }
}

// A hull that's still on a shelf never counts as freed, and one that has left never as promised.
pub proof fn promised_is_not_freed(current: Status, today: Date) {
  claim is_freed(current.standing(today)) == (current is :gone(:scrapped, _) | :gone(:collected, _))
  claim is_promised(current.standing(today)) == match current.decision() {
    some(:scrap) => true
    some(:collect(limit)) => not (limit < today)
    else => false
  }
}

pub fn total_length(models: [ShownModel]) -> Metres { models.sum(model => model.length) }

// Whether `first` may be asked about ahead of `second`: it has been idle for longer, or for as long
// and it's no shorter.
pub spec fn may_come_before(first: ShownModel, second: ShownModel) -> Bool {
  first.last_tested < second.last_tested
    or (first.last_tested == second.last_tested and first.length >= second.length)
}

// The idle models, in the order in which their owners should be asked.
pub fn longest_idle_first(models: [ShownModel]) -> List<ShownModel> {
  claim is_permutation(result, models.filter(model => model.standing == :idle))
  claim every j in 0..result.size {
    every i in 0..j { may_come_before(result[i], result[j]) }
  }

  var idle = models.filter(model => model.standing == :idle)
  idle.sort_by(model => (model.last_tested.day_number(), -model.length.units))
  idle
}

// How many from the front of the queue it takes to free `missing`, or all of them if that's too
// few.
pub fn count_to_ask(queue: [ShownModel], missing: Metres) -> Size {
  claim result <= queue.size
  claim result == queue.size or queue[..result].sum(model => model.length) >= missing

  // Nobody is bothered once those before them would free enough.
  claim every fewer in 0..result { queue[..fewer].sum(model => model.length) < missing }

  var found: Metres = 0
  for count, next in queue {
    if found >= missing { return count }
    found += next.length
  }

  queue.size
}

pub fn to_ask(models: [ShownModel], missing: Metres) -> List<ShownModel> {
  claim every model in result { model.standing == :idle }

  // No model is made up or listed twice.
  claim every model in result { result.count_of(model) <= models.count_of(model) }

  // The list is in order, and no idle model that's left off it should have been on it instead.
  claim every j in 0..result.size {
    every i in 0..j { may_come_before(result[i], result[j]) }
  }

  claim every spared in models {
    if spared.standing == :idle and not result.has(spared) {
      every listed in result { may_come_before(listed, spared) }
    }
  }

  // It frees enough if that can be done, and stops there.
  claim if missing <= 0 { result.is_empty() }
  claim result.size == models.count(model => model.standing == :idle)
    or result.sum(model => model.length) >= missing
  claim every fewer in 0..result.size { result[..fewer].sum(model => model.length) < missing }

  var queue = longest_idle_first(models)
  queue.truncate(count_to_ask(queue, missing))
  queue
}

// Gives each model the first deadline whose shortage the models before it don't cover.
pub fn with_days(listed: [ShownModel], ahead: Forecast) -> List<ShownModel> {
  claim result.size == listed.size
  claim every i in 0..result.size {
    identical(result[i], ShownModel { ..listed[i], leave_by: result[i].leave_by })
  }

  claim every i in 0..result.size {
    ahead.is_first_beyond(result[i].leave_by, result[..i].sum(model => model.length.units))
  }

  work = ahead.work.items
  var dated = List<ShownModel>(), covered: Metres = 0, next = 0
  for at, model in listed {
    invariant dated.size == at and covered.units == dated.sum(it => it.length.units)
    invariant 0 <= next <= work.size
    invariant every i in 0..next { ahead.lack(work[i].day) <= covered.units }
    invariant every i in 0..at {
      identical(dated[i], ShownModel { ..listed[i], leave_by: dated[i].leave_by })
    }

    invariant every i in 0..at {
      ahead.is_first_beyond(dated[i].leave_by, dated[..i].sum(it => it.length.units))
    }

    while next < work.size and ahead.shortage(work[next].day) <= covered {
      invariant 0 <= next <= work.size
      invariant every i in 0..next { ahead.lack(work[i].day) <= covered.units }

      next += 1
    }

    leave_by = work.get(next)?.day
    prove ahead.is_first_beyond(leave_by, covered.units)
    dated.push(ShownModel { ..model, leave_by })
    covered += model.length
  }

  dated
}

// The centimetres that a model will have freed by `day`, if it leaves when it has to.
pub spec fn freed_by(model: ShownModel, day: Date) -> Int {
  if model.leave_by is some(limit) and limit <= day { model.length.units } else { 0 }
}

// The collections that are promised for after `limit`, which is the first deadline with a shortage.
pub fn to_hurry(models: [ShownModel], limit: Date?) -> List<ShownModel> {
  claim match limit {
    none => result.is_empty()
    some(day) => is_permutation(
      result,
      models
        .filter(model => model.status.decision() is some(:collect(by)) and day < by)
        .map(model => ShownModel { ..model, leave_by: day }),
    )
  }

  // The earliest promise comes first.
  claim every j in 0..result.size {
    every i in 0..j {
      result[i].status.decision() is some(:collect(first))
        and result[j].status.decision() is some(:collect(second))
        and first <= second
    }
  }

  day = limit else return []
  models
    .filter(model => model.collection_day() is some(by) and by > day)
    .map(model => ShownModel { ..model, leave_by: day })
    .sorted_by(model => (model.collection_day() else day).day_number())
}
