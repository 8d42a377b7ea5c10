import ../share/lengths { ModelLength }
import ./helpers/samples { date, march_1 }
import ./running_total { RunningTotal }
import ./shown_model { Stamp }

fn hull(number: Str, length: ModelLength, year: Int, standing: Standing = :idle) -> ShownModel {
  ShownModel {
    id: number,
    stamp: Stamp { id: number, revision: 1 },
    number,
    ship: "",
    owner_id: "",
    owner: "",
    length,
    rack: "",
    last_tested: date("{year}-01-01"),
    idle_months: 0,
    status: :idle,
    standing,
  }
}

// No two groups of these have the same total, so counting the wrong one would show.
const others: List<ShownModel> = [
  hull("scrapped", 0.1, 2001, standing: :scrapped),
  hull("collected", 0.2, 2001, standing: :collected),
  hull("to scrap", 0.4, 2001, standing: :to_scrap),
  hull("to collect", 0.8, 2001, standing: :to_collect),
  hull("overdue", 1.6, 2001, standing: :overdue),
  hull("booked", 3.2, 2001, standing: :booked),
  hull("kept", 6.4, 2001, standing: :kept),
  hull("struck out", 12.8, 2001, standing: :struck_out),
]

const shelves: List<ShownModel> = others + [
  hull("newest", 9, 2025), hull("short", 2, 2018), hull("oldest", 4, 2011), hull("long", 7, 2018),
]

fn asked_for(missing: Metres) -> List<Text> { to_ask(shelves, missing).map(model => model.number) }

fn balance_for(models: [ShownModel], needed: Metres, reused: Metres) -> Balance {
  balance(Forecast {
    freed: freed(models, reused),
    work: RunningTotal([Dated { day: march_1, length: needed }]),
    promises: RunningTotal(promises(models, march_1)),
  })
}

test "freed and promised space are counted apart" {
  expect balance_for(shelves, 10, 0)
    == Balance { needed: 10, freed: 0.3, promised: 1.2, too_late: 0, missing: 8.5 }
  expect balance_for(shelves, 1, 0.25)
    == Balance { needed: 1, freed: 0.05, promised: 1.2, too_late: 0, missing: 0 }
  expect balance_for([], 0, 0)
    == Balance { needed: 0, freed: 0, promised: 0, too_late: 0, missing: 0 }
}

test "the list stops at the model that frees enough, and a tie goes to the longer" {
  expect asked_for(0).is_empty()
  expect asked_for(4) == ["oldest"]
  expect asked_for(4.01) == ["oldest", "long"]
  expect asked_for(13) == ["oldest", "long", "short"]
}

test "if every idle model isn't enough, all are listed, and no others" {
  expect asked_for(500) == ["oldest", "long", "short", "newest"]
  expect to_ask(others, 500).is_empty()
}

test "models that tie in both age and length keep the order they were entered in" {
  twins = [hull("first", 3, 2018), hull("second", 3, 2018), hull("third", 3, 2018)]
  expect to_ask(twins, 4).map(model => model.number) == ["first", "second"]
  expect to_ask([], 4).is_empty()
}
