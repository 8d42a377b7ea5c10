// Runs random working days on the server and on a plain book that's written from NOTES.md alone.
// They have to accept the same steps, and give the same figures and the same call list.
import calls { Edit, Seen }
import random
import time { Date }
import server/scenarios { kill, start, wait }
import ../share/lengths { Metres }
import ../share/status { Decision }
import ./answers
import ./call_list { Call }
import ./forecast { Readiness }
import ./helpers/samples { date, headings, march_1, says }
import ./helpers/steps { shown }
import ./history
import ./importing
import ./laboratory { Hull, Laboratory }
import ./main { play }
import ./models { ModelForm }
import ./planning { Balance }
import ./shown_model { Stamp }
import ./space { NeedForm, Warning }
import ./undo
import ./workshop { Mark }

// A model's last change, if that was a new answer.
data Recorded { day: Date, replaced: Decision? }

data PlainModel {
  id: Text,
  hull: Hull,
  length: Metres,
  last_tested: Date,
  answer: Decision? = none,
  recorded: Recorded? = none,
  is_here: Bool = true,
  changes: Int = 1,
  is_back: Bool = false,
  took: Metres = 0,
}

data PlainWork { title: Text, length: Metres, due: Date }

// The freed space is a running total here, where the server adds it up each time.
data Book {
  models: List<PlainModel>,  // The latest entry of each hull.
  today: Date,
  waiting: List<PlainWork> = [],
  freed: Metres = 0,
  scrapped: List<Hull> = [],
  collected: List<Hull> = [],
}

fn Book.new(lab: Laboratory) -> Book {
  entered = Hull.all.map(hull => PlainModel {
    id: lab.id(hull),
    hull,
    length: hull.length,
    last_tested: date(hull.last_tested),
  })

  Book { models: entered, today: march_1 }
}

// Returns whether the step is allowed.
fn Book.answer(edit self, hull: Hull, answer: Decision?) -> Bool {
  edit it = @models[Int(hull)]
  if not it.is_here or (answer is none and it.answer is none) { return false }
  it.recorded = if answer is none { none } else { Recorded { day: @today, replaced: it.answer } }
  it.answer = answer
  it.changes += 1
  true
}

fn Book.undo(edit self, hull: Hull) -> Bool {
  edit it = @models[Int(hull)]
  Recorded { day, replaced } = it.recorded else return false
  if day != @today or (replaced == :scrap and it.answer is some(:new_test(_))) { return false }
  it.answer = replaced
  it.recorded = none
  it.changes += 1
  true
}

fn Book.mark(edit self, hull: Hull, done: Mark) -> Bool {
  edit it = @models[Int(hull)]
  if not it.is_here { return false }
  match (done, it.answer) {
    (:scrapped, some(:scrap)) | (:collected, some(:collect(_))) => @freed += it.length
    (:tested, some(:new_test(day))) if day <= @today => it.last_tested = @today
    (:struck_out, none) => @freed += it.took
    else => return false
  }

  if done is :scrapped { @scrapped.push(hull) }
  if done is :collected { @collected.push(hull) }
  it.is_here = done is :tested
  it.answer = none
  it.recorded = none
  it.changes += 1
  true
}

fn Book.deadline(self, work: PlainWork) -> Date {
  if work.due > @today { work.due } else { @today }
}

fn Book.deadlines(self) -> List<Date> { @waiting.map(work => @deadline(work)).sorted() }

fn Book.due_by(self, day: Date) -> Metres {
  @waiting.filter(work => @deadline(work) <= day).sum(work => work.length)
}

fn Book.shortage(self, day: Date) -> Metres {
  gone = @models.filter(
    it => it.answer is some(:scrap) or (it.answer is some(:collect(by)) and @today <= by <= day)
  )
  max(0, @due_by(day) - @freed - gone.sum(it => it.length))
}

fn Book.readiness(self, work: PlainWork) -> Readiness {
  day = @deadline(work)
  if @freed >= @due_by(day) { return :ready }
  if @shortage(day) == 0 { :promised } else { :short(@shortage(day)) }
}

// The first deadline whose shortage is more than `covered`.
fn Book.first_beyond(self, covered: Metres) -> Date? {
  @deadlines().first_where(day => @shortage(day) > covered)
}

fn Book.too_late(self) -> List<PlainModel> {
  first = @first_beyond(0) else return []
  @models.filter(it => it.answer is some(:collect(by)) and by > first)
}

fn Book.balance(self) -> Balance {
  promises = @models.filter(
    it => it.answer is some(:scrap) or (it.answer is some(:collect(by)) and @today <= by)
  )
  Balance {
    needed: @waiting.sum(work => work.length),
    freed: @freed,
    promised: promises.sum(it => it.length),
    too_late: @too_late().sum(it => it.length),
    missing: @deadlines().map(day => @shortage(day)).max() else 0,
  }
}

// A model on the call list, and the day by which it has to leave.
data Listed { hull: Hull, day: Date? = none }

fn Book.to_ask(self) -> List<Listed> {
  idle = @models.filter(
    it => it.is_here and (it.answer is none or (it.answer is some(:keep(until)) and until < @today))
  )
  var asked = List<Listed>(), covered: Metres = 0
  for it in idle.sorted_by(it => (it.last_tested, -it.length.units, it.id[..])) {
    if @first_beyond(covered) is some(day) { asked.push(Listed { hull: it.hull, day }) }
    covered += it.length
  }

  asked
}

fn Book.to_hurry(self) -> List<Listed> {
  late = @too_late()
    .sorted_by(it => (if it.answer is some(:collect(by)) { by } else { @today }, it.id[..]))
  late.map(it => Listed { hull: it.hull, day: @first_beyond(0) })
}

fn Book.to_chase(self) -> List<Listed> {
  overdue = @models.filter(it => it.answer is some(:collect(by)) and by < @today)
  overdue.sorted_by(it => it.id[..]).map(it => Listed { hull: it.hull })
}

// The owner of the first model is called first, about all of theirs.
fn by_owner(listed: [Listed]) -> List<Listed> {
  listed.sorted_by(it => it.hull.is_of_maas != listed[0].hull.is_of_maas)
}

fn spellings(hull: Hull) -> List<Text> {
  number = hull.number
  [Text(number), number.lower_ascii(), number.replace("-", "\u{2013}"), "{number}\u{200b}"]
}

fn hulls_and_days(listed: [Call]) -> List<Listed> {
  listed.flat_map(call => call.models.map(shown => Listed {
    hull: Hull.all.first_where(hull => spellings(hull).has(shown.number)) else never,
    day: shown.leave_by,
  }))
}

fn expect_same(lab: Laboratory, book: Book) {
  list = lab.anouk.send(Server.call_list.current())
  expect list.balance == book.balance() and list.first_short_deadline == book.first_beyond(0)
  overview = lab.kees.send(Server.space.overview())
  expect overview.balance == book.balance()
  expect overview.needs.map(it => it.readiness) == book.waiting.map(work => book.readiness(work))
  for at, work in overview.needs {
    warning = lab.kees.send(Server.space.warning(work.need.id))
    expect warning.map(it => Warning { ..it, titles: it.titles.sorted() }) == book.warning(at)
  }

  for it in book.models {
    model = shown(lab.anouk, it.id)
    expect model.status.decision() == it.answer
      and model.offers_undo == (it.recorded?.day == book.today)
  }

  expect hulls_and_days(list.to_ask) == by_owner(book.to_ask())
  expect hulls_and_days(list.to_hurry) == by_owner(book.to_hurry())
  expect hulls_and_days(list.to_chase) == by_owner(book.to_chase())
}

// One step in five is taken from a screen that has missed the model's last change.
fn take_model_step(lab: Laboratory, edit book: Book, edit dice: random.Rng) {
  (hull, is_current) = (Hull.all[dice.below(4)], dice.below(5) > 0)
  was = copy book.models[Int(hull)]
  seen =
    Seen.of(Stamp { id: was.id, revision: if is_current { was.changes } else { was.changes - 1 } })

  day = book.today.plus_days(dice.below(2)) else never
  by = book.today.plus_days(dice.below(5)) else never
  (reply, is_allowed) = match dice.below(11) {
    0..=3 => {
      decision = [Decision.scrap, :new_test(day), :collect(by), :keep(day)][dice.below(4)]
      (
        lab.anouk.post_call(Server.answers.record(seen, hull.owner(), says(decision))),
        is_current and book.answer(hull, decision),
      )
    }
    4 => (
      lab.anouk.post_call(Server.answers.withdraw(seen)),
      is_current and book.answer(hull, none),
    )
    5 | 6 => (lab.anouk.post_call(Server.undo.apply(seen)), is_current and book.undo(hull))
    else => {
      // Striking out is rare, or it would soon empty the shelves.
      done = if dice.below(12) == 0 { Mark.struck_out } else { Mark.all[dice.below(3)] }
      (lab.kees.post_call(Server.workshop.mark(seen, done)), is_current and book.mark(hull, done))
    }
  }

  expect (reply.status() == 200) == is_allowed and reply.status() < 500
}

fn ask_for_space(lab: Laboratory, edit book: Book, edit dice: random.Rng) {
  (title, length) = ("Work {dice.below(1000)}", Metres.units(100 + dice.below(700)))
  due = book.today.plus_days(dice.below(5)) else never
  lab.kees.send(Server.space.add(NeedForm { title, length, due }))
  book.waiting.push(PlainWork { title, length, due })
  book.waiting.sort_by(work => work.due)
}

fn Book.move_in(edit self, at: Int) { @freed = max(0, @freed - @waiting.remove(at).length) }

// This compares the book with what it would be afterward.
fn Book.warning(self, at: Int) -> Warning? {
  var after = copy self
  after.move_in(at)
  day = try after.deadlines().first_where(it => after.shortage(it) > @shortage(it))
  losing = after.waiting.filter(work => @deadline(work) == day)
  Warning {
    day,
    titles: losing.map(work => copy work.title).sorted(),
    shortage: after.shortage(day),
  }
}

fn move_in_any(lab: Laboratory, edit book: Book, edit dice: random.Rng) {
  if book.waiting.is_empty() { return }
  at = dice.below(book.waiting.size)
  seen = Seen.of(lab.kees.send(Server.space.overview()).needs[at].need)
  warning = lab.kees.send(Server.space.warning(seen.value.id))
  if book.warning(at) is not none {
    expect lab.kees.send(Server.space.move_in(seen, none)) fails _
  }

  lab.kees.send(Server.space.move_in(seen, warning))
  book.move_in(at)
}

fn resize(lab: Laboratory, edit book: Book, hull: Hull, edit dice: random.Rng) {
  edit it = book.models[Int(hull)]
  length = Metres.units(100 + dice.below(900))
  if length == it.length { return }
  saved = lab.kees.send(Server.models.one(it.id)).form
  change = Edit.of(saved, ModelForm { ..saved, length })
  expect (lab.kees.post_call(Server.models.correct(it.id, change)).status() == 200) == it.is_here
  if not it.is_here { return }
  if it.is_back {
    taken: Metres = if length > it.length {
      min(length - it.length, book.freed)
    } else {
      -max(0, it.took - length)
    }

    it.took += taken
    book.freed -= taken
  }

  it.length = length
  it.recorded = none
  it.changes += 1
}

// Enters a hull's number once more, by a sheet or by the form, and says yes if asked.
fn enter_again(lab: Laboratory, edit book: Book, hull: Hull, edit dice: random.Rng) {
  was = copy book.models[Int(hull)]
  (is_by_sheet, length) = (dice.below(4) == 0, Metres.units(100 + dice.below(900)))
  number = spellings(hull)[dice.below(4)]
  entered = ModelForm { ..lab.kees.send(Server.models.one(was.id)).form, number, length }
  is_return = book.collected.has(hull)
  reply = if is_by_sheet {
    row = "{number};{hull.name};{hull.owner()};{length};{entered.last_tested}"
    lab.kees.post_call(Server.importing.paste("{headings}{row}"))
  } else if is_return {
    expect lab.kees.send(Server.models.add(entered)) fails _
    collection = lab.kees.send(Server.models.last_collected(number))
    lab.kees.post_call(Server.models.bring_back(entered, Seen.of(collection)))
  } else {
    lab.kees.post_call(Server.models.add(entered))
  }

  is_allowed = not (was.is_here or book.scrapped.has(hull) or (is_return and is_by_sheet))
  expect (reply.status() == 200) == is_allowed and reply.status() < 500
  if not is_allowed { return }
  took: Metres = if is_return { min(length, book.freed) } else { 0 }
  id = copy (lab.kees.send(Server.models.list()).last() else never).id
  book.models[Int(hull)] = PlainModel {
    id,
    hull,
    length,
    last_tested: was.last_tested,
    is_back: is_return,
    took,
  }

  book.freed -= took

  // Otherwise few runs would correct a hull that has come back.
  for _ in 0..dice.below(3) {
    resize(lab, edit book, hull, edit dice)
    expect_same(lab, book)
  }
}

test "the server agrees with a plain book" (seed: u32) with scenarios {
  set_time_limit(3m)
  play(() => {
    lab = Laboratory()
    var book = Book(lab), dice = random.new(seed)
    for _ in 0..84 {
      match dice.below(24) {
        0..=2 => ask_for_space(lab, edit book, edit dice)
        3 | 4 => move_in_any(lab, edit book, edit dice)
        5 => resize(lab, edit book, Hull.all[dice.below(4)], edit dice)
        6 => {
          kill()
          wait(24h)
          start([])
          book.today = book.today.plus_days(1) else never
        }
        7..=10 => enter_again(lab, edit book, Hull.all[dice.below(4)], edit dice)
        else => take_model_step(lab, edit book, edit dice)
      }

      expect_same(lab, book)
    }

    for it in book.models {
      expect lab.kees.send(Server.history.of_model(it.id)).size == it.changes
    }
  })
}
