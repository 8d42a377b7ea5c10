// Runs random working days on the server and on a plain book that's written from NOTES.md and
// README.md alone. They have to accept the same steps, and give the same figures and the same call
// list.
import calls { Edit, Seen }
import random
import time { Date }
import server/scenarios { kill, start, wait }
import ../share/lengths { Metres }
import ../share/status { Decision }
import ./answers
import ./call_list { Call }
import ./forecast { Readiness }
import ./helpers/books { Book, Hull, small_book }
import ./helpers/samples { date, headings, march_1, says }
import ./helpers/steps { shown }
import ./history
import ./importing
import ./main { play }
import ./models { ModelForm }
import ./planning { Balance }
import ./shown_model { Stamp }
import ./space { NeedForm, Warning }
import ./undo
import ./workshop { Mark }

// A model's last change, if that was a new answer.
data Recorded { day: Date, replaced: Decision? }

data PlainModel {
  id: Text,
  hull: Hull,
  length: Metres,
  last_tested: Date,
  answer: Decision? = none,
  recorded: Recorded? = none,
  is_here: Bool = true,
  changes: Int = 1,
  is_back: Bool = false,
  took: Metres = 0,
}

data PlainWork { title: Text, length: Metres, due: Date }

// The freed space is a running total here, where the server adds it up each time.
data PlainBook {
  models: List<PlainModel>,  // The latest entry of each hull.
  today: Date,
  waiting: List<PlainWork> = [],
  freed: Metres = 0,
  scrapped: List<Hull> = [],
  collected: List<Hull> = [],
}

fn PlainBook.new(book: Book) -> PlainBook {
  entered = Hull.all.map(hull => PlainModel {
    id: book.id(hull.number),
    hull,
    length: hull.length,
    last_tested: date(hull.last_tested),
  })

  PlainBook { models: entered, today: march_1 }
}

// Returns whether the step is allowed.
fn PlainBook.answer(edit self, hull: Hull, answer: Decision?) -> Bool {
  edit it = @models[Int(hull)]
  if not it.is_here or (answer is none and it.answer is none) { return false }
  it.recorded = if answer is none { none } else { Recorded { day: @today, replaced: it.answer } }
  it.answer = answer
  it.changes += 1
  true
}

fn PlainBook.undo(edit self, hull: Hull) -> Bool {
  edit it = @models[Int(hull)]
  Recorded { day, replaced } = it.recorded else return false
  if day != @today or (replaced == :scrap and it.answer is some(:new_test(_))) { return false }
  it.answer = replaced
  it.recorded = none
  it.changes += 1
  true
}

fn PlainBook.mark(edit self, hull: Hull, done: Mark) -> Bool {
  edit it = @models[Int(hull)]
  if not it.is_here { return false }
  match (done, it.answer) {
    (:scrapped, some(:scrap)) | (:collected, some(:collect(_))) => @freed += it.length
    (:tested, some(:new_test(day))) if day <= @today => it.last_tested = @today
    (:struck_out, none) => @freed += it.took
    else => return false
  }

  if done is :scrapped { @scrapped.push(hull) }
  if done is :collected { @collected.push(hull) }
  it.is_here = done is :tested
  it.answer = none
  it.recorded = none
  it.changes += 1
  true
}

fn PlainBook.deadline(self, work: PlainWork) -> Date {
  if work.due > @today { work.due } else { @today }
}

fn PlainBook.deadlines(self) -> List<Date> { @waiting.map(work => @deadline(work)).sorted() }

fn PlainBook.due_by(self, day: Date) -> Metres {
  @waiting.filter(work => @deadline(work) <= day).sum(work => work.length)
}

fn PlainBook.shortage(self, day: Date) -> Metres {
  gone = @models.filter(
    it => it.answer is some(:scrap) or (it.answer is some(:collect(by)) and @today <= by <= day)
  )
  max(0, @due_by(day) - @freed - gone.sum(it => it.length))
}

fn PlainBook.readiness(self, work: PlainWork) -> Readiness {
  day = @deadline(work)
  if @freed >= @due_by(day) { return :ready }
  if @shortage(day) == 0 { :promised } else { :short(@shortage(day)) }
}

// The first deadline whose shortage is more than `covered`.
fn PlainBook.first_beyond(self, covered: Metres) -> Date? {
  @deadlines().first_where(day => @shortage(day) > covered)
}

fn PlainBook.too_late(self) -> List<PlainModel> {
  first = @first_beyond(0) else return []
  @models.filter(it => it.answer is some(:collect(by)) and by > first)
}

fn PlainBook.balance(self) -> Balance {
  promises = @models.filter(
    it => it.answer is some(:scrap) or (it.answer is some(:collect(by)) and @today <= by)
  )
  Balance {
    needed: @waiting.sum(work => work.length),
    freed: @freed,
    promised: promises.sum(it => it.length),
    too_late: @too_late().sum(it => it.length),
    missing: @deadlines().map(day => @shortage(day)).max() else 0,
  }
}

// A model on the call list, and the day by which it has to leave.
data Listed { hull: Hull, day: Date? = none }

fn PlainBook.to_ask(self) -> List<Listed> {
  idle = @models.filter(
    it => it.is_here and (it.answer is none or (it.answer is some(:keep(until)) and until < @today))
  )
  var asked = List<Listed>(), covered: Metres = 0
  for it in idle.sorted_by(it => (it.last_tested, -it.length.units, it.id[..])) {
    if @first_beyond(covered) is some(day) { asked.push(Listed { hull: it.hull, day }) }
    covered += it.length
  }

  asked
}

fn PlainBook.to_hurry(self) -> List<Listed> {
  late = @too_late()
    .sorted_by(it => (if it.answer is some(:collect(by)) { by } else { @today }, it.id[..]))
  late.map(it => Listed { hull: it.hull, day: @first_beyond(0) })
}

fn PlainBook.to_chase(self) -> List<Listed> {
  overdue = @models.filter(it => it.answer is some(:collect(by)) and by < @today)
  overdue.sorted_by(it => it.id[..]).map(it => Listed { hull: it.hull })
}

// The owner of the first model is called first, about all of theirs.
fn by_owner(listed: [Listed]) -> List<Listed> {
  listed.sorted_by(it => it.hull.is_of_maas != listed[0].hull.is_of_maas)
}

fn spellings(hull: Hull) -> List<Text> {
  number = hull.number
  [Text(number), number.lower_ascii(), number.replace("-", "\u{2013}"), "{number}\u{200b}"]
}

fn hulls_and_days(listed: [Call]) -> List<Listed> {
  listed.flat_map(call => call.models.map(shown => Listed {
    hull: Hull.all.first_where(hull => spellings(hull).has(shown.number)) else never,
    day: shown.leave_by,
  }))
}

fn expect_same(book: Book, plain: PlainBook) {
  list = book.ann.send(Server.call_list.current())
  expect list.balance == plain.balance() and list.first_short_deadline == plain.first_beyond(0)
  overview = book.kees.send(Server.space.overview())
  expect overview.balance == plain.balance()
  expect overview.needs.map(it => it.readiness) == plain.waiting.map(work => plain.readiness(work))
  for at, work in overview.needs {
    warning = book.kees.send(Server.space.warning(work.need.id))
    expect warning.map(it => Warning { ..it, titles: it.titles.sorted() }) == plain.warning(at)
  }

  for it in plain.models {
    model = shown(book.ann, it.id)
    expect model.status.decision() == it.answer
      and model.offers_undo == (it.recorded?.day == plain.today)
  }

  expect hulls_and_days(list.to_ask) == by_owner(plain.to_ask())
  expect hulls_and_days(list.to_hurry) == by_owner(plain.to_hurry())
  expect hulls_and_days(list.to_chase) == by_owner(plain.to_chase())
}

// One step in five is taken from a screen that has missed the model's last change.
fn take_model_step(book: Book, edit plain: PlainBook, edit dice: random.Rng) {
  (hull, is_current) = (Hull.all[dice.below(4)], dice.below(5) > 0)
  was = copy plain.models[Int(hull)]
  seen =
    Seen.of(Stamp { id: was.id, revision: if is_current { was.changes } else { was.changes - 1 } })

  day = plain.today.plus_days(dice.below(2)) else never
  by = plain.today.plus_days(dice.below(5)) else never
  (reply, is_allowed) = match dice.below(11) {
    0..=3 => {
      decision = [Decision.scrap, :new_test(day), :collect(by), :keep(day)][dice.below(4)]
      (
        book.ann.post_call(Server.answers.record(seen, hull.owner(), says(decision))),
        is_current and plain.answer(hull, decision),
      )
    }
    4 => (
      book.ann.post_call(Server.answers.withdraw(seen)),
      is_current and plain.answer(hull, none),
    )
    5 | 6 => (book.ann.post_call(Server.undo.apply(seen)), is_current and plain.undo(hull))
    else => {
      // Striking out is rare, or it would soon empty the shelves.
      done = if dice.below(12) == 0 { Mark.struck_out } else { Mark.all[dice.below(3)] }
      (book.kees.post_call(Server.workshop.mark(seen, done)), is_current and plain.mark(hull, done))
    }
  }

  expect (reply.status() == 200) == is_allowed and reply.status() < 500
}

fn ask_for_space(book: Book, edit plain: PlainBook, edit dice: random.Rng) {
  (title, length) = ("Work {dice.below(1000)}", Metres.units(100 + dice.below(700)))
  due = plain.today.plus_days(dice.below(5)) else never
  book.kees.send(Server.space.add(NeedForm { title, length, due }))
  plain.waiting.push(PlainWork { title, length, due })
  plain.waiting.sort_by(work => work.due)
}

fn PlainBook.move_in(edit self, at: Int) { @freed = max(0, @freed - @waiting.remove(at).length) }

// This compares the book with what it would be afterward.
fn PlainBook.warning(self, at: Int) -> Warning? {
  var after = copy self
  after.move_in(at)
  day = try after.deadlines().first_where(it => after.shortage(it) > @shortage(it))
  losing = after.waiting.filter(work => @deadline(work) == day)
  Warning {
    day,
    titles: losing.map(work => copy work.title).sorted(),
    shortage: after.shortage(day),
  }
}

fn move_in_any(book: Book, edit plain: PlainBook, edit dice: random.Rng) {
  if plain.waiting.is_empty() { return }
  at = dice.below(plain.waiting.size)
  seen = Seen.of(book.kees.send(Server.space.overview()).needs[at].need)
  warning = book.kees.send(Server.space.warning(seen.value.id))
  if plain.warning(at) is not none {
    expect book.kees.send(Server.space.move_in(seen, none)) fails _
  }

  book.kees.send(Server.space.move_in(seen, warning))
  plain.move_in(at)
}

fn resize(book: Book, edit plain: PlainBook, hull: Hull, edit dice: random.Rng) {
  edit it = plain.models[Int(hull)]
  length = Metres.units(100 + dice.below(900))
  if length == it.length { return }
  saved = book.kees.send(Server.models.one(it.id)).form
  change = Edit.of(saved, ModelForm { ..saved, length })
  expect (book.kees.post_call(Server.models.correct(it.id, change)).status() == 200) == it.is_here
  if not it.is_here { return }
  if it.is_back {
    taken: Metres = if length > it.length {
      min(length - it.length, plain.freed)
    } else {
      -max(0, it.took - length)
    }

    it.took += taken
    plain.freed -= taken
  }

  it.length = length
  it.recorded = none
  it.changes += 1
}

// Enters a hull's number once more, by a sheet or by the form, and says yes if asked.
fn enter_again(book: Book, edit plain: PlainBook, hull: Hull, edit dice: random.Rng) {
  was = copy plain.models[Int(hull)]
  (is_by_sheet, length) = (dice.below(4) == 0, Metres.units(100 + dice.below(900)))
  number = spellings(hull)[dice.below(4)]
  entered = ModelForm { ..book.kees.send(Server.models.one(was.id)).form, number, length }
  is_return = plain.collected.has(hull)
  reply = if is_by_sheet {
    row = "{number};{hull.name};{hull.owner()};{length};{entered.last_tested}"
    book.kees.post_call(Server.importing.paste("{headings}{row}"))
  } else if is_return {
    expect book.kees.send(Server.models.add(entered)) fails _
    collection = book.kees.send(Server.models.last_collected(number))
    book.kees.post_call(Server.models.bring_back(entered, Seen.of(collection)))
  } else {
    book.kees.post_call(Server.models.add(entered))
  }

  is_allowed = not (was.is_here or plain.scrapped.has(hull) or (is_return and is_by_sheet))
  expect (reply.status() == 200) == is_allowed and reply.status() < 500
  if not is_allowed { return }
  took: Metres = if is_return { min(length, plain.freed) } else { 0 }
  id = copy (book.kees.send(Server.models.list()).last() else never).id
  plain.models[Int(hull)] = PlainModel {
    id,
    hull,
    length,
    last_tested: was.last_tested,
    is_back: is_return,
    took,
  }

  plain.freed -= took

  // Otherwise few runs would correct a hull that has come back.
  for _ in 0..dice.below(3) {
    resize(book, edit plain, hull, edit dice)
    expect_same(book, plain)
  }
}

test "the server agrees with a plain book" (seed: u32) with scenarios {
  set_time_limit(3m)
  play(() => {
    book = small_book()
    var plain = PlainBook(book), dice = random.new(seed)
    for _ in 0..84 {
      match dice.below(24) {
        0..=2 => ask_for_space(book, edit plain, edit dice)
        3 | 4 => move_in_any(book, edit plain, edit dice)
        5 => resize(book, edit plain, Hull.all[dice.below(4)], edit dice)
        6 => {
          kill()
          wait(24h)
          start([])
          plain.today = plain.today.plus_days(1) else never
        }
        7..=10 => enter_again(book, edit plain, Hull.all[dice.below(4)], edit dice)
        else => take_model_step(book, edit plain, edit dice)
      }

      expect_same(book, plain)
    }

    for it in plain.models {
      expect book.kees.send(Server.history.of_model(it.id)).size == it.changes
    }
  })
}
