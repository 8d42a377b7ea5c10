// Runs random working days on the server and on a plain book that's written from NOTES.md alone.
// They have to accept the same steps, and give the same figures and the same call list.
import calls { Edit, Seen }
import random
import time { Date }
import server/scenarios { kill, start, wait }
import ../share/lengths { Metres }
import ../share/status { Decision }
import ./answers
import ./call_list { Call }
import ./history
import ./laboratory { Hull, Laboratory }
import ./main { play }
import ./model { date, march_1, says }
import ./models { ModelForm }
import ./planning { Balance }
import ./shown_model { Stamp }
import ./space { NeedForm }
import ./workshop { Mark }

data PlainModel {
  hull: Hull,
  length: Metres,
  last_tested: Date,
  answer: Decision? = none,
  is_here: Bool = true,
  changes: Int = 1,
}

// The freed space is a running total here, where the server adds it up each time.
data Book { models: List<PlainModel>, today: Date, waiting: List<Metres> = [], freed: Metres = 0 }

fn Book.new() -> Book {
  entered = Hull.all.map(hull => PlainModel {
    hull,
    length: hull.length,
    last_tested: date(hull.last_tested),
  })

  Book { models: entered, today: march_1 }
}

// Returns whether the step is allowed.
fn Book.answer(edit self, hull: Hull, answer: Decision?) -> Bool {
  edit it = @models[Int(hull)]
  if not it.is_here or (answer is none and it.answer is none) { return false }
  it.answer = answer
  it.changes += 1
  true
}

fn Book.mark(edit self, hull: Hull, done: Mark) -> Bool {
  edit it = @models[Int(hull)]
  if not it.is_here { return false }
  match (done, it.answer) {
    (:scrapped, some(:scrap)) | (:collected, some(:collect(_))) => @freed += it.length
    (:tested, some(:new_test(day))) if day <= @today => it.last_tested = @today
    (:struck_out, none) => {}
    else => return false
  }

  it.is_here = done is :tested
  it.answer = none
  it.changes += 1
  true
}

fn Book.balance(self) -> Balance {
  promises = @models.filter(
    it => it.answer is some(:scrap) or (it.answer is some(:collect(by)) and @today <= by)
  )
  (needed, promised) = (@waiting.sum(length => length), promises.sum(it => it.length))
  Balance { needed, freed: @freed, promised, missing: max(0, needed - @freed - promised) }
}

fn Book.to_ask(self) -> List<Hull> {
  idle = @models.filter(
    it => it.is_here and (it.answer is none or (it.answer is some(:keep(until)) and until < @today))
  )
  var asked = List<Hull>(), missing = @balance().missing
  for it in idle.sorted_by(it => (it.last_tested, -it.length.units)) {
    if missing > 0 { asked.push(it.hull) }
    missing -= it.length
  }

  asked
}

fn Book.to_chase(self) -> List<Hull> {
  @models.filter(it => it.answer is some(:collect(by)) and by < @today).map(it => it.hull)
}

// The owner of the first model is called first, about all of theirs.
fn by_owner(hulls: [Hull]) -> List<Text> {
  hulls.sorted_by(it => it.is_of_maas != hulls[0].is_of_maas).map(it => Text(it.number))
}

fn numbers(listed: [Call]) -> List<Text> {
  listed.flat_map(call => call.models.map(shown => shown.number))
}

fn expect_same(lab: Laboratory, book: Book) {
  list = lab.anouk.send(Server.call_list.current())
  expect list.balance == book.balance()
  expect lab.kees.send(Server.space.overview()).balance == book.balance()
  expect numbers(list.to_ask) == by_owner(book.to_ask())
  expect numbers(list.to_chase) == by_owner(book.to_chase())
}

// One step in five is taken from a screen that has missed the model's last change.
fn take_model_step(lab: Laboratory, edit book: Book, edit dice: random.Rng) {
  (hull, is_current) = (Hull.all[dice.below(4)], dice.below(5) > 0)
  was = copy book.models[Int(hull)]
  seen = Seen.of(Stamp {
    id: lab.id(hull),
    revision: if is_current { was.changes } else { was.changes - 1 },
  })

  day = book.today.plus_days(dice.below(2)) else never
  (reply, is_allowed) = match dice.below(9) {
    0..=3 => {
      decision = [Decision.scrap, :new_test(day), :collect(day), :keep(day)][dice.below(4)]
      (
        lab.anouk.post_call(Server.answers.record(seen, says(decision))),
        is_current and book.answer(hull, decision),
      )
    }
    4 => (
      lab.anouk.post_call(Server.answers.withdraw(seen)),
      is_current and book.answer(hull, none),
    )
    else => {
      // Striking out is rare, or it would soon empty the shelves.
      done = if dice.below(12) == 0 { Mark.struck_out } else { Mark.all[dice.below(3)] }
      (lab.kees.post_call(Server.workshop.mark(seen, done)), is_current and book.mark(hull, done))
    }
  }

  expect (reply.status() == 200) == is_allowed and reply.status() < 500
}

fn ask_for_space(lab: Laboratory, edit book: Book, length: Metres) {
  lab.kees.send(Server.space.add(NeedForm { title: "Dredger", length, due: book.today }))
  book.waiting.push(length)
}

fn move_in_oldest(lab: Laboratory, edit book: Book) {
  if book.waiting.is_empty() { return }
  lab.kees.send(Server.space.move_in(Seen.of(lab.kees.send(Server.space.overview()).needs[0])))
  book.freed = max(0, book.freed - book.waiting.remove(0))
}

fn lengthen(lab: Laboratory, edit book: Book, hull: Hull) {
  edit it = book.models[Int(hull)]
  saved = lab.kees.send(Server.models.one(lab.id(hull))).form
  change = Edit.of(saved, ModelForm { ..saved, length: it.length + 0.1 })
  expect (lab.kees.post_call(Server.models.correct(lab.id(hull), change)).status() == 200)
    == it.is_here
  if it.is_here {
    it.length += 0.1
    it.changes += 1
  }
}

test "the server agrees with a plain book" (seed: u32) with scenarios {
  set_time_limit(3m)
  play(() => {
    lab = Laboratory()
    var book = Book(), dice = random.new(seed)
    for _ in 0..60 {
      match dice.below(20) {
        0..=2 => ask_for_space(lab, edit book, Metres.units(100 + dice.below(700)))
        3 | 4 => move_in_oldest(lab, edit book)
        5 => lengthen(lab, edit book, Hull.all[dice.below(4)])
        6 => {
          kill()
          wait(24h)
          start([])
          book.today = book.today.plus_days(1) else never
        }
        else => take_model_step(lab, edit book, edit dice)
      }

      expect_same(lab, book)
    }

    for it in book.models {
      expect lab.kees.send(Server.history.of_model(lab.id(it.hull))).size == it.changes
    }
  })
}
