// Books that already have people, clients and models in them.
import server/scenarios { TestClient }
import ../../share/lengths { ModelLength, NeededLength }
import ../importing
import ../models { ModelForm }
import ../space
import ../workshop { Mark }
import ./samples { date }
import ./steps { add_client, add_need, answer_for, hand_over, mark_as, shown }
import ./team { chief, invited }

// Kees is the chief, and Ann and Bo are account managers.
pub data Book { kees: TestClient, ann: TestClient, ann_id: Text, bo: TestClient, bo_id: Text }

fn empty_book() -> Book {
  (kees, (ann, ann_id), (bo, bo_id)) = (chief(), invited("Ann"), invited("Bo"))
  Book { kees, ann, ann_id, bo, bo_id }
}

const example_sheet: Str = embed "../../docs/example-models.csv"

// The 16 models in docs/example-models.csv. No client has an account manager.
pub fn example_book() -> Book {
  book = empty_book()
  _ = book.kees.send(Server.importing.paste(example_sheet))
  book
}

// The example book, with work that's due on 1 April, 1 June and 1 September.
pub fn book_with_three_jobs(dredger: NeededLength = 7) -> Book {
  book = example_book()
  add_need(book.kees, "Tanker", 10, due: "09-01")
  add_need(book.kees, "Dredger", dredger, due: "04-01")
  add_need(book.kees, "Ferry", 15, due: "06-01")
  book
}

// They're entered in this order, which isn't that of their last tests.
pub table Hull | number: Str | is_of_maas: Bool | length: ModelLength | rack: Str
    | last_tested: Str {
  yacht  | "M-1" | false | 3   | "B" | "2025-01-10"
  tanker | "M-2" | false | 9.2 | "A" | "2016-06-01"
  tug    | "M-3" | true  | 2.4 | "B" | "2019-11-20"
  ferry  | "M-4" | true  | 6.5 | "A" | "2012-03-01"
}

pub fn Hull.owner(self) -> Text {
  if @is_of_maas { "Maas Ferries" } else { "Fjord Tankers" }
}

// The four hulls above, for tests that go through every model. Maas Ferries is Ann's client, and
// Fjord Tankers is nobody's.
pub fn small_book() -> Book {
  book = empty_book()
  (maas, fjord) = (add_client(book.kees, "Maas Ferries"), add_client(book.kees, "Fjord Tankers"))
  hand_over(book.kees, maas, book.ann_id)
  for hull in Hull.all {
    _ = book.kees.send(Server.models.add(ModelForm {
      number: hull.number,
      ship: hull.name,
      owner_id: if hull.is_of_maas { maas } else { fjord },
      length: hull.length,
      rack: hull.rack,
      last_tested: date(hull.last_tested),
    }))
  }

  book
}

// ## Looking things up

// The model that was last entered under this number.
pub fn Book.id(self, number: Str) -> Text {
  all = @kees.send(Server.models.list())
  copy (all.last_where(it => it.number == number) else panic("there's no such model")).id
}

pub fn Book.form(self, number: Str) -> ModelForm { @kees.send(Server.models.one(@id(number))).form }

pub fn Book.owner_of(self, number: Str) -> Text { shown(@kees, @id(number)).owner_id }

pub fn Book.space(self) -> Text {
  it = @kees.send(Server.space.overview()).balance
  "{it.freed} freed, {it.promised} promised, {it.missing} missing"
}

// ## Setting the scene, with the steps in steps.tests

// Ann records a collection. A day in 2027 is written as "04-01".
pub fn Book.promise(self, number: Str, by: Str) {
  answer_for(@ann, @id(number), :collect(date("2027-{by}")))
}

// Has a model leave the shelves. Ann records the owner's answer first, if the mark needs one.
pub fn Book.send_off(self, number: Str, done: Mark) {
  id = @id(number)
  if done is :scrapped { answer_for(@ann, id, :scrap) }
  if done is :collected { @promise(number, "04-01") }
  mark_as(@kees, id, done)
}
