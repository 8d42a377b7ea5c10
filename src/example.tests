// The book in docs/example-models.csv, with Kees as chief, and Ann and Bo as account managers.
import server/scenarios { TestClient }
import ./helpers/samples { date, march_1 }
import ./helpers/steps { answer_for, mark_as }
import ./helpers/team { chief, invited }
import ./importing
import ./models { ModelForm }
import ./space
import ./workshop { Mark }

const example_sheet: Str = embed "../docs/example-models.csv"

pub data Example { kees: TestClient, ann: TestClient, ann_id: Text, bo: TestClient, bo_id: Text }

pub fn Example.new() -> Example {
  (kees, (ann, ann_id)) = (chief(), invited("Ann"))
  _ = kees.send(Server.importing.paste(example_sheet))
  (bo, bo_id) = invited("Bo")
  Example { kees, ann, ann_id, bo, bo_id }
}

// The model that was last entered under this number.
pub fn Example.id(self, number: Str) -> Text {
  all = @kees.send(Server.models.list())
  copy (all.last_where(it => it.number == number) else panic("there's no such model")).id
}

pub fn Example.form(self, number: Str) -> ModelForm {
  @kees.send(Server.models.one(@id(number))).form
}

pub fn Example.owner_of(self, number: Str) -> Text {
  @kees.send(Server.models.one(@id(number))).model.owner_id
}

// Has a model leave the shelves. Ann records the owner's answer first, if the mark needs one.
pub fn Example.send_off(self, number: Str, done: Mark) {
  id = @id(number)
  if done is :scrapped { answer_for(@ann, id, :scrap) }
  if done is :collected {
    answer_for(@ann, id, :collect(march_1.plus_months(1) else never))
  }

  mark_as(@kees, id, done)
}

// Ann records a collection. A day in 2027 is written as "04-01".
pub fn Example.promise(self, number: Str, by: Str) {
  answer_for(@ann, @id(number), :collect(date("2027-{by}")))
}

pub fn Example.space(self) -> Text {
  it = @kees.send(Server.space.overview()).balance
  "{it.freed} freed, {it.promised} promised, {it.missing} missing"
}
