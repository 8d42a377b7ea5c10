// Plain values for tests. None of these needs a server.
import time { Date }
import unicode
import server/saved_state
import ../../share/lengths { ModelLength }
import ../../share/status { Answer, Decision, Status }
import ../client { Client }
import ../model { Details, Model }
import ../models { ModelForm }
import ../state { State }

pub fn date(text: Str) -> Date { Date.parse(text) else panic("that isn't a date") }

// Scenes start on this day too.
pub const march_1 = date("2027-03-01")

pub fn says(decision: Decision) -> Answer { Answer { decision, given_by: "Mrs Visser" } }

// A model as it's saved.
pub fn ferry(status: Status = :idle) -> Model {
  details = Details {
    number: "M-1",
    ship: "Ferry",
    owner_id: "maas",
    length: 6.5,
    last_tested: date("2020-05-01"),
  }

  Model { details, status }
}

// A model as the chief enters it.
pub fn ferry_of(
  owner_id: Str,
  number: Str = "M-1",
  length: ModelLength = 6.5,
  tested: Str = "2020-05-01",
) -> ModelForm {
  ModelForm {
    number,
    ship: "Ferry",
    owner_id: Text(owner_id),
    length,
    rack: "A",
    last_tested: date(tested),
  }
}

// The first line of a sheet to import.
pub const headings = "Number;Ship;Owner;Length;Last tested\n"

// No route makes twins now, so tests of them call the code on these rows. Each client has a model
// with the same id, and "1" is the oldest.
pub fn book_with_twins() -> State {
  var sample = State {}
  for (id, gap) in [("1", "  "), ("2", " "), ("3", "\u{a0}")] {
    sample.clients.insert(id, Client { name: "Nordkapp{gap}Tankers" })
    details = Details { ..ferry().details, number: "M{gap}300", owner_id: id }
    sample.save_model(saved_state.fake_tx("chief", Moment.epoch()), id, Model { details })
  }

  sample
}

// Each character that Unicode gives this property.
pub fn characters_with(property: Str) -> List<Text> {
  var found = List<Text>()
  for range in (unicode.property_ranges(property) else never).chunks(2) {
    for code in range[0]..=range[1] { found.push("{Char(u32(code))}") }
  }

  found
}
