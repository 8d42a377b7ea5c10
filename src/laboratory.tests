// A small laboratory for scenes that need several clients and models.
import server/scenarios { TestClient }
import ../share/lengths { ModelLength }
import ./clients { ClientDetails }
import ./helpers/samples { date }
import ./helpers/team { chief, invited }
import ./models { ModelForm }

// They're entered in this order, which isn't that of their last tests.
pub table Hull | number: Str | is_of_maas: Bool | length: ModelLength | rack: Str
    | last_tested: Str {
  yacht  | "M-1" | false | 3   | "B" | "2025-01-10"
  tanker | "M-2" | false | 9.2 | "A" | "2016-06-01"
  tug    | "M-3" | true  | 2.4 | "B" | "2019-11-20"
  ferry  | "M-4" | true  | 6.5 | "A" | "2012-03-01"
}

pub fn Hull.owner(self) -> Text {
  if @is_of_maas { "Maas Ferries" } else { "Fjord Tankers" }
}

// Maas Ferries is Anouk's client, and Fjord Tankers is nobody's.
pub data Laboratory { kees: TestClient, anouk: TestClient, maas: Text, model_ids: List<Text> }

pub fn Laboratory.new() -> Laboratory {
  (kees, (anouk, anouk_id)) = (chief(), invited("Anouk"))
  maas = kees.send(Server.clients.add(ClientDetails { name: "Maas Ferries", manager_id: anouk_id }))
  fjord = kees.send(Server.clients.add(ClientDetails { name: "Fjord Tankers" }))
  model_ids = Hull.all.map(hull => kees.send(Server.models.add(ModelForm {
    number: hull.number,
    ship: hull.name,
    owner_id: if hull.is_of_maas { maas } else { fjord },
    length: hull.length,
    rack: hull.rack,
    last_tested: date(hull.last_tested),
  })))

  Laboratory { kees, anouk, maas, model_ids }
}

pub fn Laboratory.id(self, hull: Hull) -> Text { @model_ids[Int(hull)] }
