// Phrases that several screens use.
import ../../share/lengths { Metres }
import ../../src/shown_model { ShownModel }

// Joins the parts that aren't blank, as in "Rotterdam · Rack A".
pub fn dotted(parts: [Text]) -> Text { parts.filter(part => not part.is_blank()).join(" · ") }

pub fn looked_after_by(manager: Str) -> Text {
  if manager.is_empty() { "No account manager" } else { "{manager}'s client" }
}

pub fn metres(length: Metres) -> Text { "{length} m" }

pub fn model_name(model: ShownModel) -> Text { "{model.number} {model.ship}" }

pub fn rack(name: Str) -> Text {
  if name.is_blank() { "No rack" } else { "Rack {name}" }
}

pub fn months(count: Int) -> Text {
  (years, rest) =
    ((count / 12).with_noun("year", "years"), (count % 12).with_noun("month", "months"))
  if count < 1 { return "under a month" }
  if count < 12 { return rest }
  if count % 12 == 0 { years } else { "{years} {rest}" }
}

expect [0, 1, 12, 26].map(months) == ["under a month", "1 month", "1 year", "2 years 2 months"]
