// Phrases that several screens use.

// Joins the parts that aren't blank, as in "Rotterdam · Rack A".
pub fn dotted(parts: [Text]) -> Text { parts.filter(part => not part.is_blank()).join(" · ") }

pub fn looked_after_by(manager: Str) -> Text {
  if manager.is_empty() { "No account manager" } else { "{manager}'s client" }
}
