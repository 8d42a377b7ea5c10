// Phrases that several screens use.
import locale
import ../../share/lengths { Metres }
import ../../share/status { Answer }
import ../../src/shown_model { ShownModel }

// Joins the parts that aren't blank, as in "Rotterdam · Rack A".
pub fn dotted(parts: [Text]) -> Text { parts.filter(part => not part.is_blank()).join(" · ") }

pub fn looked_after_by(manager: Str) -> Text {
  if manager.is_empty() { "No account manager" } else { "{manager}'s client" }
}

pub fn metres(length: Metres) -> Text { "{length} m" }

pub fn model_name(model: ShownModel) -> Text { "{model.number} {model.ship}" }

pub fn rack(name: Str) -> Text {
  if name.is_blank() { "No rack" } else { "Rack {name}" }
}

// Where a model stands, in a line.
pub fn outlook(model: ShownModel) -> Text {
  match model.status {
    :gone(_, day) => "{model.standing.label} on {locale.date(day)}"
    :answered(answer) if model.standing is :overdue => "{promise(answer)}, and overdue"
    :answered(answer) if model.standing is not :idle => promise(answer)
    else => "Idle for {months(model.idle_months)}"
  }
}

pub fn promise(answer: Answer) -> Text {
  match answer.decision {
    :new_test(day) => "Test on {locale.date(day)}"
    :collect(limit) => "To be collected by {locale.date(limit)}"
    :scrap => "{answer.given_by} gave permission to scrap"
    :keep(limit) => "Kept until {locale.date(limit)}"
  }
}

pub fn what_they_said(answer: Answer) -> Text {
  match answer.decision {
    :new_test(day) => "{answer.given_by} booked a test for {locale.date(day)}."
    :collect(limit) => "{answer.given_by} promised to collect it by {locale.date(limit)}."
    :scrap => "{answer.given_by} gave permission to scrap it."
    :keep(limit) => "{answer.given_by} asked us to keep it until {locale.date(limit)}."
  }
}

pub fn months(count: Int) -> Text {
  (years, rest) =
    ((count / 12).with_noun("year", "years"), (count % 12).with_noun("month", "months"))
  if count < 1 { return "under a month" }
  if count < 12 { return rest }
  if count % 12 == 0 { years } else { "{years} {rest}" }
}

expect [0, 1, 12, 26].map(months) == ["under a month", "1 month", "1 year", "2 years 2 months"]
