// The chief's buttons for marking what has been done with a model.
import calls
import widgets/dialog
import widgets/toasts
import ../../share/status { Standing }
import ../../src/shown_model { ShownModel, Stamp }
import ../../src/workshop { Mark }
import ./wording

pub table next_mark(standing: Standing) -> Mark? {
  :to_scrap               => :scrapped
  :to_collect or :overdue => :collected
  :booked                 => :tested
  _                       => none
}

table word_for(mark: Mark) -> Str {
  :scrapped   => "scrapped"
  :collected  => "collected"
  :tested     => "tested"
  :struck_out => "as a mistake"
}

pub view MarkButton(model: ShownModel, mark: Mark) {
  live decision = calls.deciding_on(model.stamp)

  <button
    class="small"
    class.danger={mark is :scrapped}
    class.ghost={mark is :struck_out}
    aria-label="Mark {model.number} {word_for(mark)}"
    on.click={confirm_and_mark(model, @decision.seen, mark)}
  >
    "Mark {word_for(mark)}"
  </button>
}

// A refusal stays until it's dismissed, since it may be all that saves a hull.
action confirm_and_mark(model: ShownModel, seen: calls.Seen<Stamp>, mark: Mark) {
  skip if running for model

  question = "Mark {wording.model_name(model)} {word_for(mark)}?"
  detail = "{consequence(model, mark)} This can't be undone."
  if not await dialog.confirm(
    question,
    detail: detail,
    accept: "Yes, mark it",
    is_destructive: mark is :scrapped,
  ) {
    return
  }

  await Server.workshop.mark(seen, mark) catch refusal {
    toasts.show(refusal.message, kind: :error, duration: 0s)
    return
  }

  toasts.show("{model.number} is marked {word_for(mark)}.", kind: :success)
}

fn consequence(model: ShownModel, mark: Mark) -> Text {
  match mark {
    :scrapped | :collected =>
      "{model.owner}: {wording.outlook(model)}. It frees {wording.metres(model.length)}."
    :tested => "It will count as idle from today."
    :struck_out if model.took > 0 =>
      "It's struck out of the book, and gives back the {wording.metres(model.took)} that it took."
    :struck_out => "It's struck out of the book, and frees no space."
  }
}
