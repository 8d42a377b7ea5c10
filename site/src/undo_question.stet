// Asks an account manager whether to take back an answer, and does so after a yes.
import calls { Seen }
import widgets/dialog
import widgets/toasts
import ../../src/shown_model { ShownModel }
import ../../src/undo
import ./wording

// `model` is as it was when Undo was pressed, so a yes is about that answer and no later one.
pub view UndoQuestion(model: ShownModel, on.close) {
  task ask {
    await confirm_and_undo(model)
    on.close()
  }
}

fn confirm_and_undo(model: ShownModel) {
  // allow(unchecked-edit): The model is a copy from the press, which no refresh changes.
  seen = Seen.of(model.stamp)
  {
    restored = await Server.undo.preview(seen)
    if not await dialog.confirm(
      "Undo the answer for {wording.model_name(model)}?",
      detail: going_back_to(restored),
      accept: "Undo it",
    ) {
      return
    }

    await Server.undo.apply(seen)
  } catch refusal {
    toasts.show(refusal.message, kind: :error, duration: 0s)
    return
  }

  toasts.show("The answer for {model.number} is undone.", kind: :success)
}

fn going_back_to(model: ShownModel) -> Text {
  :answered(answer) = model.status else return "It will count as idle again."
  var said = "It will go back to this: {wording.what_they_said(answer)}"
  if model.standing is :overdue { said += " That day has passed, so it's a missed collection." }
  if model.standing is :idle { said += " That day has passed, so it counts as idle." }
  if not answer.remark.is_blank() { said += " Remark: {answer.remark}" }
  said
}
