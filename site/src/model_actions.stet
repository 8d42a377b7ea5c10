// The buttons for what someone may do next with a model.
import widgets/dialog
import ../../src/account { Me }
import ../../src/answers
import ../../src/shown_model { ShownModel }
import ./answer_form { AnswerForm }
import ./chief_actions { MarkButton, next_mark }
import ./undo_question { UndoQuestion }

pub view ModelActions(model: ShownModel, me: Me) {
  // The question outlasts its button, so that a yes that comes too late is told why.
  var undoing: ShownModel? = none

  if @undoing is some(mistake) {
    <UndoQuestion key={mistake.id} model={mistake} on.close={@undoing = none}/>
  }
  if model.status is :gone(_, _) { return }
  if me.may_contact_owners {
    <ManagerActions model={model} on.undo={@undoing = model}/>
  }
  if me.may_run_workshop and next_mark(model.standing) is some(mark) {
    <div class="actions"><MarkButton model={model} mark={mark}/></div>
  }
}

view ManagerActions(model: ShownModel, on.undo) {
  var is_answering = false
  live decision = answer_form.deciding_on_model(model)

  <div class="row actions">
    if model.offers_undo {
      <button class="small ghost" aria-label="Undo answer for {model.number}" on.click={on.undo()}>
        "Undo"
      </button>
    }
    if model.status is :answered(_) {
      <button
        class="small ghost"
        aria-label="Withdraw answer for {model.number}"
        on.click={
          question = "Withdraw the answer for {model.number}?"
          if await dialog.confirm(
            question,
            detail: "It will count as idle again.",
            accept: "Withdraw it",
          ) {
            await Server.answers.withdraw(@decision.seen)
          }
        }
      >
        "Withdraw"
      </button>
    }
    <button
      class="small"
      aria-label="Record answer for {model.number}"
      on.click={@is_answering = true}
    >
      "Record answer"
    </button>
  </div>
  if @is_answering {
    <AnswerForm key={model.id} model={model} decision={@decision} on.close={@is_answering = false}/>
  }
}
