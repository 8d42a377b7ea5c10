// The buttons for what someone may do next with a model.
import calls
import widgets/dialog
import widgets/toasts
import ../../src/account { Me }
import ../../src/answers
import ../../src/shown_model { ShownModel }
import ./answer_form { AnswerForm }
import ./chief_actions { MarkButton, next_mark }

pub view ModelActions(model: ShownModel, me: Me) {
  if model.status is :gone(_, _) { return }
  if me.may_contact_owners { <ManagerActions model={model}/> }
  if me.may_run_workshop and next_mark(model.standing) is some(mark) {
    <div class="actions"><MarkButton model={model} mark={mark}/></div>
  }
}

view ManagerActions(model: ShownModel) {
  live decision = calls.deciding_on(model.stamp)
  var is_answering = false

  <div class="row actions">
    if model.status is :answered(_) {
      <button
        class="small ghost"
        aria-label="Withdraw answer for {model.number}"
        on.click={
          question = "Withdraw the answer for {model.number}?"
          if await dialog.confirm(
            question,
            detail: "It will count as idle again.",
            accept: "Withdraw it",
          ) {
            await Server.answers.withdraw(@decision.seen)
          }
        }
      >
        "Withdraw"
      </button>
    }
    <button
      class="small"
      aria-label="Record answer for {model.number}"
      on.click={@is_answering = true}
    >
      "Record answer"
    </button>
  </div>
  if @is_answering {
    <AnswerForm
      model={model}
      on.answer={
        await Server.answers.record(@decision.seen, value)
        toasts.show("The answer for {model.number} is recorded.", kind: :success)
        @is_answering = false
      }
      on.close={@is_answering = false}
    />
  }
}
