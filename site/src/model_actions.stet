// The buttons for what someone may do next with a model.
import calls
import time { Date }
import widgets/dialog
import widgets/toasts
import ../../share/status { Answer }
import ../../src/account { Me }
import ../../src/answers
import ../../src/models
import ../../src/shown_model { ShownModel }
import ./answer_form { AnswerForm }
import ./chief_actions { MarkButton, next_mark }
import ./undo_question { UndoQuestion }

pub view ModelActions(model: ShownModel, me: Me, best_by: Date? = none) {
  // The question outlasts its button, so that a yes that comes too late is told why.
  var undoing: ShownModel? = none

  if @undoing is some(mistake) {
    <UndoQuestion key={mistake.id} model={mistake} on.close={@undoing = none}/>
  }
  if model.status is :gone(_, _) { return }
  if me.may_contact_owners {
    <ManagerActions model={model} best_by={best_by} on.undo={@undoing = model}/>
  }
  if me.may_run_workshop and next_mark(model.standing) is some(mark) {
    <div class="actions"><MarkButton model={model} mark={mark}/></div>
  }
}

view ManagerActions(model: ShownModel, best_by: Date?, on.undo) {
  var is_answering = false

  // The name that the form asks about. It only changes with a refusal that says so.
  var owner_name = ""

  // The call list stands still while the form is open, so the model is then followed by itself.
  var followed: ShownModel? = none
  live current = if @followed is some(it) and it.stamp.revision > model.stamp.revision {
    it
  } else {
    model
  }

  live decision = calls.deciding_on(@current.stamp)

  fn record(answer: Answer) {
    await Server.answers.record(@decision.seen, @owner_name, answer) catch refusal {
      if refusal.code is not some("renamed" | "changed_elsewhere") { fail refusal }
      name = (await Server.models.one(model.id)).model.owner
      if name == @owner_name { fail refusal }
      news = "The owner of {model.number} is now {name}, and not {@owner_name}. Nothing was saved. If this is their answer, record it again."
      @owner_name = name
      fail calls.invalid(if refusal.code == "renamed" { news } else { "{refusal.message} {news}" })
    }
  }

  <div class="row actions">
    if model.offers_undo {
      <button class="small ghost" aria-label="Undo answer for {model.number}" on.click={on.undo()}>
        "Undo"
      </button>
    }
    if model.status is :answered(_) {
      <button
        class="small ghost"
        aria-label="Withdraw answer for {model.number}"
        on.click={
          question = "Withdraw the answer for {model.number}?"
          if await dialog.confirm(
            question,
            detail: "It will count as idle again.",
            accept: "Withdraw it",
          ) {
            await Server.answers.withdraw(@decision.seen)
          }
        }
      >
        "Withdraw"
      </button>
    }
    <button
      class="small"
      aria-label="Record answer for {model.number}"
      on.click={
        @owner_name = model.owner
        @is_answering = true
      }
    >
      "Record answer"
    </button>
  </div>
  if @is_answering {
    <FollowModel id={model.id} on.news={@followed = value}/>
    <AnswerForm
      model={@current}
      owner_name={@owner_name}
      leave_by={model.leave_by}
      best_by={best_by}
      on.answer={
        await record(value)
        toasts.show("The answer for {model.number} is recorded.", kind: :success)
        @is_answering = false
      }
      on.close={@is_answering = false}
    />
  }
}

view FollowModel(id: Text, on.news: ShownModel) {
  live saved = Server.models.one(id)

  task report {
    restart on @saved

    if @saved is some(saved) { on.news(saved.model) }
  }
}
