// One model's page in the book.
import locale
import ../../src/account
import ../../src/history
import ../../src/models
import ./chief_actions { MarkButton }
import ./layout { Shell }
import ./model_actions { ModelActions }
import ./model_forms { ModelEditor }
import ./model_history { ModelHistory }
import ./model_parts { Hull, StandingBadge }
import ./wording

view ModelScreen(id: Text) at "/models/{id}" in Shell {
  live me = await Server.account.me()
  live page = await Server.models.one(id)
  live events = await Server.history.of_model(id)
  live model = @page.model
  var is_editing = false

  <title>{wording.model_name(@model)}</title>
  <header>
    <hgroup>
      <h1>{wording.model_name(@model)}</h1>
      <p>"Owned by " <a href="/clients/{@model.owner_id}">{@model.owner}</a></p>
    </hgroup>
    if @me.may_run_workshop and @model.status is not :gone(_, _) {
      if @model.status is :idle { <MarkButton model={@model} mark={:struck_out}/> }
      <button on.click={@is_editing = true}>"Correct details"</button>
    }
  </header>
  <div class="card model-summary">
    <Hull standing={@model.standing}/>
    <div class="stack">
      <StandingBadge standing={@model.standing}/>
      <p class="outlook">{wording.outlook(@model)}</p>
      if @model.status is :answered(answer) and not answer.remark.is_blank() {
        <p class="muted">{answer.remark}</p>
      }
    </div>
    <ModelActions model={@model} me={@me}/>
  </div>
  <dl class="stats">
    <div>
      <dt>"Shelf length"</dt>
      <dd>{wording.metres(@model.length)}</dd>
      <dd>{wording.rack(@model.rack)}</dd>
    </div>
    <div>
      <dt>"Last tested"</dt>
      <dd>{locale.date(@model.last_tested)}</dd>
      <dd>"{wording.months(@model.idle_months)} ago"</dd>
    </div>
  </dl>
  <section><h2>"History"</h2><ModelHistory events={@events}/></section>
  if @is_editing {
    <ModelEditor saved={@page} on.close={@is_editing = false}/>
  }
}
