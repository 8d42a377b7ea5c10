// A list of models, each with where it stands and what can be done next.
import locale
import ../../src/account { Me }
import ../../src/shown_model { ShownModel }
import ./model_actions { ModelActions }
import ./model_parts { Hull }
import ./wording

pub view ModelList(models: List<ShownModel>, me: Me, shows_owner: Bool = false, empty: Str = "") {
  if models.is_empty() { <p class="muted">{empty}</p> }
  <ul class="model-list">
    for model in models {
      <ModelRow model={model} me={me} shows_owner={shows_owner}/>
    }
  </ul>
}

view ModelRow(model: ShownModel, me: Me, shows_owner: Bool) {
  live owner: Text = if shows_owner { model.owner } else { "" }

  <li tabindex="-1" class="is-{model.standing.name}">
    <Hull standing={model.standing}/>
    <div class="row-text">
      <a href="/models/{model.id}">{wording.model_name(model)}</a>
      <small>
        <b>{wording.outlook(model)}</b>
        " · {wording.dotted([@owner, wording.rack(model.rack)])}"
      </small>
      if model.leave_by is some(day) {
        <small class="leave-by">"Has to leave by {locale.date(day)}"</small>
      }
      if model.status is :answered(answer) and not answer.remark.is_blank() {
        <small class="remark">{answer.remark}</small>
      }
    </div>
    <span class="number">{wording.metres(model.length)}</span>
    <ModelActions model={model} me={me}/>
  </li>
}
