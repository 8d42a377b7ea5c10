// The chief's dialogs for entering a model and correcting one.
import calls
import editing { Draft }
import locale
import text_search
import widgets/combobox
import widgets/dialog { Dialog }
import widgets/toasts
import ../../share/spelling
import ../../src/clients
import ../../src/models { ModelForm, ModelPage }
import ./form_parts { Field, SaveOrCancel }
import ./wording { metres }

pub view NewModel(on.close) {
  var draft = Draft<ModelForm>.blank()

  <Dialog aria-label="New model" on.close={on.close()}>
    <form
      edits={edit @draft}
      key={1}
      on.submit={
        if await enter(form) {
          toasts.show("The model is in the book.", kind: :success)
          on.close()
        }
      }
    >
      <h2>"New model"</h2>
      <ModelFields draft={edit @draft}/>
      <SaveOrCancel on.cancel={on.close()}/>
    </form>
  </Dialog>
}

// Returns whether the model was saved. It doesn't find a return by trying `add`, since the page
// would remember that refusal, and say as the form closed that its text may not have been saved.
fn enter(entered: ModelForm) -> Bool {
  if await Server.models.is_return(entered) { return await ask_and_bring_back(entered) }
  _ = await Server.models.add(entered)
  true
}

fn ask_and_bring_back(entered: ModelForm) -> Bool {
  hull = await Server.models.last_collected(entered.number)
  is_back = await dialog.confirm(
    "Has {hull.number} come back?",
    detail: "{hull.number} was collected on {locale.date(hull.day)}. If it's back, it takes up to {metres(entered.length)} of the freed space.",
    accept: "Yes, it's back",
    decline: "No",
  )

  if not is_back { return false }

  // allow(unchecked-edit): No refresh changes `hull`, so it's what the question showed.
  _ = await Server.models.bring_back(entered, calls.Seen.of(hull))
  true
}

pub view ModelEditor(saved: ModelPage, on.close) {
  var draft = Draft.of(saved.form)
  live owner = combobox.Option { value: saved.model.owner_id, label: saved.model.owner }

  <Dialog aria-label="Model's details" on.close={on.close()}>
    <form
      edits={edit @draft}
      key={saved.model.id}
      on.submit={
        await Server.models.correct(saved.model.id, form)
        on.close()
      }
    >
      <h2>"Model's details"</h2>
      <ModelFields draft={edit @draft} owner={@owner}/>
      <SaveOrCancel on.cancel={on.close()}/>
    </form>
  </Dialog>
}

view ModelFields(edit draft: Draft<ModelForm>, owner: combobox.Option? = none) {
  var search = ""
  live everyone = Server.clients.list()
  live owners = @everyone.map(
    all => all
      .filter(client => text_search.contains(spelling.plain(client.name), spelling.plain(@search)))
      .map(client => combobox.Option { value: client.id, label: client.name })
  )

  <div class="field-pair">
    <Field label="Model number" value={edit @draft.number} required autofocus/>
    <Field label="Rack" value={edit @draft.rack}/>
  </div>
  <Field label="Ship" value={edit @draft.ship} required/>
  <div>
    <label>
      "Owner"
      <combobox.SelectField
        value={edit @draft.owner_id}
        options={@owners}
        saved={owner}
        on.search={@search = value}
        no_options="No such client. Add them under Clients."
        required
      />
    </label>
  </div>
  <div class="field-pair">
    <Field label="Shelf length (m)" type="number" step="0.01" value={edit @draft.length} required/>
    <Field label="Date of last test" type="date" value={edit @draft.last_tested} required/>
  </div>
}
