// The dialogs that add a client and edit one.
import editing { Draft }
import router
import widgets/dialog { Dialog }
import ../../src/clients { ClientDetails, ClientPage }
import ../../src/account
import ./form_parts { Field, SaveOrCancel }

pub view NewClient(on.close) {
  var draft = Draft<ClientDetails>.blank()

  <Dialog aria-label="New client" on.close={on.close()}>
    <form
      edits={edit @draft}
      key={1}
      on.submit={
        id = await Server.clients.add(form)
        router.push("/clients/{id}")
      }
    >
      <h2>"New client"</h2>
      <ClientFields draft={edit @draft}/>
      <SaveOrCancel on.cancel={on.close()}/>
    </form>
  </Dialog>
}

pub view ClientEditor(id: Text, saved: ClientPage, on.close) {
  var draft = Draft.of(saved.details)

  <Dialog aria-label="Client's details" on.close={on.close()}>
    <form
      edits={edit @draft}
      key={id}
      on.submit={
        await Server.clients.update(id, form)
        on.close()
      }
    >
      <h2>"Client's details"</h2>
      <ClientFields draft={edit @draft} saved={saved}/>
      <SaveOrCancel on.cancel={on.close()}/>
    </form>
  </Dialog>
}

view ClientFields(edit draft: Draft<ClientDetails>, saved: read ClientPage? = none) {
  live loaded = Server.account.managers()
  live managers = @loaded else []

  <Field label="Company" value={edit @draft.name} required autofocus/>
  <Field label="Town and country" value={edit @draft.place}/>
  <label>
    "Account manager"
    <select value={edit @draft.manager_id}>
      <option value="">"Nobody yet"</option>
      for manager in @managers { <option value={manager.id}>{manager.name}</option> }

      // A client keeps a manager who has left, until someone chooses another.
      if saved is some(page)
          and page.details.manager_id is some(id)
          and not @managers.any(it => it.id == id) {
        <option value={id}>
          if page.manager.is_empty() { "Someone who never joined" } else { "{page.manager}" }
        </option>
      }
    </select>
  </label>
}
