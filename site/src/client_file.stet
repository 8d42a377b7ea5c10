// The part of a client's page that only account managers get.
import locale
import ../../src/contacts { ClientFile, ShownNote }
import ../../src/shown_model { ShownModel }
import ./contact_parts { ContactEditor, ContactLinks }
import ./form_parts { Field }

pub view ClientFileSection(id: Text, file: ClientFile, owned: List<ShownModel>, sender: Str) {
  live unsettled = owned.filter(model => model.standing is :idle | :overdue)
  var is_editing = false

  <section>
    <header>
      <hgroup><h2>"Calls"</h2><p>"Only account managers see this."</p></hgroup>
      <button class="small" on.click={@is_editing = true}>"Edit contact"</button>
    </header>
    <ContactLinks contact={file.contact} models={@unsettled} sender={sender}/>
    <div class="columns file-columns">
      <NoteForm id={id}/>
      <ol class="timeline">
        for i, note in file.notes key i { <li><Note note={note} is_newest={i == 0}/></li> }
        if file.notes.is_empty() { <li class="muted">"No calls have been noted yet."</li> }
      </ol>
    </div>
  </section>
  if @is_editing {
    <ContactEditor id={id} contact={file.contact} on.close={@is_editing = false}/>
  }
}

view NoteForm(id: Text) {
  <form
    on.submit={
      await Server.contacts.add_note(id, form)
      form.reset()
    }
  >
    <div><label>"What was said?" <textarea name="text" required></textarea></label></div>
    <Field label="Call back on (optional)" name="call_back" type="date"/>
    <footer><button class="primary">"Add note"</button></footer>
  </form>
}

pub view Note(note: ShownNote, is_newest: Bool) {
  <div class="row-text note">
    <p>{note.text}</p>
    <small>
      "{note.author}, {locale.moment_date(note.at)}"
      if is_newest and note.call_back is some(due) {
        " · " <strong>"Call back on {locale.date(due)}"</strong>
      }
    </small>
  </div>
}
