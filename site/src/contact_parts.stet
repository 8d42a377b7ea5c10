// A client's contact details, with links that ring them or start a letter.
import editing { Draft }
import icons { Icon }
import locale
import widgets/dialog { Dialog }
import ../../src/contacts { ContactForm }
import ../../src/shown_model { ShownModel }
import ./form_parts { Field, SaveOrCancel }
import ./wording

// The letter asks about `models`, and is signed by `sender`.
pub view ContactLinks(
  contact: ContactForm,
  models: List<ShownModel>,
  sender: Str,
  children: view(),
) {
  <div class="row contact">
    if contact == ContactForm {} { <span class="muted">"No contact details yet"</span> }
    if not contact.person.is_blank() { <span><Icon name={icons.user}/>{contact.person}</span> }
    if not contact.phone.is_blank() {
      <a href={Href.tel(contact.phone)}><Icon name={icons.phone}/>{contact.phone}</a>
    }
    if contact.email is some(email) {
      <a href={mail_link("{email}", contact.person, models, sender)}>
        <Icon name={icons.mail}/>"{email}"
      </a>
    }
    children()
  </div>
}

fn mail_link(address: Str, person: Str, models: [ShownModel], sender: Str) -> Href {
  if models.is_empty() { return "mailto:{address}" }
  subject: Text = "Your hull is still here"
  "mailto:{address}?subject={subject}&body={letter(person, models, sender)}"
}

fn letter(person: Str, models: [ShownModel], sender: Str) -> Text {
  greeting = if person.is_blank() { "Sir or Madam" } else { person }
  lines = models.map(letter_line)
  request = if models.all(model => model.standing is :to_collect) {
    "We need the space sooner than was agreed. Could you arrange an earlier collection?"
  } else {
    "Would you like to book a new test, arrange a collection, or give us permission to scrap?"
  }

  """
    Dear {greeting},

    We're still storing the following for you:
    {lines.join("\n")}

    {request}
    We scrap nothing without your permission.

    Kind regards,
    {sender}
    """
}

// It doesn't say what the space is for, since that's another client's business.
fn letter_line(model: ShownModel) -> Text {
  about: Text = match model.status.decision() {
    some(:collect(by)) if model.standing is :to_collect => "to be collected by {locale.date(by)}"
    else => "last tested on {locale.date(model.last_tested)}"
  }

  line = "- {wording.model_name(model)}, {about}"
  day = model.leave_by else return line
  "{line}. It has to leave by {locale.date(day)}."
}

pub view ContactEditor(id: Text, contact: ContactForm, on.close) {
  var draft = Draft.of(contact)

  <Dialog aria-label="Contact details" on.close={on.close()}>
    <form
      edits={edit @draft}
      key={id}
      on.submit={
        await Server.contacts.update(id, form)
        on.close()
      }
    >
      <h2>"Contact details"</h2>
      <Field label="Person to ask for" value={edit @draft.person} autofocus/>
      <Field label="Phone" type="tel" value={edit @draft.phone}/>
      <Field label="Email" type="email" value={edit @draft.email}/>
      <SaveOrCancel on.cancel={on.close()}/>
    </form>
  </Dialog>
}
