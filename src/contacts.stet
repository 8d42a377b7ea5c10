// How to reach each client, and what was said on each call. All of it is for account managers
// alone.
import calls { Edit }
import email { Email }
import time { Date }
import server/backend { Tx, User }
import server/private_rows { Private }
import ./access
import ./account
import ./calendar { today }
import ./client { CallNote, Contact, NoteText, ShortText }
import ./state { State }

pub data ContactForm { person: ShortText = "", phone: ShortText = "", email: Email? = none }
pub data ShownNote { text: Text, at: Moment, author: Text, call_back: Date? }

// The newest note comes first.
pub data ClientFile { contact: ContactForm, notes: List<ShownNote> }

// A newer note ends the reminder of an older one.
pub fn ClientFile.is_call_due(self, day: Date) -> Bool {
  @notes.first() is some(newest) and newest.call_back is some(due) and due <= day
}

// This is none for anyone but an account manager.
export query file(user: User, db: State, id: Text) -> ClientFile? {
  file_of(db, user, id, Int.max_value())
}

pub fn file_of(db: State, user: User, id: Str, max_notes: Int) -> ClientFile? {
  Contact { person, phone, email } = try access.contact(db, user, id)
  notes = access.newest_notes(db, user, id, max_notes).map(note => ShownNote {
    text: note.text,
    at: note.at,
    author: account.name_of(db, note.author_id),
    call_back: note.call_back,
  })

  ClientFile { contact: ContactForm { person, phone, email }, notes }
}

export mutation update(
  user: User,
  edit db: State,
  id: Text,
  change: Edit<ContactForm>,
) -> ContactForm {
  access.permit(user, :contact_owners)
  _ = access.find_client(db, user, id)
  saved = file_of(db, user, id, 0) else panic("an account manager may read every file")
  entered = change.over(saved.contact)
  db.contacts.put(id, Private(id, Contact {
    person: entered.person,
    phone: entered.phone,
    email: entered.email,
  }))

  entered
}

export mutation add_note(
  user: User,
  edit db: State,
  edit tx: Tx,
  id: Text,
  text: NoteText,
  call_back: Date?,
) {
  access.permit(user, :contact_owners)
  _ = access.find_client(db, user, id)
  if call_back is some(due) { calendar.check_is_ahead(due, today(tx.now), "call_back") }
  note = CallNote { text, at: tx.now, author_id: tx.user_id, call_back }
  db.notes.insert((id, tx.new_id()), Private(id, note))
}
