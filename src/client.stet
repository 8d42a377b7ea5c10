// What's saved about a client, who owns models.
import email { Email }
import time { Date }

// A form shows the message that follows each `where`.
pub type Name = Text
  where not it.is_blank() and it.char_count() <= 100, "Enter a name of up to 100 characters."

pub type ShortText = Text where it.char_count() <= 100, "Keep this to 100 characters."

// `manager_id` is the account manager who usually calls them.
pub data Client { name: Name, place: ShortText = "", manager_id: Text? = none }

pub data Rename { old_name: Name, new_name: Name, at: Moment, author_id: Text }

pub data Contact { person: ShortText = "", phone: ShortText = "", email: Email? = none }

pub type NoteText = Text
  where not it.is_blank() and it.char_count() <= 2_000, "Write a note of up to 2,000 characters."

pub data CallNote { text: NoteText, at: Moment, author_id: Text, call_back: Date? }
