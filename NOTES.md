# Notes

## Rules that must always hold
Who may see and do what:
- Only invited people get in. They can all see the clients' names, the models, the owners' answers and the space.
- Only an **account manager** records or withdraws an owner's **answer**: a new test, a promised collection, permission to scrap, or a wish to keep the model.
- Only account managers see or write clients' contact details and the notes of calls.
- Only the **workshop chief** enters a model and its shelf length, marks it scrapped or collected, or says what space new work needs.
- Account managers and the chief keep the list of clients.
- An **administrator** invites people and gives out roles, and can do none of the jobs above.

Answers:
- No model is scrapped without its owner's recorded permission, or by the account that last recorded that permission.
- Booking a test cancels that permission, even if the chief's screen is older.
- No model is marked collected unless its owner promised to collect it.
- An answer can't be moved to another model or another client.
- Only the account manager who recorded an answer can **undo** it, and only on that day. An undo changes one model, and takes back only the answer that they were asked about. It never brings back a permission that a booking canceled.

Names and numbers:
- A permission to scrap only ever stands under the name that its recorder was shown. So a client isn't **renamed** while one stands, and no undo brings one back under another name, whatever the clock says.
- However its spaces and dashes are typed, a client's name makes no second client, and a scrapped model's number is never used again.

History:
- A model is never erased, and one that has left never changes again.
- Every change to a model or to a client's name is on record, under the name of whoever made it, and nothing else is. That record is never rewritten.

Space:
- Promised space is counted apart from space that's really free. No model counts as both.
- Freed space is never below zero, and work uses no more of it than was really free. Work that has moved in stays as it is.
- A collected model's number is only used for its **return**. A returned hull takes its space back: its entered length, or all that's really free if that's less. It never holds more than its length, unless an older book left it so. No other model takes any.
- A promised collection never counts toward a deadline before its day.
- The call list has the longest idle models, enough of them to cover what's still to find, and stops there.
- If every promise is kept and every model to ask about leaves by its day, all work fits by its deadline, or else the list says how much would still be missing.
- Work never takes space that earlier work was counting on without the chief's yes to that shortage.

## Other rules
SPEC.md and README.md give the rest.

Dates and lengths:
- Dates are those of the Netherlands, but the times of notes and history follow the reader's clock. Lengths are metres of shelf, to the centimetre.
- A model is idle from the day of its last test. A test is dated the day on which the chief marks it done, whichever day it was booked for, and the chief can correct that.

Answers:
- A model has one answer at a time, and a new one replaces the last.
- An owner can ask to keep a model for up to a year. The next longest idle model takes its place on the list.
- A booked model stays off the list until the chief marks its test done, or a manager withdraws the booking.
- From the day after its date, a missed collection counts for nothing, and its owner is listed to be chased.
- A permission's recorder is whoever last recorded it. A correction doesn't change that, and one that an undo brings back has the recorder that it had before.
- The call list stands still behind an open answer form. If that model itself changes, the first press saves nothing and says so.

Undoing:
- The Undo button is on the model's page and the client's page. It first asks, and says what the model would go back to: the answer before, with the same day, giver and remark, or else idle. A day that has passed counts as passed.
- Where an undo can't be done, the page says why and saves nothing. That includes a yes that comes after midnight, or after a change to the model.

Renames:
- Any change to a client's name is a rename, even of its capitals. Their page shows everyone each rename, newest first.
- If the owner has been renamed since an answer form opened, a press saves no permission to scrap. The form gives the new name and keeps what was typed, and a second press saves it under that name. A rename stops no other answer.
- A permission can come back by an undo if the client has exactly their old name again. If an older build saved the mistake, the book doesn't have that name, so it can't if they've ever been renamed.

Clients:
- Any account manager may act for any client, so that colleagues can cover for each other. A client can be given to one who is only invited.
- In all four parts of the list, "Only my clients" also shows each client who has no manager at work. Their card says that the manager hasn't joined yet, if the invitation hasn't been accepted. It says that they need one if none was chosen, or that person is disabled, has another role or had their invitation withdrawn.
- The newest note on a client may set a day to call back. They're listed from that day until the next note.

Names and numbers:
- Two names, or two numbers, **match** whatever their capitals. Any run of spaces of any kind counts as one space, any dash as a hyphen, and a zero-width space or soft hyphen as nothing. Each is kept as it was typed.
- An older book may have **twins**: two clients, or two models on the shelves, that match. Both are kept and can be edited, but a name or number that's changed has to match no other. An import uses the older client.
- The chief can strike out a model that was entered by mistake, if it has no answer. A number that was only struck out may be used again.
- The refusal of a scrapped or collected model's number says how and when that model left, unless the number is on the shelves now.

Returns:
- A return is entered by the form, and never by an import. The chief is told when that number was last collected, and has to say yes. It's a new model, whose history begins with what it took, and when it leaves again it frees its length like any other.
- If a correction of its length takes or gives back any space, its line of history says how much.
- A returned hull that an older book left with more than its length keeps that, so Freed is too low by the difference. The next correction of its length brings it down to its length, even if that makes it longer. Striking it out gives back all of it.
- A hull that an older book entered twice isn't pointed out, and took no space. The chief can strike it out, and if it really came back, enter it again as a return.

Imports:
- An import enters all of its rows or none, and adds any owner who isn't a client yet. It refuses a sheet with no rows.
- A **ditto mark** is a cell under Number, Ship, Owner or Rack that holds only quotation marks or apostrophes of any shape, commas, ″ or 〃, spaces aside. A sheet is refused at the first line that has one.

Deadlines:
- Waiting work's **deadline** is its due date, or today if that has passed. So no overdue work is earlier than any other.
- A deadline's **shortage** is all the work due by then, less the space that's there by then, and never below zero. That space is what's freed, every permission to scrap, and every collection that's promised for that day or sooner and hasn't been missed.
- A collection is **too late** if it's promised for after the first deadline with a shortage, even if it meets its model's own day. It's still part of Promised, which says how much is too late. The bar leaves it out, and keeps a visible gap while anything is still to find.
- Work is Ready if freed space alone covers all the work due by its deadline. Otherwise it's Promised if its deadline has no shortage, and Short by that shortage if it has one.
- A model's day to leave by goes by idle order over the whole list, whatever the cards or "Only my clients" show.
- "Ask to collect sooner" has the earliest promise first. Its models don't shorten the list of owners to ask.
- There and under "Owners to ask", the email gives each model's day and never names the work, and for a late collection it asks for an earlier one.
- In those two parts, the answer form warns of a collection for after the model's day, as the list showed it. If the collection meets that day but is still too late, the form gives the first deadline with a shortage, and says that collecting by then would help more. It saves either. A model under "Missed collections" has no day to leave by, so its form says neither.
- The warning on moving work in names the first earlier deadline that would lose, its work and its new shortage. If that warning has appeared or changed since the question was shown, a yes saves nothing and says so. If it has gone, or a change only touches a later deadline, the yes counts.
