# Notes

## Open questions
Each line says what the app does today.
- **Should a returned hull that an older book left holding more than its length give that back?** Corrections that are already saved stay as they are, so it keeps it, and Freed is too low by that much. The next correction of its length brings it down to its length, even if that makes it longer. Striking it out gives back all of it.

## Rules that must always hold
Who may see and do what:
- Only invited people get in. They can all see the clients' names, the models, the owners' answers and the space.
- Only an **account manager** records an owner's answer: a new test, a promised collection, permission to scrap, or a wish to keep the model. Only they withdraw one.
- Only the account manager who recorded an answer can undo it, and only on that day.
- Only account managers see or write clients' contact details and the notes of calls.
- Only the **workshop chief** enters a model and its shelf length, or the space needed for new work.
- Only the workshop chief marks a model scrapped or collected.
- Account managers and the chief keep the list of clients.
- An **administrator** invites people and gives out roles, and can do none of the jobs above.

About models:
- No model is scrapped without its owner's recorded permission.
- A permission to scrap only ever stands under the name that its recorder was shown.
- Nobody scraps a model on a permission that their own account recorded.
- Booking a test cancels that permission, even if the chief's screen is older. No undo brings it back.
- No model is marked collected unless its owner promised to collect it.
- An owner's answer can't be moved to another model or another client.
- An undo changes one model, and takes back only the answer that the manager was asked about.
- A client's name never changes while their permission to scrap stands, or without a record. That record is never changed or removed. No undo brings a permission back under another name, whatever the clock says.
- However its spaces and dashes are typed, a client's name makes no second client, and a scrapped model's number is never used again. A collected model's is only used for its return.
- A model is never erased, and one that has left never changes again.
- Every change to a model is in its history, under the name of whoever made it, and nothing else is. History is never rewritten.

About space:
- Promised space is counted apart from space that's really free. No model counts as both.
- A returned hull takes its space back: its entered length, or all that's really free if that's less. No other model takes any when it's entered.
- A returned hull never holds more freed space than its own length, unless an older book left it so.
- Freed space is never below zero, and work uses no more of it than was really free.
- Work that has moved in stays as it is.
- A promised collection never counts toward a deadline before its day.
- The call list has the longest idle models, enough of them to cover what's still to find, and stops there.
- If every promise is kept and every model to ask about leaves by its day, all work fits by its deadline, or else the list says how much would still be missing.
- Work never takes space that earlier work was counting on without the chief's yes to that shortage.

## Other rules
- Dates are those of the Netherlands, but the times of notes and history follow the reader's clock. Lengths are metres of shelf, to the centimetre.
- A model is idle from the day of its last test. Of two that are equally idle, the longer is listed first.
- A test is dated the day on which the chief marks it done, whichever day it was booked for. The chief can correct that.
- An owner who wants none of the three outcomes can say "keep it until", for up to a year. The next longest idle model takes its place on the list.
- From the day after its date, a missed collection counts for nothing, and its owner is listed to be chased.
- Work uses up freed space when the chief says that it has moved in. What's left over counts toward the next.
- A model has one answer at a time, and a new one replaces the last. Canceling a test doesn't bring a permission back.
- Recording the same answer again counts as a change, and gets its own line of history. Whoever last recorded a permission is the one who can't scrap on it, and a correction doesn't change who that is. One that an undo brings back has the recorder that it had before.
- A booked model stays off the list until the chief marks its test done, on or after its day, or a manager withdraws the booking.
- Any account manager may act for any client, so that colleagues can cover for each other.
- "Only my clients" also shows, in all four parts of the list, each client with no active manager: none was chosen, or that person is disabled, has another role or had their invitation withdrawn. Their card says that they need one.
- It shows a client in the same way until their manager has accepted their invitation, and the card says that the manager hasn't joined yet. A client can still be given to someone who's invited.
- Any change to a client's name is a rename, even of its capitals. Their page shows everyone each rename, newest first, with both names, who did it and when.
- An answer form keeps the owner's name that it opened with. If the owner has another name by then, a press saves no permission to scrap. The form gives the new name, keeps what was typed, and a second press saves it under that name. A rename stops no other answer.
- Two names, or two numbers, **match** whatever their capitals. Any run of spaces of any kind counts as one space, any dash as a hyphen, and a zero-width space or soft hyphen as nothing. Each is kept as it was typed.
- No model is given a number that matches another on the shelves.
- An older book may have **twins**: two clients, or two models on the shelves, that match. Both are kept and can be edited, but a name or number that's changed has to match no other. An import uses the older client.
- The chief can strike out a model that was entered by mistake, if it has no answer. That frees no space, beyond giving back all that a returned hull holds. A number that was only struck out may be used again.
- Entering a collected model's number by the form is a return. The chief is told when it was last collected, and has to say yes. It's a new model, whose history begins with what it took. When it leaves again it frees its length like any other.
- A returned hull that's made longer takes the difference too, or all that's really free if that's less. One that's made shorter gives back what it holds beyond its new length. The correction's line of history says how much, if it's anything. No other correction changes Freed.
- A hull that an older book entered twice isn't pointed out, and took no space. The chief can strike it out, and if it really came back, enter it again as a return.
- An import refuses a scrapped or collected model's number, and so does changing a model's number to one. The refusal says how and when that model left, unless the number is on the shelves now.
- The newest note on a client may set a day to call back. They're listed from that day until the next note.
- An import enters all of its rows or none, and adds any owner who isn't a client yet. It refuses a sheet with no rows.
- A **ditto mark** is a cell under Number, Ship, Owner or Rack that holds only quotation marks or apostrophes of any shape, commas, ″ or 〃, spaces aside. A sheet is refused at the first line that has one.
- The call list stands still behind an open answer form. If that model itself changes, the first press saves nothing and says so.

Undoing an answer:
- Its recorder has an Undo button on the model's page and the client's page, for the rest of that day, until anything else about the model changes. They have to be an account manager still.
- Undo first asks, and says what the model would go back to. That's the answer that it had before, with the same day, giver and remark, or else idle. A day that has passed counts as passed.
- The history keeps the mistaken answer, and gains a line that says who undid it and when.
- Undoing a booking that canceled a permission to scrap is refused. The manager can withdraw the booking, or ask the owner for a new permission.
- So is an undo that would bring a permission back after a rename, unless the client has exactly their old name again. If an older build saved the mistake, the book doesn't have that name, so it's refused if they've ever been renamed.
- An undo can't be undone, and nor can a withdrawal, or the answer that an undo brought back.
- Where an undo can't be done, the page says why and saves nothing. That includes a yes that comes after midnight, or after a change to the model.

Deadlines:
- Waiting work's **deadline** is its due date, or today if that has passed. So no overdue work is earlier than any other.
- A deadline's **shortage** is all the work due by then, less the space that's there by then, and never below zero. That space is what's freed, every permission to scrap, and every collection that's promised for that day or sooner and hasn't been missed.
- "Still to find" is the largest shortage. A collection is **too late** if it's promised for after the first deadline with a shortage, even if it meets its model's own day. It's still part of Promised, which says how much is too late.
- The bar leaves out what's too late, and keeps a visible gap while anything is still to find.
- Work is Ready if freed space alone covers all the work due by its deadline. Otherwise it's Promised if its deadline has no shortage, and Short by that shortage if it has one.
- A model to ask about has to leave by the first deadline whose shortage the models ahead of it don't cover. That goes by idle order over the whole list, whatever the cards or "Only my clients" show.
- "Ask to collect sooner" has every collection that's too late, earliest promise first, with one card for each owner. Each has to leave by the first deadline with a shortage. They don't shorten the list of owners to ask.
- In those two parts, the email gives each model's day and never names the work, and for a late collection it asks for an earlier one. The answer form there warns of a collection for after the model's day, as the list showed it, and still saves it.
- If the collection meets the model's day but is after the first deadline with a shortage, the form gives that deadline and says that collecting by then would help more. It still saves it. A model under "Missed collections" has no day to leave by, so its form says neither.
- If moving work in would give an earlier deadline a shortage, or a larger one, the question names the first such deadline, its work and its new shortage. It names no later one, and a change that only touches a later one doesn't stop a yes. If that warning has appeared or changed since the question was shown, a yes saves nothing and says so. If it has gone, the yes counts.
