# Notes

## Open questions
The brief leaves these open. Each line says what the app does today. Decide the first three before the app goes into use, since each can do harm.
- **Should renaming a client be limited?** Today the chief or any manager can give a client any unused name, and no history shows it. Any permission to scrap then seems to come from the new name. It could be refused while a permission stands, or be put in each model's history.
- **May one person both record a permission and scrap the model?** Not in one role. But a manager who is made chief can scrap on a permission that they recorded, and an administrator can invite themselves into both roles under other addresses. The history shows the accounts. The app could refuse to let a permission's author scrap, which would stop the first case only.
- **Does a hull that comes back use up freed space?** No. Entering a model uses none, since it may have been there for years. So a collected hull that returns still counts as freed, and too few owners are asked until the chief asks for its space and moves it in. An old sheet can also enter a scrapped hull again, with no warning. The app could ask whenever a number has been used before.
- **Which day is a test dated?** The day on which the chief marks it done, even if that's weeks after its booked day. The chief can correct that. The booked day could be used instead.
- **Who calls the clients of a manager who has left?** They keep that manager until someone chooses another, so "Only my clients" hides them from everyone. They could be shown to all managers.
- **What if an owner wants none of the three outcomes?** An account manager can record "keep it until", for up to a year. The next longest idle model takes its place on the list.
- **Does a missed collection still count as promised space?** No. From the day after its date it counts for nothing, and its owner is listed to be chased.
- **When is freed space used up?** When the chief says that a piece of new work has moved in. What's left over counts toward the next.

## Rules that must always hold
Who may see and do what:
- Only invited people get in. They can all see the clients' names, the models, the owners' answers and the space.
- Only an **account manager** records an owner's answer: a new test, a promised collection, permission to scrap, or a wish to keep the model. Only they withdraw one.
- Only account managers see or write clients' contact details and the notes of calls.
- Only the **workshop chief** enters a model and its shelf length, or the space needed for new work.
- Only the workshop chief marks a model scrapped or collected.
- Account managers and the chief keep the list of clients.
- An **administrator** invites people and gives out roles, and can do none of the jobs above.

About models:
- No model is scrapped without its owner's recorded permission.
- Booking a test cancels that permission, even if the chief's screen is older.
- No model is marked collected unless its owner promised to collect it.
- An owner's answer can't be moved to another model or another client, though a client can be renamed.
- A model is never erased, and one that has left never changes again.
- Every change to a model is in its history, under the name of whoever made it, and nothing else is. History is never rewritten.

About space:
- Promised space is counted apart from space that's really free. No model counts as both.
- Freed space is never below zero, and work uses no more of it than was really free.
- Work that has moved in stays as it is.
- The call list has the longest idle models, enough of them to free the space that's still missing, and stops there.

## Other rules
- Dates are those of the Netherlands, but the times of notes and history follow the reader's clock. Lengths are metres of shelf, to the centimetre.
- A model is idle from the day of its last test. Of two that are equally idle, the longer is listed first.
- A model has one answer at a time, and a new one replaces the last. Canceling a test doesn't bring a permission back.
- Recording the same answer again counts as a change, and gets its own line of history.
- A booked model stays off the list until the chief marks its test done, on or after its day, or a manager withdraws the booking.
- Any account manager may act for any client, so that colleagues can cover for each other.
- No two clients share a name, and no two models on the shelves share a number, whatever the capitals.
- The chief can strike out a model that was entered by mistake, if it has no answer. That frees no space.
- The newest note on a client may set a day to call back. They're listed from that day until the next note.
- An import enters all of its rows or none, and adds any owner who isn't a client yet. It refuses a sheet with no rows, or with a ditto mark (") in place of a value.
- The call list stands still behind an open answer form. If that model itself changes, the first press saves nothing and says so.
