# Notes

## Open questions
Each line says what the app does today.
- **Should a saved book's hulls that were entered twice be pointed out?** They aren't, and they took no space, since the book has to open with the same figures. The chief can strike one out, and if it really came back, enter it again as a return.
- **Should a rename stop an answer form that's already open?** It doesn't, since no permission stands yet. The permission is then recorded under the new name, and the client's page shows the rename.

## Rules that must always hold
Who may see and do what:
- Only invited people get in. They can all see the clients' names, the models, the owners' answers and the space.
- Only an **account manager** records an owner's answer: a new test, a promised collection, permission to scrap, or a wish to keep the model. Only they withdraw one.
- Only account managers see or write clients' contact details and the notes of calls.
- Only the **workshop chief** enters a model and its shelf length, or the space needed for new work.
- Only the workshop chief marks a model scrapped or collected.
- Account managers and the chief keep the list of clients.
- An **administrator** invites people and gives out roles, and can do none of the jobs above.

About models:
- No model is scrapped without its owner's recorded permission.
- Nobody scraps a model on a permission that their own account recorded.
- Booking a test cancels that permission, even if the chief's screen is older.
- No model is marked collected unless its owner promised to collect it.
- An owner's answer can't be moved to another model or another client.
- A client's name never changes while their permission to scrap stands, or without a record. That record is never changed or removed.
- A scrapped model's number is never used again. A collected model's is only used for its return.
- A model is never erased, and one that has left never changes again.
- Every change to a model is in its history, under the name of whoever made it, and nothing else is. History is never rewritten.

About space:
- Promised space is counted apart from space that's really free. No model counts as both.
- A returned hull takes its space back: its entered length, or all that's really free if that's less. No other model takes any when it's entered.
- Freed space is never below zero, and work uses no more of it than was really free.
- Work that has moved in stays as it is.
- The call list has the longest idle models, enough of them to free the space that's still missing, and stops there.

## Other rules
- Dates are those of the Netherlands, but the times of notes and history follow the reader's clock. Lengths are metres of shelf, to the centimetre.
- A model is idle from the day of its last test. Of two that are equally idle, the longer is listed first.
- A test is dated the day on which the chief marks it done, whichever day it was booked for. The chief can correct that.
- An owner who wants none of the three outcomes can say "keep it until", for up to a year. The next longest idle model takes its place on the list.
- From the day after its date, a missed collection counts for nothing, and its owner is listed to be chased.
- Work uses up freed space when the chief says that it has moved in. What's left over counts toward the next.
- A model has one answer at a time, and a new one replaces the last. Canceling a test doesn't bring a permission back.
- Recording the same answer again counts as a change, and gets its own line of history. Whoever last recorded a permission is the one who can't scrap on it, and a correction doesn't change who that is.
- A booked model stays off the list until the chief marks its test done, on or after its day, or a manager withdraws the booking.
- Any account manager may act for any client, so that colleagues can cover for each other.
- "Only my clients" also shows, in all three parts of the list, each client with no active manager: none was chosen, or that person is disabled, has another role or had their invitation withdrawn. Their card says that they need one. A manager whose invitation is still open counts as active.
- Any change to a client's name is a rename, even of its capitals. Their page shows everyone each rename, newest first, with both names, who did it and when.
- No two clients share a name, and no two models on the shelves share a number, whatever the capitals.
- The chief can strike out a model that was entered by mistake, if it has no answer. That frees no space, beyond giving back what a return took. A number that was only struck out may be used again.
- Entering a collected model's number by the form is a return. The chief is told when it was last collected, and has to say yes. It's a new model, whose history begins with what it took. Corrections don't change that, and when it leaves again it frees its length like any other.
- An import refuses a scrapped or collected model's number, and so does changing a model's number to one, whatever the capitals. The refusal says how and when that model left, unless the number is on the shelves now.
- The newest note on a client may set a day to call back. They're listed from that day until the next note.
- An import enters all of its rows or none, and adds any owner who isn't a client yet. It refuses a sheet with no rows, or with a ditto mark (") in place of a value.
- The call list stands still behind an open answer form. If that model itself changes, the first press saves nothing and says so.
