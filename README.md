# Your Hull Is Still Here

A towing tank's client book. The workshop chief enters the stored ship models and the shelf space that new work needs, and by when. The app lists the longest idle models that would free that much, each with the day by which it has to leave, and the collections that would come too late. Account managers ring their owners. A call ends in a new test, a promised collection, permission to scrap, or a while longer on the shelf. An answer that was recorded by mistake can be undone that day. Promised space is shown apart from space that's really free. NOTES.md has the rules.

## Starting it

    ADMIN_EMAIL=you@example.com ADMIN_PASSWORD=a-long-password stet run --watch

Sign in at http://127.0.0.1:8081, and under People invite a workshop chief and an account manager. `stet run` prints the mail with their links. To try it with some hulls, sign in as the chief, paste docs/example-models.csv into Models → Import a list, and ask for 30 m under Workshop. Any administrator can demote or disable another.

`stet test` runs the tests, and `stet prove` the proofs. The tests and `--watch` need Node 22.15 or later, and `stet test --scripts` needs Python 3 too.

## What's proved

For every mutation, including any that's added later (src/state.stet, src/model_rules.stet, src/client_rules.stet, src/recorder.stet, src/former_name.stet and src/ledger.stet):
- A model is only marked scrapped by the chief, and only while its owner's permission stands.
- It's never scrapped by the account that last recorded that permission, whatever has been corrected or undone since.
- It's only marked collected by the chief, and only if that was promised.
- Only account managers record or withdraw an owner's answer, or write contact details and notes. The chief can only end an answer by carrying it out.
- An answer is only undone by the account manager who recorded it, on that day, while it's the model's last change. The model gets just the answer that it had before, or none. No undo, withdrawal or correction is undone.
- No undo brings back a permission to scrap in place of the booking that canceled it, or once the client has another name.
- Only the chief enters or corrects a model, or changes the space that's needed.
- An administrator changes no client or model. No client is erased, and every model's owner is one.
- A model's number, ship and client can't change while it keeps an answer.
- A client's name doesn't change while one of their models has a permission to scrap. Each rename has one line, with both names, its author and its time. Each new line has a rename behind it, and none is changed or removed.
- No model is entered under a scrapped model's number, or has its number changed to a scrapped or collected one's.
- A model that's entered under a collected one's number takes its length from the freed space, or all that's really free if that's less. No other takes any, and what was taken never changes.
- No model is erased, or changed once it has left.
- Each change to a model has one line of history, with its author and its time. Each new line has a change behind it, or a manager recording the same answer again or undoing that. No line is ever changed.
- Freed space is never below zero. Work that moves in takes its length, or all that's really free if that's less. It's never changed or removed afterward.

For the mutations that people call today (src/booking_proof.stet, src/answers.stet, src/undo.stet, src/workshop.stet and src/space.stet):
- Once a test is booked, no run of calls, undos included, scraps the model or brings its permission back, whoever sends them and however old their screens are. It takes a new permission, from a screen that has seen the booking.
- Scrapping works exactly when the chief asks, a permission stands that another account recorded, and their screen is current. A manager whose screen is current can book a test for a model that's still here, from today to the end of next year.
- An answer or a mark is saved as it was given, on that model and no other. A mark leaves its length as it was.
- An undo changes one model and the history, and nothing else in the book. It only works on the version of the model that it was sent, and gives the answer that the server's preview of that version gave. It does work for a manager who recorded that answer today, if it didn't replace a permission to scrap.
- A test can only be marked done on or after its day.
- If moving work in gives any deadline a shortage, or a larger one, then the chief's yes came with the first such deadline and exactly its new shortage.

For the queries (src/call_list.stet, src/space.stet, src/planning.stet, src/forecast.stet and src/privacy_proof.stet):
- Needed, Freed and Promised are those of the saved rows. Freed is the length of the scrapped and collected models, less what work has moved into, and less what returned hulls took unless they were struck out. Promised is the length of those with a permission, or a collection that isn't overdue. No model counts as both.
- Each deadline's shortage is that of the saved rows, and no collection counts toward a deadline before its day. "Still to find" is the largest. What's said to be too late is what's promised for after the first deadline with a shortage.
- Work is said to be ready, promised or short just when NOTES.md says, and with the right shortage.
- The warning on moving in gives the first earlier deadline that would lose, and its new shortage. There's none if no deadline would.
- The list of owners to ask has only idle models, each once. None that's left off has been idle for longer than one that's on it, or for as long while being a longer hull.
- It covers what's still to find and stops as soon as it does, or else it has every idle model and says how much is still missing. Each model's day is the first deadline whose shortage those ahead of it don't cover.
- If every promise is kept and every model to ask about leaves by its day, no work lacks more by its deadline than the list says is still missing.
- The deadline that the call list gives for the answer form is the first with a shortage.
- The collections to hurry are exactly those that are too late, and each has to leave by the first deadline with a shortage.
- In each of those two parts, a listed owner has one call, about just their listed models. The owners to chase are exactly those with an overdue collection.
- Only an account manager can open a client's contact details or notes. For anyone else, no reply about the book, and no refusal, depends on them, or on whether there are any.

On the page (site/src/app.stet), a model is only marked or entered as a return, an answer only undone, and work only moved in, after a yes to a question.

### Where the proofs stop
- They trust Stet's store and its sign-in, which says who is calling and in what role. They take today's date from src/calendar.stet, which is only tested, and leave it to Stet's `unicode.name_key` to say which numbers match. They say nothing of a call that panics, which saves nothing.
- **The app can't know that two accounts are one person.** Someone with a manager's account and a chief's can record a permission with one and scrap with the other, and an administrator can invite themselves to both. The history shows the accounts.
- The rules are about changes that this build makes. Of rows that were saved before, a start only tests that owners exist and that freed space isn't below zero. Who recorded a permission is read from the model's history, so older permissions are covered too.
- Whether a rename came after a mistaken answer goes by their saved times. So if the server's clock is set back between the two, an undo could miss the rename.
- The proofs on bookings and on privacy list the calls that they cover. The compiler objects to a new mutation that uses `State.save_model` until it's listed in src/main.stet, but a new query has to be added by hand. Until then only src/access.tests tries it for leaks. The two that list colleagues (`account.managers` and `people.list`) are only tested.

## What's checked on every change

Only someone who is signed in writes a client, a model or a client's file. That matters because the rules see a visitor or a job as having a manager's rank. Only an administrator sets someone else's name. Clients' names are unique, and so are the numbers of the models on the shelves.

## What's only tested

- The order of the owners on the call list, that each has the right name and contact details beside it, reminders, reading a pasted sheet, the limits on dates, signing in, and everything that the page shows. That includes the bar, the emails and the answer form's warning and advice.
- That the workshop lists all the waiting work, which work a warning names, and that the page sends back the warning that it showed.
- Who is shown an Undo button, what its question says, and that a yes sends the version that was asked about.
- Which clients "Only my clients" shows, and which are said to need an account manager.
- What a refusal says, such as how and when a model left, and that the saved renames and returns are the ones that a page lists.
- That valid requests are accepted, beyond the three above, such as a move whose warning hasn't changed, or an undo that brings back a permission. src/plain_book.tests compares the server with a plain book over random working days.
- What happens between people: two at once, a lost reply, a restart, and that someone who has left is shut out of every route.
- That no mutation's reply hints at a client's file, and that no reply gives a colleague's email address to anyone but an administrator.

## The code

src/ is the server, site/ the page, and share/ what both use. Start at share/status.stet and src/model.stet.

The page uses Stet's look, data table, dialogs, toasts, menus, tooltips, combobox and icons. The call list and the workshop's queues are plain lists and not data tables, since their order is the point. It leaves out tabs, since each screen has its own address; shortcuts, since there are few commands; and uploads, since cells pasted from a spreadsheet need no file.

## Putting it online
For a hosting service, run `stet release --verify --target x86_64-linux-gnu` and then `stet deploy docker`, which adds a Dockerfile and out/backup. Ship everything in out/, and give it these settings. `stet doc DEPLOY BACKUPS` has the rest.
- HOST=0.0.0.0 serves other machines, and PORT is 8080 by default. HOSTS lists the names that people call it by, separated by commas, such as notes.example.com or a router's nas.lan or nas.fritz.box. The server refuses any other, apart from an address or a local name such as localhost.
- STET_BEHIND_PROXY=https says that a proxy in front of it handles TLS. With no proxy, as on a local network, set it to `none`. Passwords and cookies then travel unencrypted.
- DATA is the folder that it saves in, which has to be on a disk that lasts. After the first start, set DATA_THERE=1, so that it won't start empty if that disk is missing. Back it up with `out/backup --from FOLDER --to NEW_FOLDER`, and never with cp.
- ADMIN_EMAIL and ADMIN_PASSWORD add an admin. Use an address that's yours, since its mail can reset the password. If no admin can sign in, a new address adds another.
- SMTP is the mail relay's HOST:PORT, and SMTP_LOGIN is user:password@HOST if it needs a login. MAIL_FROM is the sender's address, and SITE_URL is where a mail's links lead.
