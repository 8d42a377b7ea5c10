# Your Hull Is Still Here

This is the client book of a towing tank, a laboratory that tests scale models of ships and then stores them for their owners. When new work needs shelf space, the book says which owners to call, about which models, and by when each has to leave. It lists the models that have been idle for longest, and just enough of them.

A call ends in a new test, a promised collection, permission to scrap, or a while longer on the shelf. No model is scrapped without its owner's recorded permission, and space that's only promised is shown apart from space that's really free.

Each person has one of three roles:
- The **workshop chief** enters the models and the space that new work needs, and marks a model once it has been scrapped, collected or tested.
- An **account manager** calls the owners and records their answers.
- An **administrator** invites people and gives out roles. Any administrator can demote or disable another.

## An example, from an empty book to a scrapped hull

The figures are the same on any day. Start the server in this folder, which keeps the book in data/:

    ADMIN_EMAIL=you@example.com ADMIN_PASSWORD=a-long-password stet run

1. Open http://127.0.0.1:8080, and sign in with that address and password. Under People, invite Kees (kees@example.com) as workshop chief, and Ann (ann@example.com) as account manager.
2. The server prints each invitation in the terminal, and sends no mail. Open the link in each, and choose a password.
3. Sign in as Kees. Under Models, press "Import a list", paste all of docs/example-models.csv, and press Import. The page says "Imported 16 models."
4. Under Workshop, press "Ask for space". Ask for 30 m for a project called Dredger, needed by a day about a month from now.
5. Sign out, and sign in as Ann. The call list says "Ask 3 owners about 4 models to find 30.00 m."
6. Press "Record answer" beside M-7412. Choose "We may scrap it", say that Mrs Visser told you, and press "Record it".
7. Press "Record answer" beside M-7655. Choose "They'll collect it", with a day about two weeks from now, say that Mr Olsen told you, and press "Record it". Both hulls are still on their shelves, so their space is only promised.
8. Sign out, and sign in as Kees. Under Workshop, press "Mark scrapped" beside M-7412. The page asks first, and says "Waddenlijn Veerdiensten: Mrs Visser gave permission to scrap. It frees 7.40 m. This can't be undone." Press "Yes, mark it".

The call list and the workshop both show these figures:

| After step | Needed | Freed | Promised | Still to find |
|-|-:|-:|-:|-:|
| 4 | 30.00 m | 0.00 m | 0.00 m | 30.00 m |
| 7 | 30.00 m | 0.00 m | 17.20 m | 12.80 m |
| 8 | 30.00 m | 7.40 m | 9.80 m | 12.80 m |

The call list now asks about M-7731 and M-7902, which would free the rest. Once the dredger is on the shelves, Kees presses "Move in" under Workshop, and it takes its space from what has been freed.

If Ann records an answer by mistake, she can undo it that day on the model's page. She can also withdraw it at any time, which leaves the model idle. NOTES.md has the rest of the rules.

## Limits

### Names and numbers that look alike

Clients' names and models' numbers match whatever their capitals, spaces and dashes, as NOTES.md says. These look-alikes still count as different:
- other letters or digits, such as O and 0, l and 1, or a Latin M and a Cyrillic one;
- a letter with an accent and without, and full-width or joined forms such as １ and Ĳ;
- straight and curly apostrophes or quotation marks;
- a space, a hyphen, two hyphens, an underscore and no gap at all, as in `M 100`, `M-100`, `M - 100` and `M100`;
- text with any other unseen character in it, such as a zero-width joiner or a left-to-right mark.

The search boxes above the tables are Stet's own. They go by words, and miss one that has a zero-width space in it.

### Ditto marks

An import refuses a sheet that has a ditto mark, such as `"`, `,,` or `〃`, in place of a number, ship, owner or rack. Words such as "idem" or "ditto" aren't recognized, so under Owner they'd become a client. Write those out first. A bare `""` is how CSV writes an empty cell, so under Rack it's read as no rack.

## What's proved

Stet's prover shows that each statement here holds for every input, and not just for those that a test tries. The last part says where the proofs stop.

### Of every change, including any kind that's added later
These are in src/rules/, src/state.stet, src/recorder.stet and src/ledger.stet.

Scrapping and collecting:
- Only the chief marks a model scrapped, and only while a permission to scrap it stands.
- The account that last recorded that permission can't scrap the model, whatever has been corrected or undone since.
- Only the chief marks a model collected, and only if a collection was promised.

Owners' answers:
- Only account managers record or withdraw an answer. The chief can only end one by carrying it out.
- A model's number, ship and client can't change while it keeps an answer.
- Only the account manager who recorded an answer can undo it, on that day, and before anything else about the model changes. The model gets back the answer that it had before, or none.
- An undo, a withdrawal or a correction can't be undone.
- No undo brings back a permission to scrap that a booking canceled, or one whose client has another name by now. That goes by the name in the model's history, and not by the clock.

Clients:
- Only account managers write contact details and notes. An administrator changes no client or model.
- No client is erased, and every model belongs to one.
- A client can't be renamed while one of their models has a permission to scrap.
- The record of renames has one line for each, with both names, who did it and when. It has no other lines, and none is changed or removed.

Models:
- Only the chief enters or corrects a model. No model is erased, or changed once it has left.
- No model is entered under a scrapped model's number, or has its number changed to a scrapped or collected one's.
- A model's history has one line for each change, with who made it, when, and what the owner was called. Recording the same answer again counts as a change, and so does undoing that. It has no other lines, and none is changed or removed.

Space:
- Only the chief changes the space that's needed. Freed space is never below zero.
- Work that moves in takes its length from the freed space, or all that's free if that's less. That work is never changed or removed afterward.
- A hull that returns, under a collected model's number, takes freed space in the same way. No other model takes any.
- If a returned hull is made longer, it takes the difference in the same way. If it's made shorter, it gives back what's beyond its new length. No other correction changes what it holds.
- A returned hull never holds more than its length once it's entered or its length is corrected. One that an older build left with more keeps that until then.

### Of the changes that people can make today
These are in src/booking_proof.stet, src/model.stet, src/answers.stet, src/undo.stet, src/workshop.stet and src/space.stet.
- Once a test is booked, nothing scraps the model or brings its permission back, not even an undo or an old screen. It takes a new permission, from a screen that has seen the booking.
- Scrapping works exactly when the chief asks from an up-to-date screen, and a permission stands that another account recorded.
- A manager with an up-to-date screen can book a test for any model that's still here, for any day from today to the end of next year.
- An answer is saved as it was given, on that model and no other. So is the chief's mark that a model is scrapped, collected, tested or struck out, and a mark leaves its length as it was.
- A permission to scrap is only saved if the owner has exactly the name that the page sent with it.
- A test can only be marked done on or after its day.
- An undo changes one model and its history, and nothing else. It's refused if the model has changed since the version that the page sends. Otherwise it brings back the answer that the server gave for the page's question.
- A manager can always undo an answer that they recorded today, if the model hasn't changed since and the answer didn't replace a permission to scrap.
- Moving work in never gives a deadline a shortage, or a larger one, unless the chief's yes came with the first such deadline and its exact new shortage.

### Of the figures and lists that the server sends
These are in src/call_list.stet, src/space.stet, src/planning.stet, src/forecast.stet and src/privacy_proof.stet. NOTES.md says what a deadline and a shortage are.

The figures:
- Needed is the length of the waiting work.
- Freed is the length of the scrapped and collected models, less what work and returned hulls have taken. A return that's struck out gives its share back.
- Promised is the length of the models with a permission to scrap, or a collection that isn't overdue. No model counts as both freed and promised.
- Each deadline's shortage is right, and no collection counts toward a deadline before its day. "Still to find" is the largest shortage.
- The space that's called too late is what's promised for after the first deadline with a shortage. That's also the deadline that's sent for the answer form's advice.
- Work is called Ready, Promised or Short just when NOTES.md says, and with the right shortage.
- The warning on moving in gives the first earlier deadline that would lose space it needs, and its new shortage. There's no warning if none would.

The call list:
- "Owners to ask" has only idle models, each once. No model is left off that has been idle for longer than a listed one, or for as long while being a longer hull.
- It stops as soon as it covers what's still to find. If it can't, it has every idle model, and says how much would still be missing.
- Each of its models has to leave by the first deadline whose shortage the models ahead of it don't cover.
- If every promise is kept and those models leave by their days, all work fits by its deadline, apart from what the list says would still be missing.
- "Ask to collect sooner" has exactly the collections that are too late. Each has to leave by the first deadline with a shortage.
- "Missed collections" has exactly those that are overdue.
- In each of those three parts, an owner has one card, with just their models from that part.

Privacy:
- Only an account manager can read a client's contact details or notes. Nothing that anyone else looks up in the book depends on them, or on whether there are any. Nor does a refusal to show it.

### Of the page
It gets a yes to a question before it marks a model, enters a return, undoes an answer or moves work in (site/src/app.stet). That it's the right question, and still true at the yes, isn't proved.

### Where the proofs stop
- **They go by what's in the book.** It's only tested that a form or an import saves the right owner, length and date. So "its owner's permission" is one that a manager recorded for the client whom the book gives as the owner.
- **The app can't know that two accounts are one person.** Someone with a manager's account and a chief's can record a permission with one and scrap with the other, and an administrator can invite themselves to both. The history shows the accounts.
- They trust Stet's store and its sign-in, which says who is calling and in what role. They take today's date from src/calendar.stet, and which names and numbers match from share/spelling.stet, both of which are only tested. They say nothing of a call that panics, which saves nothing.
- The rules are about changes that this build makes. Of rows that were saved before, a start only tests that owners exist and that freed space isn't below zero. Who recorded a permission is read from the model's history, so older permissions are covered too.
- The proofs on bookings and on privacy list the calls that they cover. The compiler objects to a new mutation that uses `State.save_model` until it's listed in src/main.stet, but a new query has to be added by hand. Until then only src/access.tests tries it for leaks. The two that list colleagues (`account.managers` and `people.list`) are only tested.

## What's checked on every change

These four rules aren't proved, but a change that would break one saves nothing. Only someone who is signed in writes a client, a model or a client's file. That matters because the rules see a visitor or a job as having a manager's rank. Only an administrator sets someone else's name. No client is given a name that matches another's, and no model a number that matches one on the shelves.

## What's only tested

Tests try these on examples and on generated input, and nothing proves them.
- The owners on the call list come in the right order, each with the right name and contact details, and reminders come up on their day.
- A pasted sheet is read as it was written, and its ditto marks are refused.
- Dates outside the limits are refused, and signing in works.
- The page shows what the server sent. That includes the bar, the emails, and the answer form's warning and advice.
- A withdrawal is saved on the model that it was asked for, and leaves it idle. Each model is sent with the right ship and rack.
- The workshop lists all the waiting work with its own name, length and date. A warning names the right work, and the page sends back the warning that it showed.
- The answer form sends the name that it showed, and gives the new one when it has changed.
- The right person is shown an Undo button, its question is true, and a yes sends the version that was asked about.
- "Only my clients" shows the right clients, and a card says if they need an account manager, or have one who hasn't joined.
- A refusal gives the right reason, such as how and when a model left. A page tells the saved history, renames and returns truly, including what a correction took or gave back.
- Valid requests are accepted. That's only proved of the scrapping, booking and undoing above, and not, for example, of a move whose warning hasn't changed, or an undo that brings back a permission. src/plain_book.tests compares the server with a plain book over random working days.
- The book stays right when two people act at once, a reply is lost or the server restarts. Someone who has left is shut out of every route.
- No mutation's reply hints at a client's file, and no reply gives a colleague's email address to anyone but an administrator.

## The code

The server is in src/, the page is in site/, and share/ has what both use. Start at share/status.stet and src/model.stet, and read AGENTS.md before you change anything.

`stet test` runs the tests, and `stet prove` runs the proofs. `stet run --watch` serves the page at http://127.0.0.1:8081, and follows your edits. The tests and `--watch` need Node 22.15 or later, and `stet test --scripts` needs Python 3 too.

The page uses Stet's look, data table, dialogs, toasts, menus, tooltips, combobox and icons. The call list and the workshop's queues are plain lists and not data tables, since their order is the point. It leaves out tabs, since each screen has its own address; shortcuts, since there are few commands; and uploads, since cells pasted from a spreadsheet need no file.

## Putting it online
For a hosting service, run `stet release --verify --target x86_64-linux-gnu` and then `stet deploy docker`, which adds a Dockerfile and out/backup. Ship everything in out/, and give it these settings. `stet doc DEPLOY BACKUPS` has the rest.
- HOST=0.0.0.0 serves other machines, and PORT is 8080 by default. HOSTS lists the names that people call it by, separated by commas, such as notes.example.com or a router's nas.lan or nas.fritz.box. The server refuses any other, apart from an address or a local name such as localhost.
- STET_BEHIND_PROXY=https says that a proxy in front of it handles TLS. With no proxy, as on a local network, set it to `none`. Passwords and cookies then travel unencrypted.
- DATA is the folder that it saves in, which has to be on a disk that lasts. After the first start, set DATA_THERE=1, so that it won't start empty if that disk is missing. Back it up with `out/backup --from FOLDER --to NEW_FOLDER`, and never with cp.
- ADMIN_EMAIL and ADMIN_PASSWORD add an admin. Use an address that's yours, since its mail can reset the password. If no admin can sign in, a new address adds another.
- SMTP is the mail relay's HOST:PORT, and SMTP_LOGIN is user:password@HOST if it needs a login. MAIL_FROM is the sender's address, and SITE_URL is where a mail's links lead.

Take a backup before you upgrade. An older build won't open a book that this one has changed, unless the two save the same types, which saved/ records. After an upgrade, have people reload their open tabs.
