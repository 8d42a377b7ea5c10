# Your Hull Is Still Here

A towing tank's client book. The workshop chief enters the stored ship models and the shelf space that new work needs. The app lists the longest idle models that would free that much, and account managers ring their owners. A call ends in a new test, a promised collection, permission to scrap, or a while longer on the shelf. Promised space is shown apart from space that's really free. NOTES.md has the rules.

## Starting it

    ADMIN_EMAIL=you@example.com ADMIN_PASSWORD=a-long-password stet run --watch

Sign in at http://127.0.0.1:8081, and under People invite a workshop chief and an account manager. `stet run` prints the mail with their links. To try it with some hulls, sign in as the chief, paste docs/example-models.csv into Models → Import a list, and ask for 30 m under Workshop. Any administrator can demote or disable another.

`stet test` runs the tests, and `stet prove` the proofs. The tests and `--watch` need Node 22.15 or later, and `stet test --scripts` needs Python 3 too.

## What's proved

For every mutation, including any that's added later (src/state.stet and src/model_rules.stet):
- A model is only marked scrapped by the chief, and only while its owner's permission stands.
- It's only marked collected by the chief, and only if that was promised.
- Only account managers record an owner's answer, or write contact details and notes.
- Only the chief enters or corrects a model, or changes the space that's needed.
- A model's number, ship and client can't change while it keeps an answer. A client can still be renamed.
- No model is erased, or changed once it has left. Each change is in its history under its author, and no line of history is changed.

For the functions that decide (src/model.stet, src/planning.stet and src/access.stet):
- A model that has a permission can be scrapped, but not once a test is booked, nor after that booking is withdrawn.
- The kinds of model that count as freed are exactly the scrapped and the collected. Those that count as promised are exactly the ones with a permission, or a collection that isn't overdue.
- The call list has only idle models. It covers the missing space or has all of them, and stops as soon as it does. The queue that it's cut from has the longest idle first.
- Only an account manager can open a client's saved contact details or notes.

## What's only tested

That the list is cut from the front of that queue, adding up the metres, using up freed space, grouping the list by owner, reminders, imports, signing in, and everything that the page shows. So is what happens between people: an old screen, two at once, a lost reply, a restart, and that no reply hints at a client's file. That names and numbers are unique, that a model's owner exists, and who may edit clients are checked on every change.

## The code

src/ is the server, site/ the page, and share/ what both use. Start at share/status.stet and src/model.stet.

The page uses Stet's look, data table, dialogs, toasts, menus, tooltips, combobox and icons. The call list and the workshop's queues are plain lists and not data tables, since their order is the point. It leaves out tabs, since each screen has its own address; shortcuts, since there are few commands; and uploads, since cells pasted from a spreadsheet need no file.

## Putting it online
For a hosting service, run `stet release --verify --target x86_64-linux-gnu` and then `stet deploy docker`, which adds a Dockerfile and out/backup. Ship everything in out/, and give it these settings. `stet doc DEPLOY BACKUPS` has the rest.
- HOST=0.0.0.0 serves other machines, and PORT is 8080 by default. HOSTS lists the names that people call it by, separated by commas, such as notes.example.com or a router's nas.lan or nas.fritz.box. The server refuses any other, apart from an address or a local name such as localhost.
- STET_BEHIND_PROXY=https says that a proxy in front of it handles TLS. With no proxy, as on a local network, set it to `none`. Passwords and cookies then travel unencrypted.
- DATA is the folder that it saves in, which has to be on a disk that lasts. After the first start, set DATA_THERE=1, so that it won't start empty if that disk is missing. Back it up with `out/backup --from FOLDER --to NEW_FOLDER`, and never with cp.
- ADMIN_EMAIL and ADMIN_PASSWORD add an admin. Use an address that's yours, since its mail can reset the password. If no admin can sign in, a new address adds another.
- SMTP is the mail relay's HOST:PORT, and SMTP_LOGIN is user:password@HOST if it needs a login. MAIL_FROM is the sender's address, and SITE_URL is where a mail's links lead.
