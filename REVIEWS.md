# Reviews

## 8 January 2027, at d1b1797

One bug, in the import. None was found in undoing, the space figures or who may do what.

**Tried on the built server:** a stranger's calls; inviting an existing member again; 234 accounts; the same sheet twice, and sheets with odd headings, lengths, dates and quotation marks; 45,000 models with 101 deadlines (the call list took 0.3 s, and importing 25,000 rows 1 s); two undos and a colleague's answer at once, 40 times; and an undo after the server was killed.

**Tried on the page, in scenes:** tabs left open overnight; a double click, Escape and no network at the Undo question; a colleague's change behind the answer form and behind the Withdraw, Mark and Move in questions; lost replies; the form's advice at its edges; the longest names and remarks at phone width; and random clicks. Pages with thousands of models weren't opened in a browser, and no book from an older build was tried.

### Bug

**1. A ditto mark in a saved CSV file is imported as a client called `"`.** The chief pastes this into Models → Import a list. `""""` is how a CSV file holds a cell that has just a ditto mark.

    Number,Ship,Owner,Length,Rack,Last tested
    D-1,Ferry,Maas Lines,6.5,A,1-3-2019
    D-2,Tug,"""",4,A,1-3-2010
    D-3,Barge,Fjord Tankers,9,B,1-3-2020
    D-4,Yacht,"""",4,B,1-3-2011

- **Right answer:** the sheet is refused at line 3, and nothing is imported. NOTES.md says that an import "refuses a sheet with no rows, or with a ditto mark (") in place of a value". The same cells are refused when they're pasted with a bare `"`.
- **What it did:** it said "Imported 4 models." Maas Lines' tug and Fjord Tankers' yacht both belong to one new client, `"`. Once space is needed, that client heads the call list, with both hulls on one card. A permission to scrap D-2 was recorded under that name and the chief scrapped it, so its record can never name its real owner.
- It's the same with semicolons, and `""""` under Rack is read as the rack `"`. A curly mark (`”`) under Owner becomes a client too, even in cells that are pasted with tabs.
- The test "a saved CSV file is read as it was written", in src/sheet.tests, expects a lone `"` to be read as a value, so it disagrees with NOTES.md.

### For the owner to decide

Each of these was seen, and starts from docs/example-models.csv. None is counted as a bug, since README.md or NOTES.md names it, or it could fairly be wanted.

1. **Work can move in on a question that's no longer true.** Dredger needs 7 m and Ferry 15 m, and M-7731 has been collected. Kees presses Move in for Dredger, and reads "It takes 7.00 m of the 8.20 m that's been freed." Before he says yes, M-7731 is entered as a return, so nothing is free. The question stays as it was, and his yes is saved. Dredger takes 0 m, and "Still to find" falls from 22 m to 15 m for good, though he was never asked whether he'd found 7 m elsewhere. It's the same if other work moves in meanwhile. Should that yes be refused, as it is when the warning changes?
2. **A slip in a returned hull's length leaves freed space that isn't there.** M-7731 (8.2 m) is collected, comes back, and is entered as 0.82 m. Kees corrects that to 8.2 m, and Freed stays at 7.38 m with the hull on its shelf. When it's collected again, Freed is 15.58 m. NOTES.md says that corrections don't change what a return took. Striking it out and entering it again is the way round, but the page doesn't say so.
3. **One person can record a permission and scrap on it,** with a manager's account and a chief's. An administrator can invite themselves to both.
4. **A manager can bring back a permission that the owner took back, and then scrap on it.** Bo records a permission. Ann records that the model is to be kept, and undoes that. Once she's made chief she can scrap it, since Bo counts as the recorder. The history shows each step.
5. **A permission can end up under a name that it wasn't given under,** in two ways. In each, the client is renamed from Waddenlijn Veerdiensten to Other BV.
   - Ann's open form still asks "What did Waddenlijn Veerdiensten say?", and her permission is saved under Other BV with no warning.
   - Ann replaces a permission by mistake, the server's clock is set back an hour, and then comes the rename. Her undo brings the permission back, and Kees can scrap on it, although NOTES.md rules that out.
6. **A missed collection can be put off with no warning.** With work short on 1 April, the form under "Missed collections" takes a new collection for 1 December and says nothing. The manager only learns that it's too late after saving it, from "Ask to collect sooner".

## 8 January 2027, a second review, at a70e8b3

This looked where the first didn't. It found one more bug, in how names and numbers are matched. The ditto mark above is still open, and `,,`, `''`, `„` and `〃` under Owner each become a client too.

**Tried in Chromium, against the built server:** all five main screens with 5,000 models and up to 1,500 clients (each opened within 2 s); a reload, Back, Cancel and Escape in the answer form; Back during the Mark, Move in and Undo questions; two people editing one model or one contact; a shared computer, after a sign-out; a role that changes or an account that's disabled behind an open form; a 50 s outage; the tables' search, sorting and client filter; the owner picker; decimal commas, half-typed dates and far time zones; and the phone and email links.

**Tried on the server:** books from two older builds (a4ec210 and 71b3759), with their tabs left open through the upgrade, and going back to those builds; data files cut short; a second server on the same folder; a mail relay that's down over a restart, or refuses one address; withdrawn, disabled and expired invitations; and two administrators demoting each other at once, 15 times. A release, its backups and other browsers weren't tried.

### Bug

**1. A doubled or no-break space makes a second client with the same name, or lets a used number in again.** Start from docs/example-models.csv, with Nordkapp Tankers as Ann's client, and a phone number for them. The chief imports these two rows. The first has two spaces in the owner's name, and the second has a no-break space (U+00A0), as text that's copied from a mail or a web page can. Then he asks for 25 m.

    Number,Ship,Owner,Length,Rack,Last tested
    M-7001,Shuttle tanker,Nordkapp  Tankers,6,A,1-3-2010
    M-7002,Product tanker,Nordkapp<U+00A0>Tankers,5,A,1-3-2011

- **Right answer:** both hulls go to the Nordkapp Tankers that's in the book, or the sheet is refused. NOTES.md says that no two clients share a name, and the page shows these names exactly alike. A space at the end of a name is already ignored.
- **What it did:** it said "Imported 2 models." The call list has three cards headed "Nordkapp Tankers", and says "Ask 4 owners" where there are two. Two of the cards have no phone number, and say that they need an account manager, so a colleague may ring Ann's client too. Clients and the owner picker each list the name three times. The hulls can be moved, but the extra clients can't be removed. "Add a client" takes `Breskens  Offshore` in the same way.
- **Numbers that have a space in them go the same way.** `M 100` was scrapped, `M 200` (4 m) collected, and `M 300` is on the shelves. A sheet with `M<U+00A0>100`, `M  200` and `M  300` was imported, though NOTES.md rules out each of the three. Models then shows M 100 as both Scrapped and Idle, and M 300 twice. M 200 is back on the shelves, and its 4 m still count as Freed.

### For the owner to decide

Each of these was seen, and starts from docs/example-models.csv. None is counted as a bug, since README.md or NOTES.md names it, or it could fairly be wanted.

1. **A client whose manager let the invitation expire is on nobody's own list.** Bram is invited and given Waddenlijn Veerdiensten, and Dredger needs 7 m. Twenty days later his link no longer works. The card still says "Bram's client", and with "Only my clients" on, Ann and Bo each read "None of the owners on the list is your client." People shows him as Invited, with no sign of the expiry. NOTES.md covers an open invitation and a withdrawn one. Should an expired one count as withdrawn?
2. **A sheet with a client's former name makes a new client.** Cantiere Lanterna is renamed, and the chief imports a hull from a sheet that still has the old name. It goes to a new client called Cantiere Lanterna. The import doesn't say which clients it added, so this goes unnoticed, as does the bug above. Nor does it say which columns it skipped: under the heading "Rack no.", the rack is dropped.
3. **The question on a return names neither the ship nor the owner.** Van Oever's dredger M-7731 has been collected. Kees enters a 3 m tanker of Nordkapp's under that number, and is asked only "Has M-7731 come back?", with the day that it left. A yes saves it as that hull's return, and Freed falls by 3 m. Should it warn when the ship or owner differs?
4. **A book from before returns and renames were recorded (a4ec210) upgrades with its mistakes in it,** and nothing points them out. This only matters if such a book is in use.
   - M-7412 was scrapped, and imported again. After the upgrade it heads the call list, and can be scrapped a second time. Freed is then 14.8 m for one 7.4 m hull, and work that needs 14 m is Ready.
   - Nordkapp Tankers gave a permission for M-7655, and was then renamed Other BV. After the upgrade Kees can scrap on that permission, under the new name, and the client's page has no record of the rename.
