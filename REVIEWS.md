# Reviews

## 8 January 2027, at d1b1797

One bug, in the import. None was found in undoing, the space figures or who may do what.

**Tried on the built server:** a stranger's calls; inviting an existing member again; 234 accounts; the same sheet twice, and sheets with odd headings, lengths, dates and quotation marks; 45,000 models with 101 deadlines (the call list took 0.3 s, and importing 25,000 rows 1 s); two undos and a colleague's answer at once, 40 times; and an undo after the server was killed.

**Tried on the page, in scenes:** tabs left open overnight; a double click, Escape and no network at the Undo question; a colleague's change behind the answer form and behind the Withdraw, Mark and Move in questions; lost replies; the form's advice at its edges; the longest names and remarks at phone width; and random clicks. Pages with thousands of models weren't opened in a browser, and no book from an older build was tried.

### Bug

**1. A ditto mark in a saved CSV file is imported as a client called `"`.** The chief pastes this into Models → Import a list. `""""` is how a CSV file holds a cell that has just a ditto mark.

    Number,Ship,Owner,Length,Rack,Last tested
    D-1,Ferry,Maas Lines,6.5,A,1-3-2019
    D-2,Tug,"""",4,A,1-3-2010
    D-3,Barge,Fjord Tankers,9,B,1-3-2020
    D-4,Yacht,"""",4,B,1-3-2011

- **Right answer:** the sheet is refused at line 3, and nothing is imported. NOTES.md says that an import "refuses a sheet with no rows, or with a ditto mark (") in place of a value". The same cells are refused when they're pasted with a bare `"`.
- **What it did:** it said "Imported 4 models." Maas Lines' tug and Fjord Tankers' yacht both belong to one new client, `"`. Once space is needed, that client heads the call list, with both hulls on one card. A permission to scrap D-2 was recorded under that name and the chief scrapped it, so its record can never name its real owner.
- It's the same with semicolons, and `""""` under Rack is read as the rack `"`. A curly mark (`”`) under Owner becomes a client too, even in cells that are pasted with tabs.
- The test "a saved CSV file is read as it was written", in src/sheet.tests, expects a lone `"` to be read as a value, so it disagrees with NOTES.md.

### For the owner to decide

Each of these was seen, and starts from docs/example-models.csv. None is counted as a bug, since README.md or NOTES.md names it, or it could fairly be wanted.

1. **Work can move in on a question that's no longer true.** Dredger needs 7 m and Ferry 15 m, and M-7731 has been collected. Kees presses Move in for Dredger, and reads "It takes 7.00 m of the 8.20 m that's been freed." Before he says yes, M-7731 is entered as a return, so nothing is free. The question stays as it was, and his yes is saved. Dredger takes 0 m, and "Still to find" falls from 22 m to 15 m for good, though he was never asked whether he'd found 7 m elsewhere. It's the same if other work moves in meanwhile. Should that yes be refused, as it is when the warning changes?
2. **A slip in a returned hull's length leaves freed space that isn't there.** M-7731 (8.2 m) is collected, comes back, and is entered as 0.82 m. Kees corrects that to 8.2 m, and Freed stays at 7.38 m with the hull on its shelf. When it's collected again, Freed is 15.58 m. NOTES.md says that corrections don't change what a return took. Striking it out and entering it again is the way round, but the page doesn't say so.
3. **One person can record a permission and scrap on it,** with a manager's account and a chief's. An administrator can invite themselves to both.
4. **A manager can bring back a permission that the owner took back, and then scrap on it.** Bo records a permission. Ann records that the model is to be kept, and undoes that. Once she's made chief she can scrap it, since Bo counts as the recorder. The history shows each step.
5. **A permission can end up under a name that it wasn't given under,** in two ways. In each, the client is renamed from Waddenlijn Veerdiensten to Other BV.
   - Ann's open form still asks "What did Waddenlijn Veerdiensten say?", and her permission is saved under Other BV with no warning.
   - Ann replaces a permission by mistake, the server's clock is set back an hour, and then comes the rename. Her undo brings the permission back, and Kees can scrap on it, although NOTES.md rules that out.
6. **A missed collection can be put off with no warning.** With work short on 1 April, the form under "Missed collections" takes a new collection for 1 December and says nothing. The manager only learns that it's too late after saving it, from "Ask to collect sooner".
