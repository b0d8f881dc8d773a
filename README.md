# Lumping and Splitting Species

This is a web page for a botanist who is revising a plant group. You decide which specimens belong together, and it shows what that does to their names. It gives you a checklist, the new names to publish and the herbarium folders to relabel. It has no server, and saves your work in the browser.

- A **type** is the one specimen, or *sheet*, to which a name is tied for good. The name goes wherever that sheet goes.
- A **synonym** is a name whose type lies in a group that bears another name, usually an older one.
- A **new pairing** (comb. nov.) is a species name that nobody has published yet. It arises when a species takes its *epithet*, the second word, from a name that was published in another genus.

## Getting started

The page is written in Stet, whose pages are experimental, and has only been tried in Chromium.

    stet run --watch    # serves it at http://127.0.0.1:8080, with Node 22.15 or later
    stet test           # runs the tests, some of which need Chromium
    stet prove          # proves the claims
    stet release        # writes the site to site/dist

It opens on a small made-up flora, in which each type has a red tag. Drag the sheet Fenn 1 from Unsorted into Quillaria rosea. Fenn 1 is the type of an older name, Velmora cordata, so the species is now headed "Quillaria cordata (Fenn) comb. nov.", and the foot of the page says:

    Move Fenn 1 to Quillaria rosea
    Velmora cordata gives the new pairing Quillaria cordata.
    Quillaria rosea becomes a synonym of Quillaria cordata.
    Velmora rosea becomes a synonym of Quillaria cordata.

**Folders** lists the work that this leaves in the herbarium:

    Relabel “Quillaria rosea” as “Quillaria cordata”.
    Move Fenn 1 from “Velmora cordata” to “Quillaria cordata”.
    Take out “Velmora cordata”, which is now empty.

To bring in plants of your own, choose **File**, "Start an empty revision" and **Start over**. Then choose **File** and "Import a table…", paste these specimens, and click **Preview** and **Import**.

    label,folder,species
    Hale 1,Arda alba,Arda alba
    Hale 2,Arda alba,Arda alba
    Hale 3,Arda nana,Arda nana

That makes two species, which are unnamed because they hold no types yet. Import their names in the same way.

    name,author,date,type
    Arda,Hale,1800,Hale 1
    Arda alba,Hale,1850,Hale 1
    Arda vera,Roe,1843,Hale 2
    Arda nana,Roe,1860,Hale 3

The first species holds two types, and the older name wins. **Folders** says to relabel "Arda alba" as "Arda vera", and **Checklist** has:

    Arda Hale, 1800
    Arda nana Roe, 1860
    Arda vera Roe, 1843
    = Arda alba Hale, 1850 · published later

## Using it

- Drag a sheet onto a species, or onto a genus to start a new species. Click several sheets to drag them together. Drag a species or a genus by its heading, to lump it or transfer it. Every move is also in a menu. A group goes when its last sheet leaves.
- During a drag, a card says what the drop would do to the names, and the foot of the page says what each change did. Where more than three species or genera are left with no type, they just give the number, as an import's preview does. A new pairing that only changes its basis, and so its author and type, shows in **Pairings** but not at the foot.
- You can undo the last 200 changes, until you leave the page or make a change in another tab.
- **Add** enters specimens and names. **All names** is where you correct, protect or reject a name.
- **Checklist**, **Pairings** and **Folders** follow each change, and **File** downloads all three as a report. It also saves the revision to a file, and opens one.

## How a group gets its name

These rules are far simpler than the real Code of nomenclature. There are no ranks but genus and species, and an epithet keeps its ending in any genus.

1. A group can only take a name whose type it holds. If it holds none, it's unnamed.
2. A name isn't eligible if it's rejected. Nor is it if its epithet, paired with the genus that it's now in, would spell an entered name that has another type or is rejected.
3. Among the eligible names, a protected one beats an ordinary one, and otherwise the oldest wins.
4. Tied dates go to you. Until you choose, the group has no name.
5. A species pairs the winning epithet with the name of its genus. If no entered name is spelled that way, it's a new pairing.
6. Every entered name appears exactly once in the checklist. It's accepted if its group bears it, a synonym if its group bears another name, and unplaced if its group has no name or its type is unsorted.

### Pairings

- A name whose epithet lives on in another genus is listed as a synonym of that pairing.
- If two species would get the same new pairing, neither does, until you enter it for one of them or reject one of the names.
- A published pairing competes by its own date, so enter the name that it was based on too. Nothing warns you if that's missing.

### Ties

- A date is a year, a month or a day, and dates that overlap are tied. A tie only offers the names that no other beats, so of 1843, March 1843 and May 1843, it offers the first two.
- Your *choice* between two names holds whenever they meet again, until you reopen the tie. A third tied name asks afresh, unless one of the unbeaten names has already been chosen over the rest of them.
- A name never wins unasked over an eligible one that was chosen over it, while their dates and standing still tie them. You're asked again, and your answer replaces any earlier choice that it contradicts. So if May 1843 was chosen over 1843, and March 1843 joins them, choosing 1843 puts it before May from then on.

## Entering and correcting

### Names and specimens

- No two names share a spelling, and no two specimens a label. Labels count as the same if they differ only in capitals, extra spaces, invisible characters or how an accent was typed.
- A type's label can be corrected, but a type can't be deleted before its names.
- Any kind of space parts a name's words, even one with no width. A genus that's typed with its author, as "Velmora Ashby", is taken for the species Velmora ashby.
- A date far in the future, such as 2843, is accepted.
- A label or an author with nothing visible is refused, as an empty one is. A saved revision that has one still opens, and its downloads still import unchanged, but the form won't save that sheet or name until the gap is filled.

### Correcting a genus

When you correct a genus's name to another single word, every entered species name that begins with the old word gets the new one. That includes synonyms and rejected or unplaced names, wherever their types lie. Each keeps its epithet, author, date, standing, type and choices. No sheet moves, no other name changes, and folders keep their labels until you relabel them.

- The form says how many species names will be respelled, if any. An author, date or standing that you change in the same form is for the genus alone.
- The correction is one step of Undo, and is made whole or not at all. If it's refused, the form says why and keeps what you typed. It's refused if a respelled name would repeat an entered one, even with the same type, and the form names the first such pair.
- Afterwards, and on Undo and Redo, one sentence gives the old word, the new word and the number. A name isn't reported as gone or as newly accepted just for being respelled.
- A new pairing in that genus takes the new word too. It isn't an entered name, so it isn't counted, and it gets a sentence of its own as another name to publish.
- Correcting a species' name, turning a genus's name into a species' name, and importing a table respell no other name.

### Folders

- A sheet stays in its present folder until its species has a name.
- A folder's label keeps the capitals that you type, unless it's made of a genus and an epithet that have been entered. Editing anything else on a sheet leaves that label alone.
- Labels that differ only in capitals, extra spaces or how an accent was typed are one folder, however and whenever they were entered. **Folders** calls it what its first sheet does, and one that has the right name in other capitals needs no relabeling.
- An invisible character does make another folder. With a zero-width space after "Velmora aurea", the jobs say to take out a folder that looks just like the one in use.

## Tables

### How a table is read

A table is pasted cells or a UTF-8 file. Its first row has headings, in any order and any capitals. One with `label` is of specimens, and may have `locality`, `folder` and `species`. Otherwise one with `name` is of names, and may have `author`, `date`, `type` and `standing`. Other columns are ignored.

- The separator is whichever of a tab, a semicolon and a comma finds the most known headings. A table of one column isn't split, so its cells may have commas.
- A table is refused if it has neither `label` nor `name`, or if a heading that it uses is there twice. It's also refused if a row has something beyond the last column of row 1, which usually means a comma that needed quotes.
- Blank rows are ignored, and only those below the headings count in the rows' numbers. A row with something in an ignored column isn't blank.
- If you paste two tables one under the other, the second row of headings becomes a sheet called "label".
- A quote inside a cell, as in 51°30'26"N, is kept. Between tabs, so is one that would carry a cell past a tab or is never closed. A ditto mark therefore stays as typed, and isn't filled in from above, but no cell can have a tab in it. Without tabs, a quote that's never closed is refused.
- A line break in a cell becomes a space. The preview names each row that has one, even in an ignored column, but still lets you import it.
- Two stray quotes with no tab between them can't be told from such a cell, so the rows that they span become one. That happens to ditto marks between commas or semicolons, in a table of one column, and where one ends a row and another begins the next.

### What an import does

An import does all that its preview showed, as one step of Undo, or nothing. It never deletes anything, moves an entered sheet, changes a name's type or loses a choice. Importing a table a second time changes nothing.

- Cells are read as in the forms, and a new name needs an author, a date and a type.
- A row is bad if a form would refuse it, if it gives an entered name another type, or if another row is for the same label or name. Nothing can be imported while there is one.
- A row for something already entered corrects its locality and folder, or its author, date and standing. A blank cell leaves that detail alone. So does one that says exactly what's entered, even where the form would now respell that folder.
- A locality or folder cell with only an invisible character isn't blank, so it replaces what was entered.
- A new sheet goes by its `species` cell, judged against the revision before the import. An entered name sends it to wherever that name's type is, and a new pairing to the species that bears it. Sheets with any other genus and epithet make one new species, in the genus that holds the type of the first word, or else in a new genus for that word. The rest are unsorted, and the preview only gives counts.
- That cell enters no name, and gives none. So importing one species in two batches, before its names, makes two genera with a species each.
- Any two words count as a species there. "Velmora indet" makes one and "not determined" starts a genus, while "Velmora aurea Ashby" leaves its sheet unsorted.

### Downloads

**File** downloads the specimens and the names as tables, with a row for each in the order entered. Importing one that was just downloaded changes nothing.

- In a spreadsheet, their accents survive. A cell that would run as a formula, or text such as 007 that would become a number, gets a ' before it. An import takes off only such marks, so "'t Hart 12" keeps its own.
- Dates are written plainly. If a spreadsheet rewrites one as 21/05/1950, its row is bad.

## Saving

Each change is saved in the browser at once, and the page says so if its storage is full.

### Files and saves that can't be read

A file or a save is refused whole, and not repaired, unless all of this holds:

- Every name has its type, and is spelled as the form would spell it.
- No label is empty or has a space at either end.
- No label, spelling or id is repeated. Here labels only count as repeated if they're the same apart from the capitals A to Z, so a file with "Émile 1" and "émile 1" opens without a word.
- No species is in two genera, and no two names are each chosen over the other.

If the browser's own save is refused, the page says so and shows the example, or the last revision that it could read. From then on, **File** can download the latest such save, to be mended by hand and opened.

### Several tabs

- If another tab has changed the name, the sheets or the folder jobs that a decision is about, the decision is refused and the page says so. A form keeps what you typed, but has to be opened again if its own name or sheet has changed.
- The number of names to respell follows another tab's changes. If one that this tab hasn't heard of alters which names those are, Save is refused once, and the form shows the new number.
- If the revision has changed at all since an import's preview, the page shows a fresh preview instead of importing.
- The browser has no lock on its storage, so one of two changes is lost if the second is made before its tab has heard of the first. A tab hears nothing while it's busy with its own last change.
- The top of every tab then names the change that wasn't kept. That notice outlasts a reload and later changes, until it's dismissed. The page doesn't make the change again for you.
- Of one tab's changes in a clash, only the last 50 are named. A loss goes unnamed if the other tab still runs an older version of the page, or if storage has no room for the change's name. No other case has been found.

## How long it takes

The number of names matters most.

| Specimens | Names | What was done | Seconds |
|-|-|-|-|
| 600 | 305 | A move | 0.3 |
| 600 | 305 | Lumping two genera | under 1 |
| 2,000 | 800 | A move | 2 |
| 2,000 | 800 | Lumping two genera | 4 |
| 2,000 | 1,301 | A change, Undo, or respelling a genus with all its species | 7 to 10 |
| 2,000 | few | Importing the specimens, in 500 species | under 1 to preview, under 3 to import |
| 2,000 | one for each | Correcting every specimen by a table | 6 to preview, up to 20 to import |

With 2,000 specimens and 1,301 names, two tabs' changes were both kept from 0.15 seconds apart. At up to 0.1 seconds, one was named as not kept.

## What's proved

These hold for every revision, but say nothing of a call that panics. An *edit* is any change but opening a file, starting over, Undo and Redo.

**Edits** (revision.stet, names.stet)

- No edit ties a name to another specimen, or makes one label read like another. No two names read the same, even apart from capitals.
- Every revision meets the conditions for a file, above.
- Entering, correcting or deleting a name or a specimen changes that one alone, except that a deleted name takes its choices with it. The other exception is a genus's new word, which goes to just the species names that the form counts, and leaves none with the old one.
- Once a form is read, it's refused exactly when it would repeat a name or a label, needs something that's been deleted, or deletes a type. A refusal changes nothing.
- Refiling changes only folders. Settling or reopening a tie changes only the choices between its names, and a new name starts with none.

**Moves** (revision.stet)

- A move loses no specimen, and shifts only those that it carries. They all arrive, unless the group has gone, and then nothing moves.
- A new genus, or the species that a split makes, has just the sheets that were carried. A transfer, or a lump of genera, keeps every species whole and apart.
- A move is turned down exactly when it would leave the same sheets together.

**Names** (dates.stet, priority.stet, naming.stet, naming_proofs.stet, status.stet, checklist.stet)

- Rules 1 to 6 hold. A winner gives its group a name, unless that's a species whose genus has no name, or whose epithet has also won another species there.
- No two groups have the same name. Not even a new pairing can spell a rejected name, or one whose type is elsewhere.
- One date is earlier than another exactly when all its days come first.
- The reason that's picked for each synonym is true.

**Ties** (ties.stet, naming_proofs.stet)

- A tie offers just the unbeaten names. One wins exactly when it was chosen over each of the rest, and no choice stands against it, so none is overturned unasked.
- An eligible name that's tied with the winner only loses by a choice, either over itself or over an older eligible name.
- Choosing any name that's offered makes it the winner, and reopening the tie offers them all again.

**Imports** (imports.stet, entries.stet, placing.stet)

- There's a revision to import exactly when the preview lists no row as bad. It has every addition and correction that's listed, and no other. That the list matches your table is only tested.
- Every entered sheet keeps its label and its place, and every name its spelling and its type. No choice between two entered names is lost.

**Saving** (app.stet, saving.stet, saves.stet)

- The page writes its save in one place, and always after rereading it. That proof relies on Stet's experimental model of pages.
- A new save lists its own change, and never one that the save before it had lost.

## What's checked as it runs

- A file is checked whenever it's read, and each decision is checked against another tab's changes.
- An edit panics on a label or a spelling that a file couldn't have, which the forms are proved never to give it. It also panics if a file's `next_id` was set by hand to the largest integer.
- If an edit refused a row that wasn't listed as bad, the preview would panic, and nothing would change.

## What's only tested

- Page tests cover what the page hands to the rules, and all that it draws and does, including the examples above. They check that work is saved, that another tab's is picked up, and that a lost change is named. slow/two_tabs.mjs does that in two real tabs, at full size.
- Random sessions are compared with a separate, plain model. That tests that every group is listed once, that each synonym is under its accepted name, why a name is unplaced, the totals, the list of new pairings, and what's reported of a move or a respelling.
- Random imports are compared with that model too, for where sheets go, what's corrected and counted, and that no choice is added. Importing the table again, or a download, has to change nothing. Random stray quotes have to lose no row unnamed, and shift no cell between tabs.
- A simulated curator does the folder jobs on random revisions, and has to end with each sheet under its name or waiting for one.
- Typed names and labels are tried with every space and invisible character in Unicode's lists.
- The claims take as given whether a sheet is in a group, which sheets a move carries, whether a name is a genus's, whether two labels read alike, and whether a label or a spelling is well formed.
- Examples test typed and printed dates, the checklist's order, the wording, the rest of reading a table, which rows are bad, the downloads, and that saves read back, even from the page's first version. No real spreadsheet has been tried.

## The code

site/src/rules/ has no vars or views. Begin with revision.stet, which is the work that's saved, and go on to priority.stet, naming.stet, ties.stet and checklist.stet. texts.stet says what counts as the same text or as none. An import goes through splitting.stet, spreadsheet.stet, entries.stet and placing.stet to imports.stet. Keep model.tests, the simulated curator and the spec functions apart from the code that they check.

In site/src/, a decision starts in decisions.stet or a form. It goes to desk.stet, which has the open revision and its history, and on to saving.stet, which has the browser's save and any lost changes. hand.stet has dragging, and the rest are mostly views. The tests share steps.tests and rules/helpers.tests.

The page uses Stet's look, icons, panes, data table, undo, uploads, dialogs, toasts, tabs, menus, tooltips, shortcuts and combobox. It leaves three parts that might have fitted:

- **extra/sortable's lists and boards** put rows in order, one at a time. Here order means nothing, several sheets move at once, and one species is dropped onto another. The page does use that package's `dragging`.
- **extra/tree_view** moves one row at a time into any branch. Here a drop may merge two groups or create one, and the sheets have to lie side by side to be compared.
- **extra/data_table's grid** pastes into rows that are already there, and only if the cells fit. An import has its own headings and any number of rows, so it's pasted into a plain field. Its bad rows and corrections are data tables.
