# Lumping and Splitting Species

A web page for revising a plant group. You decide which specimens belong together, and it shows what that does to their names: which survive, which become synonyms, which new pairings of genus and epithet are needed, and which folders to relabel. It opens on a small made-up flora.

It's written in Stet, whose pages are experimental, and has only been tried in Chromium. It has no server, and saves your work in the browser.

    stet run --watch    # serves it, with Node 22.15 or later
    stet prove          # proves the claims
    stet test           # runs the tests, some of which need Chromium
    stet release        # writes the site to site/dist

## Using it

- **Drag a sheet** onto a species, or onto a genus to start a new species. A sheet with a red tag is a type, and carries that name. Click several sheets to drag them together.
- **Drag a species or a genus** by its heading, to lump it or transfer it. Before you let go, a card says what the drop would do to the names.
- The foot of the page says what each change did to the names, with one exception under "Limits". Where more than three species are left with no type, one sentence gives their number, and likewise for genera. A drag's card and an import's preview do the same.
- Every move is also in a menu, and the last 200 changes can be undone, until you leave the page or make a change in another tab.
- **Checklist, Pairings and Folders** follow each move. **File** downloads all three as a report, saves or opens a revision, or starts an empty one.
- **File** also imports a table of specimens or names from a spreadsheet, and downloads both as tables.
- **Add** enters specimens and names. **All names** is where you correct, protect or reject one. Correcting a genus respells its species too.

## The rules

1. Each name, of a genus or a species, is tied for good to one type specimen. A group can only take a name whose type it holds. If it holds none, it's unnamed.
2. A name isn't eligible if it's rejected. Nor is it if its epithet, paired with the genus that it's now in, would spell an entered name that has another type or is rejected.
3. Among the eligible names, a protected one beats an ordinary one, and otherwise the oldest wins.
4. Tied dates go to the botanist. Until they choose, the group has no name.
5. A species pairs the winning epithet with the name of its genus. If no entered name is spelled that way, it's a new pairing (comb. nov.).
6. Every entered name appears exactly once in the checklist. It's accepted if its group bears it, a synonym if its group bears another name, and unplaced if its group has no name or its type is unsorted.

### Where the brief is silent

This is far simpler than the real Code of nomenclature. These were our choices, and are open to question.

- A name whose epithet lives on in another genus is listed as a synonym of that pairing.
- A date is a year, a month or a day. Dates that overlap, such as 1843 and May 1843, are tied. A tie only offers the names that no other beats, so of 1843, March 1843 and May 1843, it offers the first two.
- A choice between tied names holds whenever they meet again. A third tied name asks afresh, unless one of the unbeaten names has already been chosen over the rest of them.
- A name never wins unasked over an eligible one that was chosen over it, while their dates and standing still tie them. The tie is asked again, with only the unbeaten names on offer, and the new answer replaces any earlier choice that it contradicts. So if May 1843 was chosen over 1843, and March 1843 joins them, choosing 1843 puts it before May from then on.
- If two species would get the same new pairing, neither does, until you enter it for one of them or reject one of the names.
- A published pairing competes by its own date, so enter the name that it was based on too.
- Epithets keep their endings in any genus, and there are no other ranks.
- No two names share a spelling, and no two specimens a label. Labels count as the same if they differ only in capitals, extra spaces, invisible characters or how an accent was typed. A type's label can be corrected, but a type can't be deleted before its names. A group goes when its last sheet leaves.
- Any kind of space between a name's words counts as a space, in a form or a table, even one with no width. A label or an author with nothing visible is missing, and is refused as an empty one is. A saved revision that has one still opens, and its downloads still import unchanged, but the form won't save that sheet or name until the gap is filled.
- If another tab has changed the name, the sheets or the folder jobs that a decision is about, the decision is refused and the page says so. A form keeps what you typed, but has to be opened again if its own name or sheet has changed.
- If two tabs save at once, one's change is kept, and the top of every tab names the change that wasn't. That notice outlasts a reload and later changes, until it's dismissed. The page doesn't make the change again for you.
- A sheet stays in its present folder until its species has a name. A folder's label keeps the capitals that you type, unless it's made of a genus and an epithet that have been entered. Editing anything else on a sheet leaves that label alone.
- Folder labels that differ only in capitals are one folder, however and whenever they were entered. So are those that differ in extra spaces or in how an accent was typed. **Folders** calls it what its first sheet does, and one that has the right name in other capitals needs no relabeling.
- A file that breaks one of the rules under "Checked as it runs" is refused whole, and not repaired. If the browser's own save does, the page says so and shows the example, or the last revision that it could read. From then on, **File** can download the latest such save, to be mended by hand and opened.

## Correcting a genus

When a genus's name is corrected to another single word, every entered species name that begins with the old word gets the new one. That includes synonyms and rejected or unplaced names, wherever their types lie. Each keeps its epithet, author, date, standing and type, and any choice made in a tie.

- A correction respells the genus and all of its species names, as one step of Undo, or changes nothing. If it can't be made, the form says why and keeps what was typed.
- It moves no sheet, and changes no name that begins with another word. Folders keep their labels, so **Folders** lists the ones to relabel.
- Before saving, the form says how many species names will be respelled, if any. An author, date or standing that's changed in the same form is for the genus alone.
- Afterwards, one sentence gives the old word, the new word and that number. A name isn't reported as gone or as newly accepted just for being respelled.
- Correcting a species' name, turning a genus's name into a species' name, and importing a table respell no other name.

These were our choices, and the owner has let them stand.

- If a respelled species name would be one that's already entered, the whole correction is refused, and the form names the first such pair. The two are never merged, even if they have the same type.
- Undo and Redo report a respelling in the same one sentence.
- A new pairing in that genus isn't an entered name, so it isn't counted. It takes the new word too, and gets a sentence of its own, since it's now another name to publish.
- The form's number follows another tab's changes. If one that this tab hasn't heard of alters which names would be respelled, Save is refused once, and the form shows the new number.

## Tables

A table is pasted cells or a UTF-8 file, separated by commas, semicolons or tabs. Its first row has headings, in any order and any capitals. Other columns and blank rows are ignored.

- A table with `label` is of specimens, and may have `locality`, `folder` and `species`. Otherwise one with `name` is of names, and may have `author`, `date`, `type` and `standing`. Any other is refused.
- Where tabs separate the cells, a quote that would carry a cell past a tab, or is never closed, is an ordinary character. So a ditto mark is kept as typed. It isn't filled in from above.
- With any separator, the preview names the rows in which a cell runs over several lines, even in an ignored column.
- Cells are read as in the forms. A new name needs an author, a date and a type. A row for something already entered corrects its locality and folder, or its author, date and standing, and a blank cell leaves that detail alone.
- A new sheet goes by its `species` cell, judged against the revision before the import. An entered name sends it to wherever that name's type is, and a new pairing to the species that bears it. Sheets with any other genus and epithet make one new species, in the genus that holds the type of the first word, or else in a new genus for that word. The rest are unsorted. The cell enters no name, and gives none.
- A row is bad if a form would refuse it, if it gives an entered name another type, or if another row is for the same label or name. Nothing can be imported while there is one.
- An import does all that its preview showed, as one step of Undo, or nothing. If the revision has changed since the preview, the page shows a fresh one instead.
- An import never deletes anything, moves an entered sheet, changes a name's type or loses a choice between tied names.
- Importing a table a second time changes nothing. Nor does importing one that was just downloaded.
- The downloads have a row for each specimen or name, in the order entered. In a spreadsheet, their accents survive and no cell runs as a formula.

These were our choices, and are open to question too.

- The separator is the one that finds the most known headings. A table of one column isn't split, so its cells may have commas.
- A table can't be read if a heading that it uses is there twice, or if a row has something beyond the last column of row 1, which usually means a comma that needed quotes.
- Blank rows above the headings aren't counted, and those below are. A row that only has something in an ignored column isn't blank, so it's bad for want of a label or a name.
- A line break in a cell becomes a space, since the forms' fields have one line. A quote inside a cell, as in 51°30'26"N, is kept.
- A cell that says exactly what's entered is no correction, even where the form would now respell that folder.
- A download puts ' before a cell that would run as a formula, and before text such as 007 that would become a number. An import takes off only such marks, so "'t Hart 12" keeps its own. Dates are written plainly, and if a spreadsheet rewrites one as 21/05/1950, its row is bad.

## Limits

- **Quotes in a table.** Two stray quotes with no tab between them can't be told from a cell of several lines, so the rows that they span become one. That happens to ditto marks between commas or semicolons, in a table of one column, and where one ends a row and another begins the next. Unless the table is refused, the preview names that row, but still lets you import it. Between tabs, no cell can have a tab in it. Without tabs, a quote that's never closed is refused.
- **Two tabs.** The browser has no lock on its storage, so two changes can't both be kept if the second is made before its tab has heard of the first. With 2,000 sheets and 1,301 names, one was named as not kept at up to 0.1 seconds apart, and both were kept from 0.15 seconds. A tab also hears nothing while it's busy with its own last change, which takes up to ten seconds at that size, so a click made meanwhile can clash too. No moment was found in which a loss goes unnamed. One would if the other tab still ran an older version of the page, or if storage had no room for the change's name. Of one tab's changes in a clash, only the last 50 are named.
- **The foot of the page.** A new pairing that only changes its basis, and so its author and type, shows in **Pairings** but not at the foot.

The owner has let these stand too.

- Any two words in a `species` cell count as a species, so "Velmora indet" makes one, and "not determined" starts a genus. "Velmora aurea Ashby" leaves its sheet unsorted. The preview only gives counts.
- Importing sheets of one species in two batches, before its names, makes two genera with a species each.
- If two tables are pasted one under the other, the second row of headings is read as a row, and becomes a sheet called "label".
- A published pairing competes by its own date, and nothing says when the name that it's based on is missing.
- A genus that's typed with its author, as "Velmora Ashby", is entered as the species Velmora ashby.
- A date far in the future, such as 2843, is accepted.
- A file with two labels that the forms take for one, such as "Émile 1" and "émile 1", opens without a word.

## What's proved

These hold for every revision, but say nothing of a call that panics. They're about the rules: what the page hands to them, and what it shows of their answers, is only tested. An *edit* is any change but opening a file, starting over, Undo and Redo, which replace the whole revision. A *choice* is the botanist's, between two tied names.

**Edits** (revision.stet, names.stet)

- No edit ties a name to another specimen, and any method that's added to `Revision` has to prove that too. Every name's type is in the revision.
- Entering, correcting or deleting a name or a specimen changes that one alone. The exceptions are that a genus's species names follow it to a new word, and that a deleted name takes its choices with it.
- Once a form has read what was typed, an entry or a correction is refused exactly when it would repeat a name or a label, or when what it needs has been deleted. A specimen can be deleted exactly when it isn't a type. A refusal changes nothing.
- Correcting a genus to another single word respells all of its species names, or changes nothing. Only their first word changes, and no name is left with the old one. The sheets, the choices and all other names stay as they were. The list that the form counts has just those species names.
- Refiling changes only folders. Settling or reopening a tie changes only the choices between its names, and a new name starts with none. No two names are each chosen over the other.
- No two names read the same, even apart from capitals.
- No two specimens have the same label, and no edit makes one label read like another. A file or an old save may still have two that read alike, such as "Émile 1" and "émile 1".

**Moves** (revision.stet)

- A move loses no specimen, and shifts only those that it carries. They all arrive in the group that it's to, or in Unsorted. If that group has gone, nothing moves.
- A new genus has just the sheets that were carried, and so does the species that a split makes.
- A transfer, or a lump of genera, keeps every species whole and apart. No species is in two genera.
- The rules turn a move down exactly when it would leave the same sheets together.

**Names** (dates.stet, priority.stet, naming.stet, status.stet, checklist.stet)

- One date is earlier than another exactly when all its days come first in the calendar. Neither is earlier exactly when they share a day.
- A group is said to have no type exactly when it holds none of its own rank. Its name comes from a type that it holds, and a species' first word is the name of its genus. Not even a new pairing can spell a rejected name, or one whose type is elsewhere.
- No two groups have the same name.
- A name is eligible exactly as rule 2 says, and a group has a winner or a tie exactly when it has an eligible name.
- Among the eligible names, a protected one never loses to an ordinary one, and none loses to a younger one of the same standing.
- A winner gives its group a name, unless that's a species whose genus has no name, or whose epithet has also won another species of that genus. A pairing is called new exactly when no entered name is spelled that way.
- The checklist has exactly one line for each entered name, with the status that rule 6 gives it. The reason that's picked for each synonym is true, though its wording is only tested.

**Ties** (naming.stet, ties.stet)

- A tie offers just the eligible names that no other beats. One of those wins exactly when it's alone, or the botanist has chosen it over each of the rest and no choice stands against it.
- No name wins while an eligible one of its standing, whose date overlaps its own, has been chosen over it.
- If an eligible name has the winner's standing and their dates overlap, it only loses by a choice. The winner was chosen over it, or over an eligible name that's older than it.
- Choosing any name that's offered makes it the winner, and reopening the tie offers them all again.

**Imports** (imports.stet, entries.stet, placing.stet)

A preview has a list of the rows, and the whole revision that the import would leave. It's proved that those two agree, but not that the list matches your table. Reading the rows, judging them and placing the new sheets are only tested.

- There's a revision to import exactly when no row is listed as bad.
- It has every addition and correction that's listed, and no other. No correction changes a label or a spelling.
- It has every sheet that was entered, in the same place, every name, with the same type, and every choice between two entered names. That it adds no choice is only tested.

**Saving** (app.stet, saves.stet)

- The page writes its save in one place, and always after the step that rereads it. The proof relies on Stet's experimental model of pages.
- A new save lists its own change, and never lists one that the save before it had lost.
- That the step picks up another tab's work, that the work survives, and that a lost change is named, are only tested. slow/two_tabs.mjs does that in two real tabs, at full size.

## Checked as it runs

- A file or a save is only read if every name has its type and is spelled as the form would spell it, no label is empty or has a space at either end, no label, spelling or id is repeated, no species is in two genera, and no two names are each chosen over the other. Here labels only count as repeated if they're the same apart from the capitals A to Z.
- An edit panics if it's given a label or a spelling that's malformed in those ways. The functions that read the forms are proved never to return one. An edit also panics if the ids have run out, which takes a file whose `next_id` was set by hand to the largest integer.
- A decision is only carried out if what it was about is still as this tab showed it (premises.stet). For an import, that's the whole revision. For a genus's new word, it includes which species names would follow.
- An import is made of the same kinds of edit as the forms and moves make. If one of them refused a row that wasn't listed as bad, the preview would panic, and nothing would change.

## What's only tested

- Reading and printing dates, and which typed spellings and labels are accepted. Every space and invisible character in Unicode's lists is tried.
- The few lines that say whether a sheet is in a group, which sheets a move carries, whether a name is a genus's, whether two labels read alike, and whether a label or a spelling is well formed. The claims use them as definitions.
- That every group is listed once, that each synonym is under its accepted name, why a name is unplaced, the totals, the list of new pairings, and which names a forecast mentions. These are compared with a separate, plain model after each step of random sessions, which have years, months and days, every kind of move, choices and corrections. So are the sentence and the number for a respelled genus and for its Undo, and which other names are mentioned then.
- That more than three groups with no type are counted and not listed, and which pair a refused respelling names, by examples.
- The rest of the checklist's order and wording, by examples.
- The folder jobs, and the sheets that wait. A simulated curator does the jobs in order on random revisions, with labels in any capitals, and has to end with each sheet under its name and none thrown out.
- That each line of a table is a row, or part of one that the preview names, and that a cell between tabs stays in its column, on random tables with stray quotes.
- The rest of reading a table, which rows are bad and why, and what the downloads say, by examples. The downloads haven't been opened in a real spreadsheet.
- Where new sheets go, what a row corrects and the preview's counts, which are compared with the plain model on random tables. After each, importing the same table or either download has to change nothing. So does a download whose cells have random text.
- That a saved revision reads back the same, including one from the page's first version.
- All that the page draws and does, including which values it hands to the rules: dragging by mouse and finger, the forecast, menus, keys, forms, the buttons of a tie, undo, files, an import's preview, saving, two tabs at once, and the drawing of threads.

One test has 600 specimens and 305 names. At that size, a move took a third of a second in the built page, and lumping two genera under one. With 2,000 specimens and 800 names, they took two seconds and four. Respelling a genus of 1,000 species names among 2,000 specimens took about eight seconds in a test in Chromium, which is what correcting just its author took.

Another imports 2,000 specimens in 500 species. In the built page, the preview took under a second and the import under three. The names are what's slow: where each of 2,000 sheets was a named species, correcting them all took 6 seconds to preview and up to 20 to import.

## The code

site/src/rules/ has no vars or views. Begin with revision.stet, which is the work that's saved, and go on to priority.stet, naming.stet and checklist.stet. ties.stet has only proofs. An import goes from spreadsheet.stet through entries.stet and placing.stet to imports.stet. model.tests is the plain model, and sessions.tests and random_imports.tests compare the page's rules with it. In site/src/, desk.stet has the open revision and its history, receipts.stet has the names of recent changes, hand.stet has dragging, and the rest are mostly views.

The page uses Stet's look, icons, panes, data table, undo, uploads, dialogs, toasts, tabs, menus, tooltips, shortcuts and combobox. Three parts that might have fitted were left:

- **extra/sortable's lists and boards** put rows in order, one at a time. Here order means nothing, several sheets move at once, and one species is dropped onto another. The page does use that package's `dragging`.
- **extra/tree_view** moves one row at a time into any branch. Here a drop may merge two groups or create one, and the sheets have to lie side by side to be compared.
- **extra/data_table's grid** pastes into rows that are already there, and only if the cells fit. An import has its own headings and any number of rows, so it's pasted into a plain field. Its bad rows and corrections are data tables.
