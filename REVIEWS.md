# Reviews

## 8 January 2027, of 33dbf00

Two bugs, both seen in the built page in Chromium. Neither is in the rules for names or in correcting a genus.

### Bugs

**1. Pasted cells with ditto marks lose rows without a word, and put a sheet in the wrong species.**

In the example, choose File, "Import a table…", and paste this. ⇥ is a tab, and the locality of Roe 2 and Roe 3 is a lone `"`.

    label⇥locality⇥species
    Roe 1⇥Fell End⇥Velmora aurea
    Roe 2⇥"⇥Velmora aurea
    Roe 3⇥"⇥Quillaria rosea

- Right: three sheets, with Roe 2 in Velmora aurea and Roe 3 in Quillaria rosea, or else a refusal that names the line. README.md says that a quote inside a cell is kept, and spreadsheet.stet notes that a spreadsheet copies such a cell with no quotes round it. A table with only one ditto mark is refused, and these cells in a CSV file give three rows.
- Seen: the preview has 2 to add and no bad row or warning. After Import there's no Roe 3. Roe 2 is in **Quillaria rosea**, with the locality "Velmora aurea Roe 3". The count is the only sign, since the preview doesn't list new sheets.
- Every row between two marks goes too: with dittos at Roe 2 and Roe 5, five rows gave two sheets. It also happens when the marks are in an ignored column, such as notes, and when a locality `"Fell End` comes some rows above `51°30'26"`. For entered sheets, one was given another row's folder.
- The text was put in the field by a script. No real spreadsheet was at hand.

**2. In a large revision, a change is lost without a word if another tab saves up to two seconds later.**

In an empty revision, import 2,000 sheets in 1,000 species of one genus, then the genus's name and 1,300 species names. Open a second tab. In each, choose Add, "A specimen…", and type a label: "One" in the first and "Two" in the second. Click Save in the first, switch to the second while the first is busy, and click Save there 1 to 2 seconds after the first click.

- Right: both sheets are in Unsorted, or one form says that it was refused. README.md allowed a loss only for saves "within a few milliseconds", which no hand can manage.
- Seen: both forms close with no warning, and only "Two" is in either tab or in the save. The first tab's Undo is disabled. That happened at 1, 1.5 and 2 seconds apart, and both were kept at 3.7 seconds and more. With 2,000 sheets and 810 names in ten genera, one was lost at 0.3 seconds, and none at 0.8.

### For the owner to decide

Each of these follows README.md, but could hurt.

- Any two words in a `species` cell count as a species. Sheets marked "Velmora indet" become one species, and "not determined" starts a genus, while "Velmora aurea Ashby" is left unsorted. The preview only gives counts.
- Importing sheets of Arda alba in two batches, before its names, makes two genera with a species each.
- A published pairing competes by its own date. Lump Velmora serrata with Quillaria rosea and delete the name Quillaria rosea: serrata (1843) beats Velmora rosea (Dray) Merrow (1865), though that epithet dates from 1836. Nothing says that the name it's based on is missing.
- A file with the labels "Émile 1" and "émile 1", or "Lund 204" and "Lund  204", opens without a word, though the forms take them for one label. That's allowed for old saves, and README.md now says so.

### Also tried, and found right

- 41 random revisions, built by imports, with 137 real drags, 58 choices or reopened ties, and 103 corrections of a genus, of which 53 were rightly refused. The checklist matched a model written for this review at each step, each drag did what its card said, and the folder jobs left each sheet under its name.
- Respelling there and back, with a new date or standing, onto a word that species names already have, with new pairings, with Undo and Redo, and while another tab added a species.
- A double click in a tie, the Undo key inside a form, 200 steps of Undo, and full storage, which is reported.
- Files that are cut short, empty or not UTF-8, replacing a revision and getting it back, and the years 0000 and 9999. A `next_id` set by hand to the largest integer panics, as README.md says.
- 2,000 sheets with up to 1,300 names, and with 600 names in four species. No step took over 9 seconds. Respelling 1,300 species names took 7.
