# Reviews

These are kept as they were written. Bugs 1 to 4 have since been fixed, as has the no-break space. Bug 5, and the other points for the owner, are under "Limits" in README.md.

## 8 January 2027, of 33dbf00

Two bugs, both seen in the built page in Chromium. Neither is in the rules for names or in correcting a genus.

### Bugs

**1. Pasted cells with ditto marks lose rows without a word, and put a sheet in the wrong species.**

In the example, choose File, "Import a table…", and paste this. ⇥ is a tab, and the locality of Roe 2 and Roe 3 is a lone `"`.

    label⇥locality⇥species
    Roe 1⇥Fell End⇥Velmora aurea
    Roe 2⇥"⇥Velmora aurea
    Roe 3⇥"⇥Quillaria rosea

- Right: three sheets, with Roe 2 in Velmora aurea and Roe 3 in Quillaria rosea, or else a refusal that names the line. README.md says that a quote inside a cell is kept, and spreadsheet.stet notes that a spreadsheet copies such a cell with no quotes round it. A table with only one ditto mark is refused, and these cells in a CSV file give three rows.
- Seen: the preview has 2 to add and no bad row or warning. After Import there's no Roe 3. Roe 2 is in **Quillaria rosea**, with the locality "Velmora aurea Roe 3". The count is the only sign, since the preview doesn't list new sheets.
- Every row between two marks goes too: with dittos at Roe 2 and Roe 5, five rows gave two sheets. It also happens when the marks are in an ignored column, such as notes, and when a locality `"Fell End` comes some rows above `51°30'26"`. For entered sheets, one was given another row's folder.
- The text was put in the field by a script. No real spreadsheet was at hand.

**2. In a large revision, a change is lost without a word if another tab saves up to two seconds later.**

In an empty revision, import 2,000 sheets in 1,000 species of one genus, then the genus's name and 1,300 species names. Open a second tab. In each, choose Add, "A specimen…", and type a label: "One" in the first and "Two" in the second. Click Save in the first, switch to the second while the first is busy, and click Save there 1 to 2 seconds after the first click.

- Right: both sheets are in Unsorted, or one form says that it was refused. README.md allowed a loss only for saves "within a few milliseconds", which no hand can manage.
- Seen: both forms close with no warning, and only "Two" is in either tab or in the save. The first tab's Undo is disabled. That happened at 1, 1.5 and 2 seconds apart, and both were kept at 3.7 seconds and more. With 2,000 sheets and 810 names in ten genera, one was lost at 0.3 seconds, and none at 0.8.

### For the owner to decide

Each of these follows README.md, but could hurt.

- Any two words in a `species` cell count as a species. Sheets marked "Velmora indet" become one species, and "not determined" starts a genus, while "Velmora aurea Ashby" is left unsorted. The preview only gives counts.
- Importing sheets of Arda alba in two batches, before its names, makes two genera with a species each.
- A published pairing competes by its own date. Lump Velmora serrata with Quillaria rosea and delete the name Quillaria rosea: serrata (1843) beats Velmora rosea (Dray) Merrow (1865), though that epithet dates from 1836. Nothing says that the name it's based on is missing.
- A file with the labels "Émile 1" and "émile 1", or "Lund 204" and "Lund  204", opens without a word, though the forms take them for one label. That's allowed for old saves, and README.md now says so.

### Also tried, and found right

- 41 random revisions, built by imports, with 137 real drags, 58 choices or reopened ties, and 103 corrections of a genus, of which 53 were rightly refused. The checklist matched a model written for this review at each step, each drag did what its card said, and the folder jobs left each sheet under its name.
- Respelling there and back, with a new date or standing, onto a word that species names already have, with new pairings, with Undo and Redo, and while another tab added a species.
- A double click in a tie, the Undo key inside a form, 200 steps of Undo, and full storage, which is reported.
- Files that are cut short, empty or not UTF-8, replacing a revision and getting it back, and the years 0000 and 9999. A `next_id` set by hand to the largest integer panics, as README.md says.
- 2,000 sheets with up to 1,300 names, and with 600 names in four species. No step took over 9 seconds. Respelling 1,300 species names took 7.

## 8 January 2027, second review, of 50ee84d

Three more bugs, all seen in the built page in Chromium. The code is the same as in the review above, so its two bugs are still open. The numbers go on from there.

### Bugs

**3. Editing a sheet's locality can move it to a folder that doesn't exist, and the folder jobs then leave it under the wrong name.**

In an empty revision, import these two tables, in this order, as "How it works" says to.

    label⇥folder⇥species
    Roe 1⇥ARDA ALBA⇥Arda alba
    Roe 2⇥ARDA ALBA⇥Arda nana
    Roe 3⇥ARDA ALBA⇥Arda nana

    name⇥author⇥date⇥type
    Arda⇥Roe⇥1800⇥Roe 1
    Arda alba⇥Roe⇥1800⇥Roe 1
    Arda nana⇥Roe⇥1810⇥Roe 2

Folders rightly says to move Roe 1 to a new folder "Arda alba", and the others to "Arda nana". Now click Roe 1, choose "Edit…", type a locality, leave Folder alone, and save.

- Right: the jobs still end with Roe 1 under Arda alba. All three sheets lie in one folder, and were entered with the same label for it. Whichever capitals the page gives that label, it's one folder. The same correction by a table leaves the jobs as they were.
- Seen: the foot says "Edit Roe 1. No name changes.", and the only job is now **Relabel "ARDA ALBA" as "Arda nana"**. A curator who does that leaves the type of Arda alba filed under Arda nana, and the page has it down as correctly filed.
- A new sheet goes wrong in the same way. Instead of the edit, import Roe 4 of Arda alba with the folder ARDA ALBA. No job mentions it, and the last says to take out "ARDA ALBA", "which is now empty", with Roe 4 still in it. That also happens with "Arda Alba", when it's picked from the form's own list of folders.

**4. A choice in a tie is overturned without asking when a third name joins.**

In the example, import this, which leaves Velmora serrata at 1843.

    name⇥date
    Velmora dentata⇥1843-05
    Velmora montana⇥1843-03

Lump Velmora montana with serrata, and choose serrata. Move Merrow 90 out again, as a new species of Velmora. Lump serrata with dentata, and choose **dentata**. Then lump Velmora montana with that species.

- Right: the botanist is asked again, or dentata stays. README.md says that a choice holds whenever the two names meet again, and that a third tied name asks afresh "unless one of the three has already been chosen over both the others". None has been, and the latest choice was dentata over serrata.
- Seen: nothing is asked. **Velmora serrata is accepted**, and dentata is its synonym, as "later than a name that lost the tie". The foot reports the new name, but not that it goes against a choice. The claims under "Ties" permit this, so README.md's two accounts disagree here.

**5. The foot says "No name changes" when a new pairing gets another author, basis and type.**

In the example, move Sayle 130 to a new genus, which is Brumella. Move Merrow 90 and Dray 27 together, as a new species of Brumella. The foot says "Quillaria montana gives the new pairing Brumella montana". Then, in All names, correct the date of Velmora montana to 1831.

- Right: the foot says that Velmora montana now gives the pairing. README.md says that it tells what each change did to the names, and this is another name to publish.
- Seen: "No name changes." Yet Pairings has gone from Brumella montana (Dray), based on Quillaria montana with the type Dray 27, to Brumella montana (Merrow), based on Velmora montana with the type Merrow 90. Pairings itself is right. This takes two names with one epithet in one species, so it's rare.

### For the owner to decide

- A genus that's typed with its author, as "Velmora Ashby", is entered as the species Velmora ashby. The date 2843 is taken without a word too.
- If two tables of specimens are pasted one under the other, the second row of headings becomes a sheet called "label", in a folder called "folder".
- A `species` cell with a no-break space between its words, as copied from a web page, looks right but leaves its sheet in Unsorted. The preview only counts it.

### Also tried, and found right

- Dragging by finger at a phone's size, with a cancelled touch and with a second finger. Undo, Escape, a right click and a resize in the middle of a mouse drag, and a drop on the foot of the page.
- Double clicks on Preview and on a name in All names, and on "Reopen the tie" and each choice at six widths. Searching and paging All names while editing and deleting, and the list of type specimens by keyboard.
- Killing the browser a second after a change, which was kept. Further changes while storage is full, and after it's freed. Undo after a second tab was only opened, and coming back to the page after another tab's change.
- Pasted cells with paired quotes, line breaks, markup, formulas, emoji and right-to-left text. Choosing one file twice. Importing both downloads into an empty revision after a lump of genera, which gave the same report.
- The move menus, scrolling during a drag, Folders, All names and the report, with up to 2,000 sheets in 1,000 named species. No step took over 6 seconds.
