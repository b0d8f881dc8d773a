# Lumping and Splitting Species

A web page for revising a plant group. You decide which specimens belong together, and it shows what that does to their names: which survive, which become synonyms, which new pairings of genus and epithet are needed, and which folders to relabel. It opens on a small made-up flora.

It's written in Stet, whose pages are experimental, and has only been tried in Chromium. It has no server, and saves your work in the browser.

    stet run --watch    # serves it, with Node 22.15 or later
    stet prove          # proves the claims
    stet test           # runs the tests, some of which need Chromium
    stet release        # writes the site to site/dist

## Using it

- **Drag a sheet** onto a species, or onto a genus to start a new species. A sheet with a red tag is a type, and carries that name. Click several sheets to drag them together.
- **Drag a species or a genus** by its heading, to lump it or transfer it. Before you let go, a card says what the drop would do to the names.
- Every move is also in a menu, and every change can be undone until you leave the page.
- **Checklist, Pairings and Folders** follow each move. **File** downloads all three as a report, saves or opens a revision, or starts an empty one.
- **Add** enters specimens and names. **All names** is where you correct, protect or reject one.

## The rules

1. Each name, of a genus or a species, is tied for good to one type specimen. A group can only take a name whose type it holds. If it holds none, it's unnamed.
2. A name isn't eligible if it's rejected. Nor is it if its epithet, paired with the genus that it's now in, would spell an entered name that has another type or is rejected.
3. Among the eligible names, a protected one beats an ordinary one, and otherwise the oldest wins.
4. Tied dates go to the botanist. Until they choose, the group has no name.
5. A species pairs the winning epithet with the name of its genus. If no entered name is spelled that way, it's a new pairing (comb. nov.).
6. Every entered name appears exactly once in the checklist. It's accepted if its group bears it, a synonym if its group bears another name, and unplaced if its group has no name or its type is unsorted.

### Where the brief is silent

This is far simpler than the real Code of nomenclature. These were our choices, and are open to question.

- A name whose epithet lives on in another genus is listed as a synonym of that pairing.
- A date is a year, a month or a day. Dates that overlap, such as 1843 and May 1843, are tied.
- A choice between tied names holds whenever they meet again. A third tied name asks afresh.
- If two species would get the same new pairing, neither does, until you enter it for one of them or reject one of the names.
- A published pairing competes by its own date, so enter the name that it was based on too.
- Epithets keep their endings in any genus, and there are no other ranks. Correcting a genus's spelling doesn't respell the species that were published in it.
- No two names share a spelling, and no two specimens a label. A type can't be deleted before its names, and a group goes when its last sheet leaves.
- A sheet stays in its present folder until its species has a name.

## What's proved

These hold for every revision.

- No move, and no correction of a name, ties a name to another specimen, and every name's type is in the revision.
- A move loses no specimen, and shifts only those that it carries. If it's to an existing group, they all arrive there. No species is in two genera.
- A group is said to have no type exactly when it holds none of its own rank. Its name comes from a type that it holds, and a species' first word from a type in its genus. Not even a new pairing can spell a rejected name, or one whose type is elsewhere.
- No two groups have the same name.
- A name is eligible exactly as rule 2 says, and a group that has an eligible name has a winner or a tie.
- No eligible name loses to an ordinary one if it's protected, or to a younger one of the same standing. One with the winner's date and standing only loses by the botanist's ruling. The rule of priority gives no tie when one name outranks all the others.
- The checklist has exactly one line for each entered name, with the status that rule 6 gives it.

## What's only tested

- Reading dates, and telling which of two is the earlier. The proofs about "younger" rest on that.
- The few lines that say whether a sheet is in a group, which sheets a move carries and whether a name is a genus's. The claims use them as definitions.
- That a ruling is recorded, settles its tie and can be reopened.
- The checklist's order, so that each synonym is under its accepted name. That's compared with a separate, plain model on random revisions. Its headings and totals, the list of pairings and the reasons given for each synonym are tested by examples.
- The folder jobs. A simulated curator does them in order on random revisions, and has to end with each sheet under its name.
- All that the page draws and does: dragging by mouse and finger, the forecast, menus, keys, forms, undo, files, saving, two tabs at once, and the drawing of threads.

One test has 600 specimens and 305 names. At that size, a move took about half a second, and lumping two genera about two.

## The code

site/src/rules/ has no vars or views. Begin with revision.stet, which is all that's saved, and go on to priority.stet, naming.stet and checklist.stet. In site/src/, desk.stet has the open revision and its history, hand.stet has dragging, and the rest are mostly views.

The page uses Stet's look, icons, panes, data table, undo, uploads, dialogs, toasts, tabs, menus, tooltips, shortcuts and combobox. Two parts that might have fitted were left:

- **extra/sortable's lists and boards** put rows in order, one at a time. Here order means nothing, several sheets move at once, and one species is dropped onto another. The page does use that package's `dragging`.
- **extra/tree_view** moves one row at a time into any branch. Here a drop may merge two groups or create one, and the sheets have to lie side by side to be compared.
