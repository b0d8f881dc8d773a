// The rule in a botanist's words, and some moves that show it at work.
import icons { Icon }
import widgets/dialog
import widgets/shortcuts
import ./keys

pub view Help(on.close) {
  <dialog.Dialog class="help" aria-label="How it works" on.close={on.close()}>
    <div class="row">
      <h2>"How it works"</h2>
      <button class="ghost icon end" aria-label="Close" on.click={on.close()}>
        <Icon name={icons.x}/>
      </button>
    </div>
    <p>
      "You decide which plants belong together, and the rule decides what they're called. Drag a sheet, or click several and drag them together. Drag a species or a genus by its heading. The foot of the page says what each change did to the names. If it leaves more than three species or genera with no type, it just gives their number."
    </p>
    <div class="columns" style.--column-width="17rem" style.--gap="28px">
      <Rule/>
      <ThingsToTry/>
    </div>
    <Correcting/>
    <Tables/>
  </dialog.Dialog>
}

view Rule() {
  <div>
    <h3>"The rule"</h3>
    <ol>
      <li>
        "Each name is tied for good to one specimen, its "
        <strong>"type"</strong>
        ". A group can only take a name whose type it holds. The darker tags are the names of genera."
      </li>
      <li>
        "A name isn't "
        <strong>"eligible"</strong>
        " if it's rejected, or if its epithet is already taken in that genus."
      </li>
      <li>
        "A "
        <strong>"protected"</strong>
        " name beats any ordinary one. Otherwise the "
        <strong>"oldest"</strong>
        " wins, and the rest are its synonyms (=)."
      </li>
      <li>"If the dates " <strong>"tie"</strong> ", you choose."</li>
      <li>
        "A species pairs the winning epithet with the name of its genus. A pairing that nobody has published is marked "
        <strong>"comb. nov."</strong>
      </li>
      <li>
        "A name is "
        <strong>"unplaced"</strong>
        " (?) while its type is unsorted, or is in a group that has no name."
      </li>
    </ol>
    <p class="muted">
      "This is much simpler than the real Code of nomenclature, and the example is made up."
    </p>
  </div>
}

view ThingsToTry() {
  <div>
    <h3>"To try in the example"</h3>
    <ul>
      <li>"Fenn 1 looks just like " <i>"Quillaria rosea"</i> ". What happens if you agree?"</li>
      <li>"Ito 145 and Ito 152 match each other, and nothing else. Make them a species."</li>
      <li>"Can you tell " <i>"serrata"</i> " from " <i>"dentata"</i> "? If not, lump them."</li>
      <li>"Move Dray 3 into " <i>"Velmora"</i> ", and watch the genus that it leaves."</li>
    </ul>
    <h3>"Keys"</h3>
    <shortcuts.Sheet commands={keys.commands}/>
  </div>
}

view Correcting() {
  <h3>"Correcting a genus"</h3>
  <p>
    "Correct a genus to another single word in All names, and every species name that begins with the old word is respelled with it, even a synonym or a rejected or unplaced name. The form says how many before you save. They keep their authors, dates, standing and types, and your choices in ties."
  </p>
  <p>
    "If one would repeat a name that's already entered, nothing changes. Otherwise Folders lists any folders to relabel, and one Undo takes it all back. Correcting a species, turning a genus's name into a species' name or importing a table respells no other name."
  </p>
}

view Tables() {
  <h3>"Tables from a spreadsheet"</h3>
  <p>
    "File imports pasted cells or a UTF-8 file, separated by commas, semicolons or tabs. The first row has the headings, in any order, and other columns are ignored. Import the specimens before the names whose types they are."
  </p>
  <ul>
    <li>
      "A table of specimens has "
      <strong>"label"</strong>
      ", and may have "
      <strong>"locality"</strong> ", "
      <strong>"folder"</strong>
      " and "
      <strong>"species"</strong> "."
    </li>
    <li>
      "A table of names has "
      <strong>"name"</strong>
      ". A new name also needs "
      <strong>"author"</strong> ", "
      <strong>"date"</strong>
      " (1843, 1843-05 or 1843-05-21) and "
      <strong>"type"</strong>
      " (a label). Its "
      <strong>"standing"</strong>
      " is ordinary, unless you write protected or rejected."
    </li>
    <li>
      "A row for something already entered corrects it, and a blank cell leaves that detail alone. An entered sheet never moves, and a name never changes its type."
    </li>
    <li>
      "A new sheet goes to wherever the type of its species' name is, or to the species that bears that new pairing. Otherwise the sheets with the same genus and epithet make a new species, in the genus that holds the type of the first word, or else in a new one. With anything else, such as “Velmora sp.”, a sheet is unsorted. The cell only groups sheets, and names nothing."
    </li>
    <li>
      "Between tabs, as in pasted cells, a ditto mark (\") is kept as typed, and isn't filled in from above. The preview names each row that has a cell of several lines, since a stray quote may have run other rows into it."
    </li>
    <li>
      "You see a preview first. Nothing is imported while a row is bad, and one Undo takes it all back."
    </li>
    <li>
      "File also downloads both tables, with the name that each sheet's species now bears, the names that it's the type of, and each name's status and accepted name. A cell that would run as a formula or lose its zeros gets a ' before it, which an import takes off."
    </li>
  </ul>
}
