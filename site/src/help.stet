// The rule in a botanist's words, and some moves that show it at work.
import icons { Icon }
import widgets/dialog
import widgets/shortcuts
import ./keys

pub view Help(on.close) {
  <dialog.Dialog class="help" aria-label="How it works" on.close={on.close()}>
    <div class="row">
      <h2>"How it works"</h2>
      <button class="ghost icon end" aria-label="Close" on.click={on.close()}>
        <Icon name={icons.x}/>
      </button>
    </div>
    <p>
      "You decide which plants belong together, and the rule decides what they're called. Drag a sheet, or click several and drag them together. Drag a species or a genus by its heading."
    </p>
    <div class="columns" style.--column-width="17rem" style.--gap="28px">
      <Rule/>
      <ThingsToTry/>
    </div>
  </dialog.Dialog>
}

view Rule() {
  <div>
    <h3>"The rule"</h3>
    <ol>
      <li>
        "Each name is tied for good to one specimen, its "
        <strong>"type"</strong>
        ". A group can only take a name whose type it holds. The darker tags are the names of genera."
      </li>
      <li>
        "A name isn't "
        <strong>"eligible"</strong>
        " if it's rejected, or if its epithet is already taken in that genus."
      </li>
      <li>
        "A "
        <strong>"protected"</strong>
        " name beats any ordinary one. Otherwise the "
        <strong>"oldest"</strong>
        " wins, and the rest are its synonyms (=)."
      </li>
      <li>"If the dates " <strong>"tie"</strong> ", you choose."</li>
      <li>
        "A species pairs the winning epithet with the name of its genus. A pairing that nobody has published is marked "
        <strong>"comb. nov."</strong>
      </li>
      <li>
        "A name is "
        <strong>"unplaced"</strong>
        " (?) while its type is unsorted, or is in a group that has no name."
      </li>
    </ol>
    <p class="muted">
      "This is much simpler than the real Code of nomenclature, and the example is made up."
    </p>
  </div>
}

view ThingsToTry() {
  <div>
    <h3>"To try in the example"</h3>
    <ul>
      <li>"Fenn 1 looks just like " <i>"Quillaria rosea"</i> ". What happens if you agree?"</li>
      <li>"Ito 145 and Ito 152 match each other, and nothing else. Make them a species."</li>
      <li>"Can you tell " <i>"serrata"</i> " from " <i>"dentata"</i> "? If not, lump them."</li>
      <li>"Move Dray 3 into " <i>"Velmora"</i> ", and watch the genus that it leaves."</li>
    </ul>
    <h3>"Keys"</h3>
    <shortcuts.Sheet commands={keys.commands}/>
  </div>
}
