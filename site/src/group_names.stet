// What's said under a group's heading: why it has no name, any tie, and its other names.
import ./decisions
import ./desk
import ./name_form
import ./name_text { Cited }
import ./rules/names { Name }
import ./rules/naming
import ./rules/status { status }
import ./rules/taxa { Taxon }
import ./rules/ties

pub view GroupNames(taxon: Taxon) {
  live tied: List<Name> = if taxon.outcome is :tied(rivals) { rivals } else { [] }
  live leaders = ties.leaders(desk.revision, taxon.group)
  live others = naming.names_in(desk.revision, taxon.group)
    .filter(name => name.spelling != taxon.outcome.spelling() and not @tied.has(name))
    .sorted_by(name => name.date.earliest())

  if taxon.why_nameless() is some(reason) { <p class="why">{reason}</p> }
  if taxon.outcome is :no_type | :none_eligible | :contested(_, _) {
    <button
      class="small name-it"
      aria-label="Name {taxon.title()}"
      on.click={name_form.enter_for(taxon)}
    >
      "Name it…"
    </button>
  }
  if not @tied.is_empty() {
    <div class="tie">
      for name in @tied {
        <button
          aria-label="Choose {name.spelling.text()}"
          on.click={decisions.settle_tie(taxon.group, name)}
        >
          <span>"Choose " <Cited name={name}/></span>
        </button>
      }
    </div>
  }
  if not @others.is_empty() {
    <ul class="others">
      for name in @others { <OtherName name={name} taxon={taxon}/> }
    </ul>
  }
  if @leaders.size > 1 and @tied.is_empty() {
    <button class="link reopen" on.click={decisions.reopen_tie(@leaders)}>"Reopen the tie"</button>
  }
}

view OtherName(name: Name, taxon: Taxon) {
  live fate = status(desk.revision, name)
  live bar = naming.bar(desk.revision, name, naming.genus_above(desk.revision, taxon.group))

  // Why an unplaced name's group has no name has just been said, so only its own trouble is noted.
  live note: Text? = if @fate is :unplaced(_) { @bar?.note() } else { @fate.note() }

  <li>
    "{@fate.sign()} "
    <Cited name={name}/>
    if @note is some(note) { <small>" · {note}"</small> }
  </li>
}
