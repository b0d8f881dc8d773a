// The checklist, and the new pairings that it calls for.
import ./desk
import ./name_text { Cited, Title }
import ./rules/checklist { Line }
import ./rules/naming { Accepted }

pub view Checklist() {
  live lines = checklist.lines(desk.revision)
  live totals = checklist.totals(@lines)

  if @lines.is_empty() {
    <p class="empty">"The checklist fills up as you enter names and group specimens."</p>
    return
  }

  <p class="totals">
    <strong>"{desk.revision.names.size.with_noun("name", "names")} entered: "</strong>
    "{@totals.accepted} accepted, {@totals.synonyms.with_noun("synonym", "synonyms")}, {@totals.unplaced} unplaced"
  </p>
  <Lines lines={@lines.filter(line => not line.is_unplaced())}/>
  if @totals.unplaced > 0 {
    <h3>"Unplaced names"</h3>
    <Lines lines={@lines.filter(line => line.is_unplaced())}/>
  }
}

view Lines(lines: [Line]) {
  <ul class="checklist">
    for at, line in lines key at {
      <li
        class.of-genus={line.is_genus()}
        class.synonym={line is :name(_, :synonym(_, _))}
        class.unplaced={line.is_unplaced()}
      >
        match line {
          :heading(taxon) => <mark><Title taxon={taxon}/></mark>
          :name(name, :accepted) => <Cited name={name}/>
          :name(name, fate) => {
            "{fate.sign()} " <Cited name={name}/> <small>" · {fate.note()}"</small>
          }
        }
      </li>
    }
  </ul>
}

pub view Pairings() {
  if desk.pairings.is_empty() {
    <p class="empty">
      "There are no new pairings. One is needed when a species ends up in a genus that its epithet was never published in."
    </p>
    return
  }

  <p class="muted">
    "These pairings of genus and epithet would have to be published. Each keeps the type and the priority of the name that it's based on."
  </p>
  <ol class="pairings">
    for pairing in desk.pairings key pairing.winner.id { <Pairing pairing={pairing}/> }
  </ol>
}

view Pairing(pairing: Accepted) {
  specimen = desk.revision.specimen(pairing.winner.type_specimen) else return

  <li>
    <p class="new-name"><i>{pairing.spelling.text()}</i> " {pairing.credit()}"</p>
    <p>"Based on " <Cited name={pairing.winner}/></p>
    <p class="muted">"Type: {specimen.sheet.cited()}"</p>
  </li>
}
