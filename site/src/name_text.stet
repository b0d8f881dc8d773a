// Names as they're set in print.
import icons { Icon }
import ./rules/names { Name }
import ./rules/taxa { Taxon }

pub view Cited(name: Name) {
  <i>{name.spelling.text()}</i>
  " "
  <span class="credit">{name.credit()}</span>
  if name.standing == :protected { " " <Protected/> }
}

pub view Title(taxon: Taxon) {
  if taxon.outcome is :named(accepted) {
    <i>{taxon.title()}</i>
    " "
    <span class="credit">{accepted.credit()}</span>
    if (accepted.entered else accepted.winner).standing == :protected { " " <Protected/> }
  } else {
    <span class="nameless">{taxon.title()}</span>
  }
}

view Protected() {
  <span class="protected"><Icon name={icons.shield_check}/>"protected"</span>
}
