// The checklist, as the lines that it's printed in. Each name is given one line, and the lines are
// then only sorted, which is why none can be lost or repeated.
import ./names { Name, Spelling }
import ./revision { Revision }
import ./specimens { Group }
import ./status { Status, status }
import ./taxa { Taxon }

// A heading stands for a group whose name isn't one that was entered.
pub type Line = name(Name, Status) | heading(Taxon)

pub data Totals { accepted: Int, synonyms: Int, unplaced: Int }

// Genera go in alphabetical order, each followed by its species, with the unnamed after the named.
// Synonyms follow their accepted name, oldest first, and the unplaced names come last.
data Position {
  is_unplaced: Bool = false,
  path: List<(Bool, Text)> = [],
  is_synonym: Bool = false,
  date: Int = 0,
  spelling: Text = "",
}

Position is Ordered

pub fn lines(revision: Revision) -> List<Line> {
  // Every entered name appears exactly once, with its own status, and no other name appears.
  claim every name in revision.names { result.count(line => line.entered() == name) == 1 }
  claim every line in result {
    if line is :name(name, given) { revision.names.has(name) and given == status(revision, name) }
  }

  names = revision.names.map(name => Line.name(name, status(revision, name)))
  unlisted = taxa.all(revision).filter(it => not it.is_named() or it.new_pairing() is not none)
  in_order(revision, names + unlisted.map(taxon => Line.heading(taxon)))
}

// A position is slow to work out, so that's done once for each line and not at each comparison.
fn in_order(revision: Revision, listed: [Line]) -> List<Line> {
  claim is_permutation(result, listed)

  placed = listed.map(line => (position(revision, line), line))
  placed.sorted_by(pair => pair.0).map(pair => pair.1)
}

fn position(revision: Revision, line: Line) -> Position {
  match line {
    :heading(taxon) => Position { path: path_to(revision, taxon.group) }
    :name(name, :unplaced(_)) => Position { is_unplaced: true, spelling: name.spelling.text() }
    :name(name, :accepted) => Position { path: named_path(name.spelling) }
    :name(name, :synonym(of, _)) => Position {
      path: named_path(of),
      is_synonym: true,
      date: name.date.earliest(),
      spelling: name.spelling.text(),
    }
  }
}

// The titles of a group's genus and of the group, each after whether it's unnamed.
fn path_to(revision: Revision, group: Group) -> List<(Bool, Text)> {
  groups: List<Group> = if revision.parent(group) is some(genus) { [genus, group] } else { [group] }
  groups.map(step => taxa.taxon(revision, step)).map(it => (not it.is_named(), it.title()))
}

fn named_path(spelling: Spelling) -> List<(Bool, Text)> {
  if spelling.epithet is none { return [(false, spelling.genus)] }
  [(false, spelling.genus), (false, spelling.text())]
}

pub fn Line.entered(self) -> Name? {
  if self is :name(name, _) { name } else { none }
}

pub fn Line.is_unplaced(self) -> Bool { self is :name(_, :unplaced(_)) }

pub fn Line.is_genus(self) -> Bool {
  match self {
    :name(name, _) => name.is_genus()
    :heading(taxon) => taxon.group is :genus(_)
  }
}

pub fn totals(listed: [Line]) -> Totals {
  Totals {
    accepted: listed.count(line => line is :name(_, :accepted)),
    synonyms: listed.count(line => line is :name(_, :synonym(_, _))),
    unplaced: listed.count(line => line.is_unplaced()),
  }
}

// The line as plain text, indented by its rank.
pub fn Line.text(self) -> Text {
  indent = if @is_genus() { "" } else { "  " }
  match self {
    :heading(taxon) if taxon.new_pairing() is some(pairing) =>
      "{indent}{taxon.title()} {pairing.credit()}"
    :heading(taxon) => "{indent}{taxon.title()}"
    :name(name, :accepted) => "{indent}{name.cited()}"
    :name(name, fate) if fate is :unplaced(_) => "? {name.cited()} [{fate.note()}]"
    :name(name, fate) => "{indent}  = {name.cited()} [{fate.note()}]"
  }
}
