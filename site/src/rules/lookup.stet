// Finding the sheet whose label someone has typed, in a form or a table.
import unicode
import ./specimens { Specimen }
import ./texts { is_missing, label_key, read_alike }

pub fn by_label(among: [Specimen], typed: Str) -> read Specimen? {
  label = unicode.trim(typed)
  best_match(among, label, it => read_alike(it.sheet.label, label))
}

// Has the sheets grouped by how their labels read, so that it's quick enough for every row of a
// table.
pub type LabelIndex { alike: Map<Text, List<Specimen>> }

pub fn LabelIndex.new(among: [Specimen]) -> LabelIndex {
  claim every typed: Text {
    if result.find(typed) is some(found) { among.has(found) }
  }

  LabelIndex { alike: among.group_by(it => label_key(it.sheet.label)) }
}

pub fn LabelIndex.find(self, typed: Str) -> Specimen? {
  label = unicode.trim(typed)
  best_match(try @alike.get(label_key(label)), label, _ => true)
}

// The rule for both. `is_alike` says whether a sheet's label reads like this one.
fn best_match(among: [Specimen], label: Str, is_alike: fn(Specimen) -> Bool) -> read Specimen? {
  // An old save may have two labels that read alike, and each is found by its own spelling.
  at = among.find_where(it => it.sheet.label.equals_no_case_ascii(label))
    else try among.find_where(is_alike)

  // It may also have a label with nothing to see. Only that very text finds it, and not every
  // missing label, though they all read alike.
  if among[at].sheet.label != label and is_missing(label) { return none }
  among[at]
}
