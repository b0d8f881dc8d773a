// Random tables are imported into random revisions, and the plain model says what should come of
// it.
import json
import random
import ./downloads
import ./helpers { citation, expect_no_change, previewed }
import ./model { PlainRow, World }
import ./names { Citation }
import ./revision { Revision }
import ./specimens { Sheet }
import ./spreadsheet
import ./taxa
import ./texts
import ./worlds { epithets, genus_words, random_name, random_world, revision_of }
import ./dates
import ./example

// All that the botanist can see of a revision, whatever its ids are.
fn described(revision: Revision) -> List<Text> {
  groups =
    taxa.all(revision).map(it => "{it.title()}: {it.members.map(m => m.sheet.label).join(" ")}")
  groups.sorted() + [downloads.specimens_table(revision), downloads.names_table(revision)]
}

fn expect_import(before: World, text: Str, expected: World, added: Int, corrected: Int) {
  start = revision_of(before)
  it = previewed(start, [text])
  after = it.after else panic("no row is bad")
  expect described(after) == described(revision_of(expected))
  expect after.choices == start.choices
  expect (it.added(), it.corrected().size) == (added, corrected)
  expect it.unchanged() == text.lines().size - 1 - added - corrected
  expect it.left_unsorted
    == expected.sheets[before.sheets.size..].count(sheet => sheet.place is none)
  for again in [text, downloads.specimens_table(after), downloads.names_table(after)] {
    expect_no_change(after, again)
  }
}

fn random_cell(edit dice: random.Rng) -> Text {
  genus = (genus_words + ["Dora"])[dice.below(4)]
  "{genus} {(epithets + ["vera", "sp.", ""])[dice.below(6)]}".trim()
}

test "a table of specimens does what the plain model does, and only once" (seed: u32) {
  set_time_limit(120s)
  world = random_world(seed)
  var dice = random.new(~seed), rows = List<PlainRow>()
  for sheet in 0..world.sheets.size + dice.below(12) {
    is_new = sheet >= world.sheets.size
    if not is_new and dice.below(2) == 0 { continue }
    folder = if dice.below(2) == 0 { "" } else { random_cell(edit dice) }
    row = PlainRow { sheet, folder, species: random_cell(edit dice) }
    rows.insert(if is_new { rows.size } else { dice.below(rows.size + 1) }, row)
  }

  lines = rows.map(it => {
    "{if dice.below(2) == 0 { it.species } else { it.species.upper_ascii() }},{it.sheet},{it.folder}\n"
  })

  expected = world.with_rows(rows)
  corrected = range_of(world.sheets.size).count(at => world.sheets[at] != expected.sheets[at])
  added = expected.sheets.size - world.sheets.size
  expect_import(world, "species,label,folder\n" + lines.join(""), expected, added, corrected)
}

fn range_of(size: Int) -> List<Int> { List.filled_by(size, at => at) }

test "a table of names does what the plain model does, and only once" (seed: u32) {
  set_time_limit(120s)
  world = random_world(seed)
  var dice = random.new(~seed), expected = copy world, text = "name;author;date;standing;type\n"
  for genus in genus_words {
    for epithet in epithets + [""] {
      if dice.below(2) == 0 { continue }
      sheet = dice.below(world.sheets.size)
      name = random_name(edit dice, genus, epithet, sheet)
      at = world.names.find_where(it => it.text() == name.text()) else {
        expected.names.push(name)
        text += "{name.text()};Ashby;{name.date};{name.standing.name};{sheet}\n"
        continue
      }

      if dice.below(2) == 0 {
        expected.names[at].date = name.date
        text += "{name.text()};;{name.date}\n"
      } else {
        expected.names[at].standing = name.standing
        text += "{name.text()};Ashby;;{name.standing.name};{world.names[at].sheet}\n"
      }
    }
  }

  corrected = range_of(world.names.size).count(at => world.names[at] != expected.names[at])
  expect_import(world, text, expected, expected.names.size - world.names.size, corrected)
}

// A file that was edited by hand can have any text in a locality, a folder or an author.
test "a download changes nothing, whatever its cells say" (
  sheets: List<Sheet>,
  author: Text,
  date: dates.Published,
) {
  var it = Revision()
  for sheet in sheets {
    is_taken = it.specimens.any(other => texts.read_alike(other.sheet.label, sheet.label))
    if not sheet.is_labeled() or is_taken { continue }
    id = it.add_specimen(sheet)
    if it.names.is_empty() {
      it.add_name(Citation { ..citation("Arda", "1800"), author, date }, id)
    }
  }

  expect_no_change(it, downloads.specimens_table(it))
  expect_no_change(it, downloads.names_table(it))
}

test "any cells are imported once, into a revision that can be saved" (
  rows: List<(Text, Text, Text)>,
) {
  text = spreadsheet.write(["label", "locality", "folder"], rows.map(it => [it.0, it.1, it.2]))
  after = previewed(example.lanternworts(), [text]).after else return
  expect json.try_decode<Revision>(json.encode(after)) == after
  expect_no_change(after, text)
}
