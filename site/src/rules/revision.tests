import unicode
import ./example { lanternworts }
import ./helpers { citation, marked, named, respelled, sheet_id, species_of, with_sheets }
import ./lookup { LabelIndex }
import ./naming

test "two specimens can't share a label" {
  var revision = with_sheets(["Ito 1", "Ito 2"])
  second = sheet_id(revision, "Ito 2")
  expect revision.add_specimen(Sheet { label: "ITO 1" }) fails Refusal.label_taken
  expect revision.correct_specimen(second, Sheet { label: "Ito 1" }) fails Refusal.label_taken
  revision.correct_specimen(second, Sheet { label: "Ito 2", locality: "Fell End" })
  expect revision.specimens.map(it => it.sheet.locality) == ["", "Fell End"]
}

// Some ways of typing one label, or of pasting it.
fn disguised(label: Str) -> Text {
  cased = each(label, unicode.upper(label), unicode.lower(label))
  accented = each(unicode.nfc(cased), unicode.nfd(cased))
  accented.replace(" ", each(" ", "  ", "\u{a0}", "\u{202f}", " \u{200b}", "\u{ad} "))
}

fn expect_finds(revision: Revision, label: Str, id: SpecimenId) {
  expect lookup.by_label(revision.specimens, label)?.id == id
  expect LabelIndex(revision.specimens).find(label)?.id == id
}

test "a label is the same label however it's typed" {
  var revision = with_sheets(["Émile Müller 7", "Emile Muller 7", "Émile Müller7"])
  (first, second) = (revision.specimens[0].id, revision.specimens[1].id)
  label = disguised("Émile Müller 7")
  expect revision.add_specimen(Sheet { label }) fails Refusal.label_taken
  expect revision.correct_specimen(second, Sheet { label }) fails Refusal.label_taken
  expect revision.add_specimens([Sheet { label }]) fails Refusal.label_taken
  expect_finds(revision, label, first)
  expect revision.correct_specimen(first, Sheet { label }) succeeds
}

test "an older save with two labels that read alike still reads, and each sheet can be edited" {
  text = json.encode(with_sheets(["Émile 1", "Other"])).replace("Other", "émile 1")
  var revision = json.decode<Revision>(text)
  for specimen in copy revision.specimens {
    expect_finds(revision, specimen.sheet.label, specimen.id)
    revision.correct_specimen(specimen.id, Sheet { ..specimen.sheet, locality: "Fell End" })
  }
}

test "adding several sheets at once is adding each in turn, or else none" {
  labels = [each("Ito 2", "ITO 1", "Émile 1"), each("Ito 3", "ito  2", "émile 1")]
  var together = with_sheets(["Ito 1"]), in_turn = with_sheets(["Ito 1"])
  sheets = labels.map(label => Sheet { label })
  ids = sheets.map(it => in_turn.add_specimen(it)) catch _ {
    expect together.add_specimens(sheets) fails Refusal.label_taken
    expect together == with_sheets(["Ito 1"])
    return
  }

  expect together.add_specimens(sheets) == ids
  expect together == in_turn
}

test "a name can't be entered twice, or without its type" {
  var revision = with_sheets(["Ito 1"])
  sheet = sheet_id(revision, "Ito 1")
  revision.add_name(citation("Velmora alba", "1800"), sheet)
  revision.add_name(citation("Velmora rubra", "1810"), sheet)
  rubra = named(revision, "Velmora rubra").id
  expect revision.add_name(citation("velmora ALBA", "1900"), sheet) fails Refusal.name_taken
  expect revision.correct_name(rubra, citation("Velmora alba", "1810")) fails Refusal.name_taken
  expect revision.add_name(citation("Velmora nana", "1900"), SpecimenId(99)) fails Refusal.missing
}

// The spelling of each name that's different in any way.
fn altered(before: Revision, after: Revision) -> List<Text> {
  after.names.filter(it => not before.names.has(it)).map(it => it.spelling.text())
}

test "a genus's new word goes to just the species names that begin with its old one" {
  var before = marked(lanternworts(), "Quillaria obscura", :rejected)
  for (spelling, label) in [
    ("Quillaria vaga", "Okoro 402"),
    ("Quillariana", "Ito 88"),
    ("Quillariana alba", "Ito 88"),
    ("Velmora quillaria", "Ito 145"),
    ("Quilaria nana", "Ito 152"),
  ] {
    before.add_name(citation(spelling, "1950"), sheet_id(before, label))
  }

  after = respelled(before, "Quillaria", "Quilaria")
  expect altered(before, after) == [
    "Quilaria", "Quilaria rosea", "Quilaria elegans", "Quilaria obscura", "Quilaria montana",
    "Quilaria vaga",
  ]
  expect json.encode(after)
    == json.encode(before).replace(`"genus":"Quillaria"`, `"genus":"Quilaria"`)
}

test "no other correction respells another name" {
  (was, now) = each(
    ("Velmora aurea", "Welmora aurea"),
    ("Velmora aurea", "Welmora"),
    ("Velmora", "Welmora alba"),
    ("Velmora", "Velmora alba"),
  )
  expect altered(lanternworts(), respelled(lanternworts(), was, now)) == [now]
}

test "a genus isn't respelled at all if it, or one of its species, would repeat a name" {
  var it = lanternworts()
  it.add_name(citation("Quilaria montana", "1950"), sheet_id(it, each("Dray 27", "Ito 145")))
  (before, quillaria) = (copy it, named(it, "Quillaria").id)
  (was, now) = (named(it, "Quillaria montana").spelling, named(it, "Quilaria montana").spelling)
  expect it.correct_name(quillaria, citation("Quilaria", "1836")) fails Refusal.respelling_taken(
    was, now,
  )
  expect it.correct_name(quillaria, citation("Velmora", "1836")) fails Refusal.name_taken
  expect it == before
}

test "a type can't be removed while its name is there" {
  var revision = with_sheets(["Ito 1"])
  sheet = sheet_id(revision, "Ito 1")
  revision.add_name(citation("Velmora alba", "1800"), sheet)
  expect revision.remove_specimen(sheet) fails Refusal.is_a_type
  revision.remove_name(named(revision, "Velmora alba").id)
  revision.remove_specimen(sheet)
  expect revision.specimens.is_empty()
}

test "a second choice on a tie replaces the first, and leaves other ties alone" {
  var revision = Revision()
  (a, b, c) = (NameId(1), NameId(2), NameId(3))
  revision.choose(a, [a, c])
  revision.choose(a, [a, b])
  revision.choose(b, [a, b])
  expect revision.choices == [Choice { chosen: a, over: c }, Choice { chosen: b, over: a }]
}

test "choosing a third name leaves the choice between the other two" {
  var revision = Revision()
  (a, b, c) = (NameId(1), NameId(2), NameId(3))
  revision.choose(a, [a, b])
  revision.choose(c, [a, b, c])
  expect revision.choices.size == 3 and revision.choices.has(Choice { chosen: a, over: b })
}

test "a file in which a name has lost its type doesn't read" {
  var revision = with_sheets(["Ito 1"])
  revision.add_name(citation("Velmora alba", "1800-05"), sheet_id(revision, "Ito 1"))
  text = json.encode(revision)
  expect json.try_decode<Revision>(text) == revision
  expect json.try_decode<Revision>(text.replace(`"type_specimen":1`, `"type_specimen":0`)) is none
}

// Whether the example's file still reads once someone has edited it.
fn reads_with(was: Str, now: Str) -> Bool {
  text = json.encode(lanternworts())
  expect text.contains(was)
  json.try_decode<Revision>(text.replace(was, now)) is not none
}

test "a file only reads if each specimen has a label of its own" {
  expect reads_with("Merrow 77", each("Ashby 120", "Müller 7"))
  expect not reads_with(
    "Merrow 77",
    each("Ashby 12", "ASHBY 12", "Ashby 12 ", "Okoro 402", "", " "),
  )
}

test "a file only reads if each name is spelled as the form would spell it" {
  expect reads_with(`"flavida"`, `"uva-ursi"`) and reads_with(`"Brumella"`, `"X"`)
  for epithet in ["", "Aurea", "aureA", "aurea ", "aurea minor", "-a", "a-", "a--b", "é"] {
    expect not reads_with(`"flavida"`, json.encode(epithet))
  }

  for genus in ["", "velmora", "VELMORA", "Velmora ", "Velmora aurea"] {
    expect not reads_with(`"Brumella"`, json.encode(genus))
  }
}

test "a file doesn't read if it would reuse an id, or has a species in two genera" {
  expect reads_with(`"next_id":42`, `"next_id":43`)
  expect not reads_with(`"next_id":42`, `"next_id":41`)
  expect not reads_with(`"id":3,`, each(`"id":4,`, `"id":42,`))
  expect not reads_with(`"id":41,`, `"id":40,`)
  expect not reads_with(`"species":8}`, `"species":42}`)
  expect not reads_with(`5,"species":5}},{"id":2,`, `6,"species":5}},{"id":2,`)
}

test "a file with choices both ways between two names doesn't read" {
  it = lanternworts()
  (serrata, dentata) = (named(it, "Velmora serrata").id, named(it, "Velmora dentata").id)
  one_way = json.encode(Choice { chosen: serrata, over: dentata })
  other_way = json.encode(Choice { chosen: dentata, over: serrata })
  expect reads_with(`"rulings":[`, `"rulings":[` + one_way)
  expect not reads_with(`"rulings":[`, `"rulings":[` + "{one_way},{other_way}")
}

// The first version of the page wrote this, before a file's labels, spellings and choices were
// checked.
const first_version: Str = embed "golden/first-version.json"

test "a file from the first version of the page still reads" {
  expect json.encode(json.decode<Revision>(first_version)) == first_version.trim()
}

test "a choice in a file can't settle a tie for a name that's entered later" {
  start = lanternworts()
  early = Choice { chosen: NameId(start.next_id), over: named(start, "Velmora serrata").id }
  text = json.encode(start).replace(`"rulings":[`, `"rulings":[` + json.encode(early))
  var it = json.decode<Revision>(text)
  it.add_name(citation("Velmora nova", "1843"), sheet_id(it, "Okoro 96"))
  expect naming.outcome(it, species_of(it, "Okoro 96")) is :tied(_)
}
