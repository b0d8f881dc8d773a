import json
import ./example { lanternworts }
import ./helpers { citation, named, sheet_id, species_of, split, transferred }

test "any sheet that the form accepts can be saved, read back and made a type" (typed: Sheet) {
  sheet = tidied(typed, Revision()) catch _ {
    expect typed.label.char_list().all(it => {
      it is ' ' | '\u{2800}' or not unicode.is_printable(it) or unicode.is_default_ignorable(it)
    })

    return
  }

  var revision = Revision()
  id = revision.add_specimen(sheet)
  expect json.try_decode<Revision>(json.encode(revision)) == revision
  expect NameDraft { type_label: sheet.label }.type_in(revision).id == id
}

expect tidied(Sheet { label: "\u{a0}Ito 1\t" }, Revision()).label == "Ito 1"

test "a folder is kept as it's typed, unless it spells a name or a pairing that could come up" {
  first = each("Velmora", "quillaria", "Box", "NY")
  second = each("", "aurea", "ELEGANS", "A", "NY", "sp. B")
  typed = "{first} {second}".trim()
  is_a_name = first is "Velmora" | "quillaria" and second is "" | "aurea" | "ELEGANS"
  sheet = Sheet { label: "Ito 1", folder: " " + typed.replace(" ", each(" ", "  ")) }
  expect tidied(sheet, lanternworts()).folder
    == if is_a_name { typed[..1].upper_ascii() + typed[1..].lower_ascii() } else { typed }
}

test "the form for a contested pairing starts with the type of the name that it's based on" {
  var it = transferred(split(lanternworts(), ["Ito 145", "Ito 152"]), "Varga 19", "Ashby 12")
  it.add_name(citation("Brumella elegans", "1950"), sheet_id(it, "Ito 152"))
  contested = taxa.taxon(it, species_of(it, "Ito 145"))
  expect contested.outcome is :contested(_, _)
  expect NameDraft.for_taxon(it, contested, 2027).type_label == "Ito 152"
}

test "a name that's opened for editing and saved untouched is the same name" {
  var it = lanternworts()
  cited = citation("Velmora uva-ursi", each("0999", "1843-05", "1844-02-29"), each(Standing.all))
  it.add_name(cited, sheet_id(it, "Ito 88"))
  expect NameDraft.of_name(it, named(it, "Velmora uva-ursi")).citation() == cited
}
