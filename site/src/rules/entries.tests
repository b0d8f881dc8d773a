import json
import ./example { lanternworts }
import ./helpers { citation, with_sheets }

// What's said of each row.
fn verdicts(revision: Revision, rows: [Str]) -> List<Text> {
  judge(revision, spreadsheet.read(rows.join("\n"))).map(entry => {
    said = match entry.verdict {
      :bad(fault) => fault.message()
      :unchanged => "unchanged"
      :new_sheet(sheet, _) => "new {sheet.label}|{sheet.locality}|{sheet.folder}"
      :new_name(it, _) =>
        "new {it.spelling.text()}|{it.author}|{it.date.as_typed()}|{it.standing.name}"
      :corrected_sheet(_, _) | :corrected_name(_, _) => entry.verdict.corrections().join(" ")
    }

    "{entry.row}: {said}"
  })
}

test "each bad row has its number and its reason" {
  expect verdicts(lanternworts(), [
    "name,author,date,type",
    "Velmora alba,Ito,1950,Ito 145",
    "Velmora aurea,Ashby,1798,Okoro 310",
    "",
    "Velmora nana,Ito,21/05/1950,Ito 152",
    "Velmora vera,Ito,1950,Nobody 1",
    "Velmora rubra,Ito,1950,Sayle 8",
    "velmora RUBRA,Ito,1951,Sayle 8",
  ])
    == [
      "2: new Velmora alba|Ito|1950|ordinary",
      "3: Its type is Ashby 12, and that can't be changed.",
      "5: Write the date as 1843, 1843-05 or 1843-05-21.",
      "6: No specimen has the label “Nobody 1”.",
      "7: Row 8 is for the same name.",
      "8: Row 7 is for the same name.",
    ]
}

test "a new name needs all that the form does, and an entered one only what's corrected" {
  expect verdicts(lanternworts(), [
    "name,author,date,type,standing",
    " arda  ALBA , Roe ,1843-05 ,ito  88,PROTECTED",
    "Arda sp.,Roe,1900,Ito 88",
    ",Roe,1900,Ito 88",
    "Arda nana,,1900,Ito 88",
    "Arda vera,Roe,,Ito 88",
    "Arda rubra,Roe,1900,",
    "Arda,Roe,1900,Ito 88,conserved",
    "quillaria ELEGANS,,,,",
    "Velmora, Ashby ,1798,ASHBY 12,Ordinary",
    "Velmora flavida,Merrow f.,1862-03,,rejected",
    "Velmora aurea,,1798-13",
    "Velmora serrata,,,Nobody 1",
    "velmora serrata",
  ])
    == [
      "2: new Arda alba|Roe|1843-05|protected",
      "3: {Mistake.bad_spelling.message}",
      "4: {Mistake.bad_spelling.message}",
      "5: Say who published the name.",
      "6: {Mistake.bad_date.message}",
      "7: Give the label of its type specimen.",
      "8: Write the standing as ordinary, protected or rejected.",
      "9: unchanged",
      "10: unchanged",
      "11: Author “Merrow f.”, was “Merrow”. Date “1862-03”, was “1862”. Standing “rejected”, was “ordinary”.",
      "12: {Mistake.bad_date.message}",
      "13: Its type is Lund 204, and that can't be changed.",
      "14: Row 13 is for the same name.",
    ]
}

test "a specimen's cells are tidied, and its label matched, as in the form" {
  expect verdicts(lanternworts(), [
    "label,locality,folder,barcode",
    " Roe 1 , Tor ,velmora  AUREA",
    "\"Roe\n2\",\"Tor,\r\nnorth\",Loan NY",
    "ITO  88,Fell Top,",
    "Ito 145, ,velmora aurea",
    "Okoro 402,,Box 1",
    ",,,007",
    "Émile 1",
    "e\u{301}mile\u{a0}1",
    "Fenn 1",
    "fenn 1",
  ])
    == [
      "2: new Roe 1|Tor|Velmora aurea",
      "3: new Roe 2|Tor, north|Loan NY",
      "4: Locality “Fell Top”, was “Fell End”.",
      "5: unchanged",
      "6: Folder “Box 1”, was blank.",
      "7: Give the specimen's collector and number.",
      "8: Row 9 is for the same label.",
      "9: Row 8 is for the same label.",
      "10: Row 11 is for the same label.",
      "11: Row 10 is for the same label.",
    ]
}

test "a folder that was typed before its name was entered isn't respelled unasked" {
  var it = Revision()
  it.add_name(
    citation("Arda alba", "1800"),
    it.add_specimen(Sheet { label: "A", folder: "arda ALBA" }),
  )
  expect verdicts(it, ["label,locality,folder", "A,Tor,{each("", "arda ALBA", "arda ALBA ")}"])
    == ["2: Locality “Tor”, was blank."]
  expect verdicts(it, ["label,folder", "A,Arda Alba"])
    == ["2: Folder “Arda alba”, was “arda ALBA”."]
}

test "each of an old save's two labels that read alike can have a row, and be a type" {
  it = json.decode<Revision>(
    json.encode(with_sheets(["Émile 1", "Other"])).replace("Other", "émile 1")
  )
  expect verdicts(it, ["label,locality", "Émile 1,", "émile 1,Tor"])
    == ["2: unchanged", "3: Locality “Tor”, was blank."]
  [entry] = judge(it, spreadsheet.read("name,author,date,type\nArda,Roe,1800,émile 1"))
    else panic("there's one row")
  expect entry.verdict is :new_name(_, id) and id == it.specimens[1].id
}
