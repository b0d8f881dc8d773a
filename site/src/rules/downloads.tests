import csv
import ./example { lanternworts }
import ./helpers { citation, sheet_id, split, transferred, with_sheets }
import ./specimens { Sheet }
import ./names

// Each row's cells, whether or not they were written in quotes.
fn rows_of(text: Str) -> List<Text> { csv.rows(text, ',').map(cells => cells.join(",")) }

test "the specimens' table has the name that each species now bears" {
  it = split(transferred(lanternworts(), "Varga 19", "Ashby 12"), ["Ito 145", "Ito 152"])
  expect rows_of(specimens_table(it)) == [
    "label,locality,folder,species,type of",
    "Ashby 12,Sarn Harbour,Velmora aurea,Velmora aurea,Velmora; Velmora aurea",
    "Merrow 77,Gannet Sound,Velmora aurea,Velmora aurea,Velmora flavida",
    "Okoro 310,Sarn Harbour,Velmora aurea,Velmora aurea,",
    "Ito 145,Hollow Tarn,Velmora aurea,,",
    "Lund 204,Whin Moor,Velmora serrata,Velmora serrata,Velmora serrata",
    "Okoro 96,Whin Moor,Velmora serrata,Velmora serrata,",
    "Pardoe 51,Little Sarn,Velmora dentata,Velmora dentata,Velmora dentata",
    "Sayle 8,Little Sarn,Velmora dentata,Velmora dentata,",
    "Ito 152,Hollow Tarn,Velmora dentata,,",
    "Merrow 90,Mount Ebb,Velmora montana,Velmora montana,Velmora montana",
    "Dray 3,Fell End,Quillaria rosea,Quillaria rosea,Quillaria; Quillaria rosea; Velmora rosea",
    "Varga 41,Otter Beck,Quillaria rosea,Quillaria rosea,",
    "Ito 88,Fell End,Quillaria rosea,Quillaria rosea,",
    "Varga 19,Abbey Wood,Quillaria elegans,Velmora elegans,Quillaria elegans",
    "Pardoe 66,Abbey Wood,Quillaria elegans,Velmora elegans,Quillaria obscura",
    "Dray 27,North Scar,Quillaria montana,Quillaria montana,Quillaria montana",
    "Sayle 130,North Scar,Quillaria montana,Quillaria montana,Brumella; Brumella nivalis",
    "Fenn 1,Otter Beck,Velmora cordata,,Velmora cordata",
    "Okoro 402,Mount Ebb,,,",
  ]
}

test "the names' table has each name's status and accepted name" {
  expect rows_of(names_table(transferred(lanternworts(), "Varga 19", "Ashby 12"))) == [
    "name,author,date,standing,type,status,accepted name",
    "Velmora,Ashby,1798,ordinary,Ashby 12,accepted,Velmora",
    "Quillaria,Dray,1836,ordinary,Dray 3,accepted,Quillaria",
    "Brumella,Sayle,1902,ordinary,Sayle 130,synonym,Quillaria",
    "Velmora aurea,Ashby,1798,ordinary,Ashby 12,accepted,Velmora aurea",
    "Velmora flavida,Merrow,1862,ordinary,Merrow 77,synonym,Velmora aurea",
    "Velmora serrata,Lund,1843,ordinary,Lund 204,accepted,Velmora serrata",
    "Velmora dentata,Pardoe,1843,ordinary,Pardoe 51,accepted,Velmora dentata",
    "Velmora montana,Merrow,1871,ordinary,Merrow 90,accepted,Velmora montana",
    "Velmora cordata,Fenn,1811,ordinary,Fenn 1,unplaced,",
    "Quillaria rosea,Dray,1836,ordinary,Dray 3,accepted,Quillaria rosea",
    "Velmora rosea,(Dray) Merrow,1865,ordinary,Dray 3,synonym,Quillaria rosea",
    "Quillaria elegans,Varga,1889,protected,Varga 19,synonym,Velmora elegans",
    "Quillaria obscura,Pardoe,1851,ordinary,Pardoe 66,synonym,Velmora elegans",
    "Quillaria montana,Dray,1840,ordinary,Dray 27,accepted,Quillaria montana",
    "Brumella nivalis,Sayle,1902,ordinary,Sayle 130,synonym,Quillaria montana",
  ]
}

test "a type's names are in alphabetical order, and a date is written as it's typed" {
  var it = with_sheets(["007"])
  it.add_name(citation("Bela alba", "1843-05"), sheet_id(it, "007"))
  it.add_name(citation("Arda nana", "1950-05-21"), sheet_id(it, "007"))
  expect csv.rows(specimens_table(it), ',')[1] == ["'007", "", "", "", "Arda nana; Bela alba"]
  expect csv.rows(names_table(it), ',').map(row => row[2]) == ["date", "1843-05", "1950-05-21"]
}

test "no cell starts as a formula does" {
  formula = each("=1+1", "+SUM(A1)", "-A1", "@A1")
  var it = Revision()
  id = it.add_specimen(Sheet { label: formula, locality: formula, folder: formula })
  it.add_name(names.Citation { ..citation("Arda", "1800"), author: formula }, id)
  marked = "'{formula}"
  expect csv.rows(specimens_table(it), ',')[1] == [marked, marked, marked, "", "Arda"]
  expect csv.rows(names_table(it), ',')[1]
    == ["Arda", marked, "1800", "ordinary", marked, "unplaced", ""]
}

expect specimens_table(Revision()) == "\u{feff}label,locality,folder,species,type of\r\n"
