// A published name of a genus or a species.
import json { Json }
import ./dates { Published }
import ./specimens { SpecimenId }

pub type NameId = distinct Int

// A genus's name has no epithet. A species' name has the genus that it was published in.
pub data Spelling { genus: Text, epithet: Text? = none }

pub type Standing = ordinary | protected | rejected

// All that can be corrected after a name has been entered, which leaves out its type.
pub data Citation {
  spelling: Spelling,
  author: Text,
  date: Published,
  standing: Standing = :ordinary,
}

pub data Name {
  key id: NameId,
  type_specimen: SpecimenId,
  spelling: Spelling,
  author: Text,
  date: Published,
  standing: Standing,
}

pub Name is Json

pub fn Name.new(id: NameId, type_specimen: SpecimenId, take citation: Citation) -> Name {
  Citation { spelling, author, date, standing } = take citation
  Name { id, type_specimen, spelling, author, date, standing }
}

pub fn Name.is_genus(self) -> Bool { @spelling.epithet is none }

// Whether the two are one epithet with one type, published in two genera.
pub fn Name.is_pairing_of(self, other: Name) -> Bool {
  not @is_genus()
    and @type_specimen == other.type_specimen
    and @spelling.epithet == other.spelling.epithet
}

// The author and the date, as in "Ashby, 1798".
pub fn Name.credit(self) -> Text { "{@author}, {@date.as_cited()}" }

pub fn Name.cited(self) -> Text {
  "{@spelling.text()} {@credit()}{if @standing == :protected { " (protected)" } else { "" }}"
}

// Who first published the epithet, which is Dray in both "Dray" and "(Dray) Merrow".
pub fn Name.first_author(self) -> Str {
  if @author.strip_prefix("(") is some(rest) { rest.cut(')').0 } else { @author }
}

pub fn Spelling.text(self) -> Text {
  if @epithet is some(epithet) { "{@genus} {epithet}" } else { @genus }
}

// Reads one word as a genus and two as a species, and gives them their usual capitals.
pub fn Spelling.parse(text: Str) -> Spelling? {
  lower = text.lower_ascii()
  words = lower.split(' ').list().filter(word => not word.is_empty())
  if not words.all(word => is_latin(word)) { return none }
  match words {
    [genus] => Spelling { genus: capitalized(genus) }
    [genus, epithet] => Spelling { genus: capitalized(genus), epithet }
    else => none
  }
}

fn is_latin(word: Str) -> Bool {
  word.split('-').all(part => not part.is_empty() and part.bytes.all(c => c is 'a'..='z'))
}

fn capitalized(word: Str) -> Text { word[..1].upper_ascii() + word[1..] }
