// A published name of a genus or a species.
import json { Json }
import ./dates { Published }
import ./specimens { SpecimenId }
import ./texts

pub type NameId = distinct Int

// A genus's name has no epithet. A species' name has the genus that it was published in.
pub data Spelling { genus: Text, epithet: Text? = none }

pub type Standing = ordinary | protected | rejected

// All that can be corrected after a name has been entered, which leaves out its type.
pub data Citation {
  spelling: Spelling,
  author: Text,
  date: Published,
  standing: Standing = :ordinary,
}

pub data Name {
  key id: NameId,
  type_specimen: SpecimenId,
  spelling: Spelling,
  author: Text,
  date: Published,
  standing: Standing,
}

pub Name is Json

// A genus's name is corrected from one word to another, and its species' names follow.
pub data Respelling { from: Text, to: Text }

pub fn Name.new(id: NameId, type_specimen: SpecimenId, take citation: Citation) -> Name {
  Citation { spelling, author, date, standing } = take citation
  Name { id, type_specimen, spelling, author, date, standing }
}

pub spec fn Name.is_cited_as(self, citation: Citation) -> Bool {
  @spelling == citation.spelling
    and @author == citation.author
    and @date == citation.date
    and @standing == citation.standing
}

pub fn Name.is_genus(self) -> Bool { @spelling.epithet is none }

// Whether the two are one epithet with one type, published in two genera.
pub fn Name.is_pairing_of(self, other: Name) -> Bool {
  not @is_genus()
    and @type_specimen == other.type_specimen
    and @spelling.epithet == other.spelling.epithet
}

// The author and the date, as in "Ashby, 1798".
pub fn Name.credit(self) -> Text { "{@author}, {@date.as_cited()}" }

pub fn Name.cited(self) -> Text {
  "{@spelling.text()} {@credit()}{if @standing == :protected { " (protected)" } else { "" }}"
}

// Who first published the epithet, which is Dray in both "Dray" and "(Dray) Merrow".
pub fn Name.first_author(self) -> Str {
  if @author.strip_prefix("(") is some(rest) { rest.cut(')').0 } else { @author }
}

pub fn Spelling.text(self) -> Text {
  if @epithet is some(epithet) { "{@genus} {epithet}" } else { @genus }
}

// Whether it's written as `parse` would write it.
pub fn Spelling.is_well_formed(self) -> Bool {
  if @epithet is some(epithet) and not is_latin(epithet) { return false }
  @genus.size > 0 and @genus[0] is 'A'..='Z' and has_latin_tail(@genus)
}

// So names can be compared by `==`, and two that differ never look like one name.
pub proof fn different_spellings_read_differently(one: Spelling, other: Spelling) {
  require one.is_well_formed() and other.is_well_formed()
  claim if one.text().equals_no_case_ascii(other.text()) { one == other }
}

// Reads one word as a genus and two as a species, and gives them their usual capitals.
pub fn Spelling.parse(text: Str) -> Spelling? {
  claim if result is some(spelling) { spelling.is_well_formed() }

  words = texts.name_words(text)
  if not words.all(word => is_latin(word)) { return none }
  match words {
    [genus] => Spelling { genus: capitalized(genus) }
    [genus, epithet] => Spelling { genus: capitalized(genus), epithet }
    else => none
  }
}

// None unless both are names of genera, and they differ.
pub fn Respelling.between(was: Spelling, now: Spelling) -> Respelling? {
  if was.epithet is not none or now.epithet is not none or was == now { return none }
  Respelling { from: was.genus, to: now.genus }
}

pub fn Respelling.applied_to(self, spelling: Spelling) -> Spelling {
  if spelling.genus == @from { Spelling { ..spelling, genus: @to } } else { spelling }
}

fn is_latin(word: Str) -> Bool {
  word.size > 0 and word[0] is 'a'..='z' and has_latin_tail(word)
}

// After its first letter, a word has small letters, and perhaps a hyphen between two of them.
fn has_latin_tail(word: Str) -> Bool {
  every at in 1..word.size {
    word[at] is 'a'..='z' or (word[at] == '-' and word[at - 1] != '-' and at < word.size - 1)
  }
}

fn capitalized(word: Str) -> Text { word[..1].upper_ascii() + word[1..] }
