// What counts as no text, and what counts as the same text. That depends on what the text is for,
// and texts.tests sets the answers side by side.
//
// Capitals, extra spaces and how an accent was typed never make a difference. A space is any that
// Unicode lists, or a byte order mark. What differs is the effect of an invisible character, such
// as a soft hyphen or a zero-width space:
//
// - In a sheet's label, it's ignored.
// - In a folder's label, it makes another folder. README.md gives that as a limit.
// - In a name, it's refused like all else but A to Z, except that a zero-width space is a space.
// - By itself, it's a missing label or author, but it isn't a blank cell.
import unicode

const zero_width_space = "\u{200b}"
const blank_braille = '\u{2800}'

// Whether it has only spaces. A table's cell that does is taken for an empty one.
pub fn is_blank(cell: Str) -> Bool { unicode.trim(cell).is_empty() }

// Whether there's nothing in it to see, which takes in more than `is_blank` does. A label or an
// author that's typed like that is refused.
pub fn is_missing(typed: Str) -> Bool {
  typed.char_list().all(letter => {
    letter.is_space()
      or unicode.is_default_ignorable(letter)
      or unicode.category(letter) is :control | :format
      or letter == blank_braille
  })
}

// Whether a revision can have this label. One with a space at an end would look like another, and
// the forms could never find it. One that `is_missing` is allowed, since an old save may have it.
pub fn is_label(label: Str) -> Bool { label != "" and unicode.trim(label) == label }

// Whether a reader would take them for one sheet's label, as they would "Émile  1" and "émile 1".
pub fn read_alike(one: Str, other: Str) -> Bool {
  claim result == (label_key(one) == label_key(other))

  one.equals_no_case_ascii(other) or label_key(one) == label_key(other)
}

// What labels that read alike have in common. It's slow, so to compare many labels, keep their
// keys.
pub fn label_key(label: Str) -> Text { visible_key(label.lower_ascii()) }

// Labels with the same key are on the same folder, so compare these and never the labels.
pub type FolderKey = distinct Text

pub fn folder_key(label: Str) -> FolderKey { FolderKey(words_key(label)) }

// A name's words, in small letters. Any kind of space parts them, even one with no width.
pub fn name_words(typed: Str) -> List<Text> {
  unicode.words(typed.lower_ascii().replace(zero_width_space, " ")).map(word => Text(word))
}

pub fn single_spaced(text: Str) -> Text { unicode.words(text).join(" ") }

// It's the same whatever the capitals and the spacing, and however an accent was typed.
fn words_key(text: Str) -> Text { unicode.name_key(single_spaced(text)) }

// The same, with its invisible characters left out. Proofs about labels are much quicker while
// `label_key` is this one call.
fn visible_key(text: Str) -> Text {
  var kept = ""
  for letter in text.chars {
    if not unicode.is_default_ignorable(letter) { kept.push_char(letter) }
  }

  words_key(kept)
}
