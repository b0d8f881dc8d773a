// A file from the first version of the page, which has a choice in a tie.
const first_version: Str = embed "golden/first-version.json"

test "a save is a revision's file with a list of ids, under the keys that it has always had" {
  text = first_version.trim().trim_suffix("}") + `,"changes":["17 a","18 b"]}`
  expect json.encode(json.decode<Save>(text)) == text
}
