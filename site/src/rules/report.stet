// The checklist, the new pairings and the folder jobs, as plain text to print or send.
import ./checklist
import ./folders
import ./naming { Accepted }
import ./revision { Revision }
import ./taxa

pub fn text(revision: Revision) -> Text {
  lines = checklist.lines(revision)
  pairings = taxa.new_pairings(taxa.species(revision))
  [
    section("CHECKLIST", lines.filter(it => not it.is_unplaced()).map(it => it.text())),
    section("UNPLACED NAMES", lines.filter(it => it.is_unplaced()).map(it => it.text())),
    section("NEW PAIRINGS", pairings.map(it => pairing_text(revision, it))),
    section("FOLDERS, IN THIS ORDER", folders.jobs(revision).map(job => "[ ] {job.text()}")),
    section("SHEETS WAITING FOR A NAME", folders.waiting(revision).map(it => it.sheet.cited())),
  ].join("\n")
}

fn section(title: Str, lines: [Text]) -> Text {
  if lines.is_empty() { "{title}\nNone.\n" } else { "{title}\n{lines.join("\n")}\n" }
}

fn pairing_text(revision: Revision, pairing: Accepted) -> Text {
  """
    {pairing.spelling.text()} {pairing.credit()}
      Based on {pairing.winner.cited()}
      Type: {revision.type_of(pairing.winner).sheet.cited()}
    """
}
