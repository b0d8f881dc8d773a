// Says in words what a decision does to the names.
import ./moves { Load, Move }
import ./names { Name, Respelling, Spelling }
import ./revision { Revision }
import ./specimens { Group }
import ./status { Status, status }
import ./taxa

// Of each rank. Any more are only counted.
const most_typeless_listed = 3

// Each is drawn as one sentence, in which the names are in italics.
pub data Effect {
  subject: Spelling? = none,
  words: Text,
  object: Spelling? = none,
  ending: Text = "",
}

// What's different in `after`. A synonym that only changes its accepted name matters least, so
// those come last.
pub fn between(before: Revision, after: Revision) -> List<Effect> {
  respelling = respelling_between(before, after)
  var major = List<Effect>(), minor = List<Effect>()
  for at, name in after.names {
    known_as = if respelling is none { name.spelling } else { before.names[at].spelling }
    was = before.spelled(known_as).map(earlier => status(before, earlier))
    now = status(after, name)
    if was is some(fate) and is_same_fate(after, fate, now, respelling) { continue }
    is_minor = was is some(:synonym(_, _)) and now is :synonym(_, why) and why != :gives_epithet
    if is_minor {
      minor.push(on_name(after, name, now))
    } else {
      major.push(on_name(after, name, now))
    }
  }

  gone = before.names.filter(name => after.spelled(name.spelling) is none)
  on_gone: List<Effect> = if respelling is some(words) {
    [on_respelled(words, gone.count(name => not name.is_genus()))]
  } else {
    gone.map(name => on_deleted(after, name.spelling))
  }

  on_gone + major + newly_named(before, after) + newly_typeless(before, after) + minor
}

// The respelling of a genus that leads from one revision to the other, by a correction or its Undo.
// The rest has to match, since the names of a file that's opened can have the same ids by chance.
fn respelling_between(before: Revision, after: Revision) -> Respelling? {
  if before.names.size != after.names.size { return none }
  var changed = List<(Name, Name)>()
  for at, was in before.names {
    if was.spelling != after.names[at].spelling { changed.push((was, after.names[at])) }
  }

  genus = try changed.first_where(((was, _)) => was.is_genus())
  respelling = try Respelling.between(genus.0.spelling, genus.1.spelling)
  is_all_that_changed = before.specimens == after.specimens
    and before.names.map(it => (it.id, it.type_specimen))
      == after.names.map(it => (it.id, it.type_specimen))
    and changed.all(((was, now)) => respelling.applied_to(was.spelling) == now.spelling)
  if is_all_that_changed { respelling } else { none }
}

fn is_same_fate(after: Revision, was: Status, now: Status, respelling: Respelling?) -> Bool {
  (:synonym(one, _), :synonym(other, why)) = (was, now) else return was == now
  if one == other { return true }

  // A new pairing is news even if it's only respelled, since it's another name to publish.
  respelling.map(it => it.applied_to(one)) == other
    and (why != :gives_epithet or after.spelled(other) is not none)
}

fn on_respelled(respelling: Respelling, species_names: Int) -> Effect {
  Effect {
    subject: Spelling { genus: respelling.from },
    words: "is respelled",
    object: Spelling { genus: respelling.to },
    ending: if species_names == 0 {
      ", but no species name is"
    } else {
      ", along with {species_names.with_noun("species name", "species names")}"
    },
  }
}

fn on_name(revision: Revision, name: Name, now: Status) -> Effect {
  subject = name.spelling
  match now {
    :accepted => Effect { subject, words: "is accepted" }
    :synonym(of, :gives_epithet) if revision.spelled(of) is none => {
      Effect { subject, words: "gives the new pairing", object: of }
    }
    :synonym(of, _) => Effect { subject, words: "becomes a synonym of", object: of }
    :unplaced(why) => Effect { subject, words: "is unplaced: {why.note}" }
  }
}

// A species keeps its name when that's deleted, if another name still gives it the epithet.
fn on_deleted(after: Revision, spelling: Spelling) -> Effect {
  is_still_used = after.names.any(it => {
    it.spelling.epithet == spelling.epithet
      and status(after, it) is :synonym(of, _)
      and of == spelling
  })

  Effect {
    subject: spelling,
    words: if is_still_used { "is now a new pairing" } else { "is no longer listed" },
  }
}

fn newly_named(before: Revision, after: Revision) -> List<Effect> {
  typeless(before).filter_map(it => {
    spelling = try taxa.taxon(after, it.group).outcome.spelling()
    Effect { words: "{it.title()} takes the name", object: spelling }
  })
}

fn typeless(revision: Revision) -> List<taxa.Taxon> {
  taxa.all(revision).filter(it => it.outcome is :no_type)
}

fn newly_typeless(before: Revision, after: Revision) -> List<Effect> {
  known = typeless(before).map(it => it.group)
  found = typeless(after).filter(it => not known.has(it.group))
  on_typeless(found.filter(it => it.group is :genus(_)), "genera")
    + on_typeless(found.filter(it => it.group is :species(_)), "species")
}

fn on_typeless(of_one_rank: [taxa.Taxon], plural: Str) -> List<Effect> {
  if of_one_rank.size > most_typeless_listed {
    count = of_one_rank.size.with_commas()
    return [Effect { words: "{count} {plural} have no type, so they're unnamed" }]
  }

  of_one_rank.map(it => Effect {
    words: "A {it.group.rank()} of {it.members.size.with_noun("sheet", "sheets")} has no type, so it's unnamed",
  })
}

// The move as an instruction, such as "Lump Velmora serrata with Velmora dentata".
pub fn describe(revision: Revision, move: Move) -> Text {
  load = load_title(revision, move.load)
  match (move.load, move.target) {
    (_, :unsorted) => "Move {load} to Unsorted"
    (_, :new_genus) => "Make a new genus of {load}"
    (:sheets(_), :into(group)) if group is :genus(_) =>
      "Make a new species of {load} in {title(revision, group)}"
    (:sheets(_), :into(group)) => "Move {load} to {title(revision, group)}"
    (:whole(:species(_)), :into(group)) if group is :genus(_) =>
      "Transfer {load} to {title(revision, group)}"
    (:whole(_), :into(group)) => "Lump {load} with {title(revision, group)}"
  }
}

pub fn load_title(revision: Revision, load: Load) -> Text {
  match load {
    :whole(group) => title(revision, group)
    :sheets([only]) if revision.specimen(only) is some(specimen) => specimen.sheet.label
    :sheets(ids) => ids.size.with_noun("sheet", "sheets")
  }
}

fn title(revision: Revision, group: Group) -> Text { taxa.taxon(revision, group).title() }
