// Small random revisions. They have few spellings and dates, so that ties and clashes are common.
import random
import ./helpers { citation, named, sheet_id }
import ./model { PlainName, PlainSheet, World }
import ./moves { Move, Target }
import ./names { Standing }
import ./revision { Revision }
import ./specimens { Sheet }

pub const genus_words: List<Text> = ["Arda", "Bela", "Cora"]
pub const epithets: List<Text> = ["alba", "nana", "rubra"]

const typed_dates: List<Text> = [
  "1800", "1800-12-31", "1801", "1801", "1801-01-01", "1801-01", "1801-02", "1801-02-28", "1802",
  "1803",
]

pub fn random_world(seed: u32) -> World {
  var dice = random.new(seed), world = World { sheets: [], names: [] }
  for _ in 0..=dice.below(9) {
    place: (Int, Int)? = if dice.below(8) == 0 { none } else { (dice.below(2), dice.below(3)) }
    folder = if dice.below(8) == 0 {
      ""
    } else {
      "{genus_words[dice.below(2)]} {epithets[dice.below(3)]}"
    }

    world.sheets.push(PlainSheet { place, folder })
  }

  for genus in genus_words {
    for epithet in epithets + [""] {
      if dice.below(5) < (if epithet == "" { 1 } else { 3 }) { continue }
      sheet = dice.below(world.sheets.size)
      world.names.push(random_name(edit dice, genus, epithet, sheet))
    }
  }

  for at, one in world.names {
    for other in world.names[..at] {
      match dice.below(6) {
        0 => world.choices.push((one.text(), other.text()))
        1 => world.choices.push((other.text(), one.text()))
        else => {}
      }
    }
  }

  dice.shuffle(edit world.names)
  world
}

pub fn random_name(edit dice: random.Rng, genus: Str, epithet: Str, sheet: Int) -> PlainName {
  standing: Standing = match dice.below(8) {
    0 => :rejected
    1 | 2 => :protected
    else => :ordinary
  }

  PlainName { genus, epithet, date: typed_dates[dice.below(typed_dates.size)], sheet, standing }
}

// Builds the world by the same calls that the page makes.
pub fn revision_of(world: World) -> Revision {
  var made = Revision()
  for at, sheet in world.sheets {
    id = made.add_specimen(Sheet { label: "{at}", folder: sheet.folder })
    made.apply(Move { load: :sheets([id]), target: world.target(made, at) })
  }

  for name in world.names {
    made.add_name(citation(name.text(), name.date, name.standing), sheet_id(made, "{name.sheet}"))
  }

  for (chosen, over) in world.choices {
    pair = [named(made, chosen).id, named(made, over).id]
    made.choose(pair[0], pair)
  }

  made
}

fn World.target(self, made: Revision, at: Int) -> Target {
  wanted = @sheets[at].place else return :unsorted
  earlier = @sheets[..at]
  if earlier.find_where(it => it.place == wanted) is some(mate)
      and made.specimens[mate].place is some(place) {
    return :into(:species(place.species))
  }

  cousin = earlier.find_where(it => it.place?.0 == wanted.0) else return :new_genus
  :into(:genus(made.specimens[cousin].place?.genus else panic("that sheet was placed")))
}
