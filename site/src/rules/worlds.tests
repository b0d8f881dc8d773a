// Small random revisions. They have few spellings and dates, so that ties and clashes are common.
import random
import ./helpers { citation, sheet_id }
import ./moves { Move, Target }
import ./names { Standing }
import ./revision { Revision }
import ./specimens { Sheet }

pub const genus_words: List<Text> = ["Arda", "Bela", "Cora"]
pub const epithets: List<Text> = ["alba", "nana", "rubra"]

// A sheet's label is its position. `place` is its genus's number, and its species' within that.
pub data PlainSheet { place: (Int, Int)?, folder: Text }
pub data PlainName { genus: Text, epithet: Text, year: Int, sheet: Int, standing: Standing }
pub data World { sheets: List<PlainSheet>, names: List<PlainName> }

pub fn PlainName.text(self) -> Text { "{@genus} {@epithet}".trim() }

pub fn random_world(seed: u32) -> World {
  var dice = random.new(seed), world = World { sheets: [], names: [] }
  for _ in 0..=dice.below(9) {
    place: (Int, Int)? = if dice.below(8) == 0 { none } else { (dice.below(2), dice.below(3)) }
    folder = if dice.below(8) == 0 {
      ""
    } else {
      "{genus_words[dice.below(2)]} {epithets[dice.below(3)]}"
    }

    world.sheets.push(PlainSheet { place, folder })
  }

  for genus in genus_words {
    for epithet in epithets + [""] {
      if dice.below(5) < (if epithet == "" { 1 } else { 3 }) { continue }
      standing: Standing = match dice.below(8) {
        0 => :rejected
        1 | 2 => :protected
        else => :ordinary
      }

      sheet = dice.below(world.sheets.size)
      world.names.push(PlainName { genus, epithet, year: 1800 + dice.below(4), sheet, standing })
    }
  }

  dice.shuffle(edit world.names)
  world
}

// Builds the world by the same calls that the page makes.
pub fn World.revision(self) -> Revision {
  var made = Revision()
  for at, sheet in @sheets {
    id = made.add_specimen(Sheet { label: "{at}", folder: sheet.folder })
    made.apply(Move { load: :sheets([id]), target: @target(made, at) })
  }

  for name in @names {
    made.add_name(
      citation(name.text(), "{name.year}", name.standing),
      sheet_id(made, "{name.sheet}"),
    )
  }

  made
}

fn World.target(self, made: Revision, at: Int) -> Target {
  wanted = @sheets[at].place else return :unsorted
  earlier = @sheets[..at]
  if earlier.find_where(it => it.place == wanted) is some(mate)
      and made.specimens[mate].place is some(place) {
    return :into(:species(place.species))
  }

  cousin = earlier.find_where(it => it.place?.0 == wanted.0) else return :new_genus
  :into(:genus(made.specimens[cousin].place?.genus else panic("that sheet was placed")))
}
