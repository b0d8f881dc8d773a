// The rules as README.md gives them, written again without any of the page's code.
import ./checklist
import ./worlds { PlainName, World, random_world }

fn World.place(self, name: PlainName) -> (Int, Int)? { @sheets[name.sheet].place }

fn first_of(names: [PlainName]) -> PlainName? {
  usable = names.filter(it => it.standing != :rejected)
  ranked = usable.sorted_by(it => (it.standing != :protected, it.year))
  if ranked is [a, b, ..] and (a.standing, a.year) == (b.standing, b.year) {
    none
  } else {
    ranked.first()
  }
}

fn World.genus_name(self, genus: Int) -> Text? {
  first_of(@names.filter(it => it.epithet == "" and @place(it)?.0 == genus))?.genus
}

fn World.wanted_name(self, place: (Int, Int)) -> Text? {
  genus = try @genus_name(place.0)
  here = @names.filter(it => it.epithet != "" and @place(it) == place)
  free = here.filter(name => {
    same = @names.filter(it => it.text() == "{genus} {name.epithet}")
    same.all(it => it.sheet == name.sheet and it.standing != :rejected)
  })

  "{genus} {(try first_of(free)).epithet}"
}

fn World.species_name(self, place: (Int, Int)) -> Text? {
  wanted = try @wanted_name(place)
  if [0, 1, 2].count(species => @wanted_name((place.0, species)) == wanted) > 1 {
    none
  } else {
    wanted
  }
}

fn World.fate(self, name: PlainName) -> Text {
  place = @place(name) else return "unplaced"
  found = if name.epithet == "" { @genus_name(place.0) } else { @species_name(place) }
  accepted = found else return "unplaced"
  if accepted == name.text() { "accepted" } else { "under {accepted}" }
}

// A synonym is read as a reader would, by the heading that it's printed under.
fn read_checklist(world: World) -> List<Text> {
  var heading = "", found = List<Text>()
  for line in checklist.lines(world.revision()) {
    match line {
      :heading(taxon) => heading = taxon.title()
      :name(name, :accepted) => {
        heading = name.spelling.text()
        found.push("{heading}: accepted")
      }
      :name(name, :synonym(_, _)) => found.push("{name.spelling.text()}: under {heading}")
      :name(name, :unplaced(_)) => found.push("{name.spelling.text()}: unplaced")
    }
  }

  found
}

test "the checklist agrees with a plain model" (seed: u32) {
  world = random_world(seed)
  expected = world.names.map(name => "{name.text()}: {world.fate(name)}")
  expect read_checklist(world).sorted() == expected.sorted()
}
