// The rules as README.md gives them, written again without any of the page's code.
import ./names { Standing }

// A sheet's label is its position. `place` is its genus's number, and its species' within that.
pub data PlainSheet { place: (Int, Int)?, folder: Text }
pub data PlainName { genus: Text, epithet: Text, date: Text, sheet: Int, standing: Standing }

// In a choice, the first name was chosen over the second.
pub data World {
  sheets: List<PlainSheet>,
  names: List<PlainName>,
  choices: List<(Text, Text)> = [],
}

pub fn PlainName.text(self) -> Text { "{@genus} {@epithet}".trim() }

// A group is a rank, and any one of its sheets.
pub type Rank = genus | species

pub fn World.mates(self, rank: Rank, sheet: Int) -> List<Int> {
  place = @sheets[sheet].place else return []
  List.filled_by(@sheets.size, at => at).filter(at => {
    if rank == :genus { @sheets[at].place?.0 == place.0 } else { @sheets[at].place == place }
  })
}

// Each group, by its first sheet.
pub fn World.groups(self) -> List<(Rank, Int)> {
  all = Rank.all.flat_map(rank => List.filled_by(@sheets.size, at => (rank, at)))
  all.filter(((rank, at)) => @mates(rank, at).first() == at)
}

// Dates sort as they're typed, and one overlaps another that starts with it.
fn beats(one: PlainName, other: PlainName) -> Bool {
  if one.standing != other.standing { return one.standing == :protected }
  one.date < other.date and not other.date.starts_with(one.date)
}

fn PlainName.rank(self) -> Rank {
  if @epithet == "" { :genus } else { :species }
}

fn World.eligible(self, rank: Rank, sheet: Int) -> List<PlainName> {
  genus = if rank == :species { @name_of(:genus, sheet) } else { none }
  here = @names.filter(it => it.rank() == rank and @mates(rank, sheet).has(it.sheet))
  here.filter(name => {
    same = @names.filter(it => it.genus == genus and it.epithet == name.epithet)
    (same + [name]).all(it => it.sheet == name.sheet and it.standing != :rejected)
  })
}

pub fn World.leaders(self, rank: Rank, sheet: Int) -> List<PlainName> {
  free = @eligible(rank, sheet)
  free.filter(name => free.all(rival => not beats(rival, name)))
}

// The eligible names that were chosen over this one, and whose dates and standing still tie them.
pub fn World.chosen_over(self, name: PlainName) -> List<PlainName> {
  @eligible(name.rank(), name.sheet).filter(it => {
    @choices.has((it.text(), name.text())) and not beats(it, name) and not beats(name, it)
  })
}

pub fn World.winner(self, rank: Rank, sheet: Int) -> PlainName? {
  level = @leaders(rank, sheet)
  level.first_where(name => {
    level.count(it => @choices.has((name.text(), it.text()))) == level.size - 1
      and @chosen_over(name).is_empty()
  })
}

pub fn World.name_of(self, rank: Rank, sheet: Int) -> Text? {
  won = try @winner(rank, sheet)
  if rank == :genus { return won.genus }
  cousins = @mates(:genus, sheet).filter(at => not @mates(:species, sheet).has(at))
  if cousins.any(at => @winner(:species, at)?.epithet == won.epithet) { return none }
  "{try @name_of(:genus, sheet)} {won.epithet}"
}

// The group's name, or why it has none.
pub fn World.state(self, rank: Rank, sheet: Int) -> Text {
  if @name_of(rank, sheet) is some(name) { return name }
  if @winner(rank, sheet) is not none {
    return if @name_of(:genus, sheet) is none { "needs genus" } else { "contested" }
  }

  level = @leaders(rank, sheet).map(it => it.text())
  if not level.is_empty() { return "tied {level.sorted().join(", ")}" }
  has_type = @names.any(it => it.rank() == rank and @mates(rank, sheet).has(it.sheet))
  if has_type { "none eligible" } else { "no type" }
}

pub fn World.fate(self, name: PlainName) -> Text {
  accepted = @name_of(name.rank(), name.sheet) else return "unplaced, {@why_unplaced(name)}"
  if accepted == name.text() { "accepted" } else { "under {accepted}" }
}

fn World.why_unplaced(self, name: PlainName) -> Text {
  if @sheets[name.sheet].place is none { return "type_unsorted" }
  match @state(name.rank(), name.sheet) {
    "needs genus" => "no_genus"
    "contested" => "contested"
    "none eligible" => "none_eligible"
    else => "tie"
  }
}

pub fn World.new_pairings(self) -> List<Text> {
  @groups().filter_map(((rank, sheet)) => {
    name = try @name_of(rank, sheet)
    if @names.any(it => it.text() == name) { return none }
    "{name} from {(try @winner(rank, sheet)).text()}"
  })
}

// The genus called `word` is corrected to `genus`. It's none if a name would then be there twice.
pub fn World.with_genus_corrected(self, word: Str, genus: PlainName) -> World? {
  var after = copy self
  for edit name in after.names {
    if name.text() == word {
      name = copy genus
    } else if name.genus == word {
      name.genus = copy genus.genus
    }
  }

  after.choices = @choices.map(((chosen, over)) => {
    (chosen.replace(word, genus.genus), over.replace(word, genus.genus))
  })

  if Set.of(after.names.map(it => it.text())).size == after.names.size { after } else { none }
}

// A row's sheet is new if its number is the next. Its `species` has its usual capitals.
pub data PlainRow { sheet: Int, folder: Text, species: Text }

pub fn World.with_rows(self, rows: [PlainRow]) -> World {
  var after = copy self
  for row in rows {
    if row.sheet >= @sheets.size {
      after.sheets.push(PlainSheet { place: @place_for(row.species, rows), folder: row.folder })
    } else if row.folder != "" {
      after.sheets[row.sheet].folder = row.folder
    }
  }

  after
}

// A new group is numbered by the first row that asks for it, well clear of those that there are.
fn World.place_for(self, cell: Str, rows: [PlainRow]) -> (Int, Int)? {
  [first_word, epithet] = cell.split(' ').list() else return none
  if epithet.has('.') { return none }
  if @names.first_where(it => it.text() == cell) is some(name) { return @sheets[name.sheet].place }
  for at, sheet in @sheets {
    if @name_of(:species, at) == cell { return sheet.place }
  }

  species = 100 + try rows.find_where(it => it.species == cell)
  if @names.first_where(it => it.text() == first_word) is some(name)
      and @sheets[name.sheet].place is some((genus, _)) {
    return (genus, species)
  }

  (100 + try rows.find_where(it => it.species.starts_with(first_word)), species)
}
