// A botanist works at random on a revision and on the plain model, and the two have to agree.
import json
import random
import ./checklist { Totals }
import ./effects { Effect }
import ./helpers { citation, genus_of, named, sheet_id, species_of }
import ./model { PlainName, Rank, World }
import ./moves { Load, Move, Target }
import ./revision { Revision }
import ./specimens { Group }
import ./taxa { Taxon }
import ./ties
import ./worlds { epithets, genus_words, random_name, random_world, revision_of }

const steps_in_a_session = 8

type Session { world: World, revision: Revision, dice: random.Rng, unused_number: Int = 10 }

fn Session.new(seed: u32) -> Session {
  world = random_world(seed)
  Session { world, revision: revision_of(world), dice: random.new(~seed) }
}

fn Session.step(edit self) {
  (before, were_new) = (copy @revision, @new_spellings())
  match @dice.below(7) {
    0 => @edit_a_name()
    1 | 2 => @answer_a_tie()
    3 => @respell_a_genus()
    else => @make_a_move()
  }

  // Whatever the step was, the botanist is told of each pairing that it calls for.
  for spelling in @new_spellings() {
    if were_new.has(spelling) { continue }
    expect effects.between(before, @revision).any(it => {
      it.words.contains("new pairing") and (it.object else it.subject)?.text() == spelling
    })
  }
}

fn Session.new_spellings(self) -> List<Text> {
  @world.new_pairings().map(pairing => pairing.cut_text(" from ").0)
}

fn Session.group(self, rank: Rank, sheet: Int) -> Group {
  if rank == :genus { genus_of(@revision, "{sheet}") } else { species_of(@revision, "{sheet}") }
}

// Some loose sheets or a whole group, and the numbers of those sheets.
fn Session.pick_up(edit self) -> (Load, List<Int>) {
  groups = @world.groups()
  if groups.get(@dice.below(2 * groups.size + 1)) is some((rank, sheet)) {
    return (:whole(@group(rank, sheet)), @world.mates(rank, sheet))
  }

  var carried = List<Int>()
  for _ in 0..=@dice.below(3) { carried.push(@dice.below(@world.sheets.size)) }
  (:sheets(carried.map(at => sheet_id(@revision, "{at}"))), carried)
}

fn Session.make_a_move(edit self) {
  (load, carried) = @pick_up()
  groups = @world.groups()
  choice = @dice.below(groups.size + 2)
  (rank, sheet) = groups.get(choice) else (Rank.genus, 0)
  target: Target = match choice - groups.size {
    0 => :new_genus
    1 => :unsorted
    else => :into(@group(rank, sheet))
  }

  before = copy @world
  there = before.sheets[sheet].place
  for at in carried {
    // A species that stays whole is numbered afresh, by its first sheet.
    species = @unused_number + if load is :whole(_) { before.mates(:species, at)[0] } else { 0 }
    @world.sheets[at].place = match target {
      :unsorted => none
      :new_genus => (@unused_number, species)
      :into(:genus(_)) => there.map(place => (place.0, species))
      :into(:species(_)) => there
    }
  }

  @unused_number += before.sheets.size
  moved = @revision.after(Move { load, target }) else return

  // The forecast tells of just the names whose fate changes.
  told = effects.between(@revision, moved).filter_map(effect => effect.subject?.text())
  changed = before.names.filter(name => before.fate(name) != @world.fate(name))
  expect told.sorted() == changed.map(name => name.text()).sorted()
  @revision = moved
}

// Settles a tie that's open, or reopens one that's settled.
fn Session.answer_a_tie(edit self) {
  level_groups = @world.groups().filter(((rank, sheet)) => @world.leaders(rank, sheet).size > 1)
  if level_groups.is_empty() { return @make_a_move() }
  (rank, sheet) = level_groups[@dice.below(level_groups.size)]
  level = @world.leaders(rank, sheet).map(name => name.text())
  ids = level.map(text => named(@revision, text).id)
  if @world.winner(rank, sheet) is not none {
    @world.choices.retain(((chosen, over)) => not level.has(chosen) or not level.has(over))
    @revision.reopen_tie(ids)
    return
  }

  at = @dice.below(level.size)
  preferred = @world.chosen_over(@world.leaders(rank, sheet)[at]).map(name => name.text())
  losers = Set.of(level + preferred).keys().filter(it => it != level[at])
  @world.choices.retain(((chosen, over)) => over != level[at] or not losers.has(chosen))
  for over in losers { @world.choices.push((level[at], over)) }

  answer = ties.answer(@revision, @group(rank, sheet), named(@revision, level[at]))
  answer.record_in(edit @revision)
}

// Enters a name, or if it's there already, corrects or deletes it.
fn Session.edit_a_name(edit self) {
  (genus, epithet) = (genus_words[@dice.below(3)], epithets.get(@dice.below(4)) else "")
  sheet = @dice.below(@world.sheets.size)
  name = random_name(edit @dice, genus, epithet, sheet)
  (text, cited) = (name.text(), citation(name.text(), name.date, name.standing))
  at = @world.names.find_where(it => it.text() == text) else {
    @world.names.push(name)
    @revision.add_name(cited, sheet_id(@revision, "{sheet}"))
    return
  }

  id = named(@revision, text).id
  if @dice.below(3) == 0 {
    @world.names.remove(at)
    @world.choices.retain(((chosen, over)) => chosen != text and over != text)
    @revision.remove_name(id)
  } else {
    (@world.names[at].date, @world.names[at].standing) = (name.date, name.standing)
    @revision.correct_name(id, cited)
  }
}

// Gives a genus another word, which may be in use, and half the time another date and standing.
fn Session.respell_a_genus(edit self) {
  genera = @world.names.filter(it => it.epithet == "")
  if genera.is_empty() { return @make_a_move() }
  was = copy genera[@dice.below(genera.size)]
  word = copy (genus_words + ["Dora"]).filter(it => it != was.genus)[@dice.below(3)]
  now = if @dice.below(2) == 0 {
    PlainName { ..was, genus: word }
  } else {
    random_name(edit @dice, word, "", was.sheet)
  }

  (world, before) = (copy @world, copy @revision)
  (name, cited) = (named(before, was.genus), citation(word, now.date, now.standing))
  @world = world.with_genus_corrected(was.genus, now) else {
    expect @revision.correct_name(name.id, cited) fails _
    expect @revision == before
    return
  }

  @revision.correct_name(name.id, cited)
  count = world.names.count(it => it.genus == was.genus) - 1
  expect before.followers(name.spelling, cited.spelling).size == count
  expect_told_of_respelling(
    world,
    @world,
    effects.between(before, @revision),
    (was.genus, word),
    count,
  )
  expect_told_of_respelling(
    @world,
    world,
    effects.between(@revision, before),
    (word, was.genus),
    count,
  )
}

// After its one sentence, a name is only mentioned for a new fate or a pairing that's to be
// published.
fn expect_told_of_respelling(
  before: World,
  after: World,
  told: [Effect],
  words: (Text, Text),
  count: Int,
) {
  (was, now) = words
  expect told[0].subject?.text() == was and told[0].object?.text() == now
  expect told[0].ending.contains(if count == 0 { " no species" } else { " {count} species" })

  var changed = List<Text>()
  for at, name in after.names {
    gives_another_pairing = after.new_pairings()
      .any(it => { it.starts_with(now) and it.ends_with(" from {name.text()}") })

    if gives_another_pairing
        or before.fate(before.names[at]).replace(was, now) != after.fate(name) {
      changed.push(name.text())
    }
  }

  expect told[1..].filter_map(it => it.subject?.text()).sorted() == changed.sorted()
}

fn state_of(taxon: Taxon) -> Text {
  match taxon.outcome {
    :named(_) => taxon.title()
    :tied(offered) => "tied {offered.map(it => it.spelling.text()).sorted().join(", ")}"
    :needs_genus(_) => "needs genus"
    :contested(_, _) => "contested"
    :none_eligible => "none eligible"
    :no_type => "no type"
  }
}

fn Session.compare_groups(self) {
  shown = taxa.all(@revision).map(taxon => {
    "{taxon.group.rank()} {taxon.members.map(it => it.sheet.label).join(" ")}: {state_of(taxon)}"
  })

  expected = @world.groups().map(((rank, sheet)) => {
    "{rank.name} {@world.mates(rank, sheet).map(at => "{at}").join(" ")}: {@world.state(rank, sheet)}"
  })

  expect shown.sorted() == expected.sorted()
}

// A synonym is read as a reader would, by the heading that it's printed under.
fn Session.compare_checklist(self) {
  lines = checklist.lines(@revision)
  var headings = List<Text>(), genus = "", found = List<Text>()
  for line in lines {
    match line {
      :heading(taxon) => headings.push(taxon.title())
      :name(name, :accepted) => {
        headings.push(name.spelling.text())
        found.push("{name.spelling.text()}: accepted")
        expect name.is_genus() or name.spelling.genus == genus
      }
      :name(name, :synonym(_, _)) =>
        found.push("{name.spelling.text()}: under {headings.last() else ""}")
      :name(name, :unplaced(why)) => found.push("{name.spelling.text()}: unplaced, {why.name}")
    }

    if line.is_genus() { genus = headings.last() else "" }
  }

  expect found.sorted() == @world.names.map(name => "{name.text()}: {@world.fate(name)}").sorted()
  expect Set.of(headings).size == headings.size and headings.size == @world.groups().size
  expect checklist.totals(lines) == Totals {
    accepted: found.count(it => it.ends_with(": accepted")),
    synonyms: found.count(it => it.contains(": under")),
    unplaced: found.count(it => it.contains(": unplaced")),
  }
}

fn Session.compare(self) {
  @compare_groups()
  @compare_checklist()
  pairings = taxa.new_pairings(taxa.species(@revision))
  expect pairings.map(it => "{it.spelling.text()} from {it.winner.spelling.text()}")
    == @world.new_pairings().sorted()
}

test "the groups, checklist and pairings agree with a plain model after each step" (seed: u32) {
  set_time_limit(120s)
  var session = Session(seed)
  session.compare()
  for _ in 0..steps_in_a_session {
    session.step()
    session.compare()
  }

  expect json.try_decode<Revision>(json.encode(session.revision)) == session.revision
}

test "the first sessions meet every state that a group can be in" {
  set_time_limit(120s)
  var met = List<Text>()
  for seed in 0..60 {
    var session = Session(u32(seed))
    for _ in 0..steps_in_a_session {
      session.step()
      session.compare_groups()
      met += taxa.all(session.revision).map(state_of) + session.world.new_pairings()
    }
  }

  kinds = ["tied", "needs genus", "contested", "none eligible", "no type", " from "]
  expect kinds.filter(kind => not met.any(it => it.contains(kind))) == []
}

test "a run of respellings agrees with the plain model, whether each is made or refused" (
  seed: u32,
) {
  set_time_limit(120s)
  var session = Session(seed)
  for _ in 0..3 {
    // This can leave species whose genus isn't entered, for a respelling to run into.
    session.edit_a_name()
    session.respell_a_genus()
    session.compare()
  }
}
