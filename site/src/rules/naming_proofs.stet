// What's proved about names and ties, beyond the claims in naming.stet. The page runs none of this.
// The rules come first, and then the lemmas that they use.
import ./dates
import ./names { Name }
import ./naming {
  eligible, genus_above, home, is_eligible, leads, namesake, outcome, verdict, wins,
}
import ./priority { Choice }
import ./revision { Revision }
import ./specimens { Group }
import ./ties

pub proof fn no_two_groups_share_a_name(revision: Revision, one: Group, other: Group) {
  claim if outcome(revision, one) is :named(a) and outcome(revision, other) is :named(b) {
    one == other or a.spelling != b.spelling
  }

  :named(a) = outcome(revision, one) else return
  :named(b) = outcome(revision, other) else return
  if a.spelling != b.spelling { return }
  prove home(revision, a.winner) == one and home(revision, b.winner) == other
  if a.winner.is_genus() { return }

  prove genus_above(revision, one) is not none and genus_above(revision, other) is not none

  // Their genera have the same name, and so are one genus.
  prove revision.parent(one) == revision.parent(other)

  // A second species there with this epithet would have been found as a namesake.
  prove namesake(revision, one, a.winner) is none
}

pub proof fn a_species_takes_its_first_word_from_its_genus(
  revision: Revision,
  species: Group,
  genus: Group,
) {
  require revision.parent(species) == genus

  spec above = outcome(revision, genus)
  claim if outcome(revision, species) is :named(accepted) {
    above is :named(it) and it.spelling.genus == accepted.spelling.genus
  }

  claim if outcome(revision, species) is :needs_genus(_) { above is not :named(_) }
}

pub proof fn a_contest_is_between_two_winners(revision: Revision, group: Group) {
  claim if outcome(revision, group) is :contested(winner, rival) {
    home(revision, rival) is some(other)
      and other != group
      and revision.parent(other) == revision.parent(group)
      and outcome(revision, other).winner() == rival
      and rival.spelling.epithet == winner.spelling.epithet
  }

  // It's never over a name that has been entered, so entering the name ends it.
  claim if outcome(revision, group) is :contested(winner, _)
      and genus_above(revision, group) is some(genus) {
    every name in revision.names {
      name.spelling.genus != genus.spelling.genus
        or name.spelling.epithet != winner.spelling.epithet
    }
  }

  :contested(winner, rival) = outcome(revision, group) else return
  other = home(revision, rival) else return
  prove wins(revision, group, winner) and wins(revision, other, rival)
  prove is_eligible(revision, group, winner) and is_eligible(revision, other, rival)
  prove genus_above(revision, group) == genus_above(revision, other)
  prove winner.type_specimen != rival.type_specimen
}

// A name only loses to one of its own standing, with a date that overlaps its own, by a choice.
// That may be against an earlier name: choosing 1843 over March 1843 also puts it before May 1843.
pub proof fn overlapping_dates_go_to_the_botanist(revision: Revision, group: Group, name: Name) {
  require is_eligible(revision, group, name)
  claim if outcome(revision, group).winner() is some(winner)
      and winner != name
      and winner.standing == name.standing
      and winner.date.overlaps(name.date) {
    any loser in revision.names {
      is_eligible(revision, group, loser)
        and revision.choices.has(Choice { chosen: winner.id, over: loser.id })
        and (loser == name or loser.date.is_before(name.date))
    }
  }

  some_name_leads(revision, group, name)
}

// Only the botanist overturns a choice between two names whose dates and standing still tie them.
pub proof fn no_choice_is_overturned(revision: Revision, group: Group, chosen: Name, over: Name) {
  require is_eligible(revision, group, chosen)
  require revision.choices.has(Choice { chosen: chosen.id, over: over.id })
  require chosen.standing == over.standing and chosen.date.overlaps(over.date)
  claim outcome(revision, group).winner() != over

  dates.only_overlapping_dates_are_level(chosen.date, over.date)
}

// Choosing any name that's offered makes it the winner. A claim can't edit, so this is a function.
pub fn a_choice_settles_its_tie(revision: Revision, group: Group, chosen: Name) -> Bool {
  claim result

  :tied(offered) = outcome(revision, group) else return true
  if not offered.has(chosen) { return true }

  answer = ties.answer(revision, group, chosen)
  var settled = copy revision
  answer.record_in(edit settled)
  prove every name in answer.among { is_eligible(revision, group, name) }
  prove every name in answer.among {
    revision.names.has(name) and name.is_genus() == (group is :genus(_))
  }

  proof ids_tell_names_apart(revision, answer.among)
  proof choices_leave_the_leaders(revision, settled, group)
  prove wins(settled, group, chosen)
  outcome(settled, group).winner() == chosen
}

// Wherever two names lead, reopening the tie puts all the leaders to the botanist again.
pub fn reopening_asks_again(revision: Revision, group: Group, one: Name, other: Name) -> Bool {
  claim result

  leaders = ties.leaders(revision, group)
  if one == other or not leaders.has(one) or not leaders.has(other) { return true }

  var reopened = copy revision
  reopened.reopen_tie(leaders.map(name => name.id))
  prove every name in leaders {
    revision.names.has(name) and name.is_genus() == (group is :genus(_))
  }

  proof ids_tell_names_apart(revision, leaders)
  proof choices_leave_the_leaders(revision, reopened, group)
  prove leads(reopened, group, one) and leads(reopened, group, other)

  // Each leader now has a rival that it wasn't chosen over.
  prove every name: Name { not wins(reopened, group, name) }
  :tied(offered) = outcome(reopened, group) else return false
  prove every name: Name { offered.has(name) == leaders.has(name) }
  offered.all(name => leaders.has(name)) and leaders.all(name => offered.has(name))
}

pub proof fn some_name_leads(revision: Revision, group: Group, name: Name) {
  require is_eligible(revision, group, name)
  claim any leader in revision.names {
    leads(revision, group, leader) and (leader == name or priority.outranks(leader, name))
  }

  candidates = eligible(revision, group, genus_above(revision, group))
  prove every it: Name { candidates.has(it) == is_eligible(revision, group, it) }
  priority.some_name_leads(candidates, name)
}

proof fn genus_above_is_its_winner(revision: Revision, group: Group) {
  claim if revision.parent(group) is some(genus) {
    every name: Name {
      (genus_above(revision, group) == name) == wins(revision, genus, name)
    }
  }

  genus = revision.parent(group) else return
  prove every name: Name {
    (genus_above(revision, group) == name) == (verdict(revision, genus) == :won_by(name))
  }
}

proof fn ids_tell_names_apart(revision: Revision, some_names: [Name]) {
  require every name in some_names { revision.names.has(name) }
  claim every name in revision.names {
    some_names.map(it => it.id).has(name.id) == some_names.has(name)
  }
}

// Choices can only change which names lead a species by way of its genus's name.
proof fn choices_leave_the_leaders(before: Revision, after: Revision, group: Group) {
  require before.names == after.names and before.specimens == after.specimens
  require group is :genus(_) or every a in before.names {
    every b in before.names {
      if a.is_genus() and b.is_genus() {
        priority.was_chosen(a, b, before.choices) == priority.was_chosen(a, b, after.choices)
      }
    }
  }

  claim every name: Name {
    is_eligible(before, group, name) == is_eligible(after, group, name)
  }

  claim every name: Name { leads(before, group, name) == leads(after, group, name) }

  // The genus has the same leaders and the same choices on them, and so the same name.
  if before.parent(group) is some(genus) {
    same_genus_same_leaders(before, after, genus)
    prove every name: Name {
      if is_eligible(before, genus, name) { name.is_genus() }
    }

    prove every name: Name { wins(before, genus, name) == wins(after, genus, name) }
    genus_above_is_its_winner(before, group)
  }

  same_genus_same_leaders(before, after, group)
}

proof fn same_genus_same_leaders(before: Revision, after: Revision, group: Group) {
  require before.names == after.names and before.specimens == after.specimens
  require genus_above(before, group) == genus_above(after, group)
  claim every name: Name {
    is_eligible(before, group, name) == is_eligible(after, group, name)
  }

  claim every name: Name { leads(before, group, name) == leads(after, group, name) }
}
