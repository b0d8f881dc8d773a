// What's proved about ties, beyond the claims on `outcome`. The page calls none of this.
import ./dates
import ./names { Name }
import ./naming { is_eligible, leads, outcome, wins }
import ./priority { Choice }
import ./revision { Revision }
import ./specimens { Group }

// A name only loses to one of its own standing, with a date that overlaps its own, by a choice.
// That may be against an earlier name: choosing 1843 over March 1843 also puts it before May 1843.
pub proof fn overlapping_dates_go_to_the_botanist(revision: Revision, group: Group, name: Name) {
  require is_eligible(revision, group, name)
  claim if outcome(revision, group).winner() is some(winner)
      and winner != name
      and winner.standing == name.standing
      and winner.date.overlaps(name.date) {
    any loser in revision.names {
      is_eligible(revision, group, loser)
        and revision.choices.has(Choice { chosen: winner.id, over: loser.id })
        and (loser == name or loser.date.is_before(name.date))
    }
  }

  naming.some_name_leads(revision, group, name)
}

// Only the botanist overturns a choice between two names whose dates and standing still tie them.
pub proof fn no_choice_is_overturned(revision: Revision, group: Group, chosen: Name, over: Name) {
  require is_eligible(revision, group, chosen)
  require revision.choices.has(Choice { chosen: chosen.id, over: over.id })
  require chosen.standing == over.standing and chosen.date.overlaps(over.date)
  claim outcome(revision, group).winner() != over

  dates.only_overlapping_dates_are_level(chosen.date, over.date)
}

// Choosing any name that's offered makes it the winner. A claim can't edit, so this is a function.
pub fn a_choice_settles_its_tie(revision: Revision, group: Group, chosen: Name) -> Bool {
  claim result

  :tied(offered) = outcome(revision, group) else return true
  if not offered.has(chosen) { return true }

  answered = naming.answered_by(revision, group, chosen)
  var settled = copy revision
  settled.settle_tie(chosen.id, answered.map(name => name.id))
  prove every name in answered { is_eligible(revision, group, name) }
  prove every name in answered {
    revision.names.has(name) and name.is_genus() == (group is :genus(_))
  }

  proof ids_tell_names_apart(revision, answered)
  proof choices_leave_the_leaders(revision, settled, group)
  prove wins(settled, group, chosen)
  outcome(settled, group).winner() == chosen
}

// Wherever two names lead, reopening the tie puts all the leaders to the botanist again.
pub fn reopening_asks_again(revision: Revision, group: Group, one: Name, other: Name) -> Bool {
  claim result

  leaders = naming.front_runners(revision, group)
  if one == other or not leaders.has(one) or not leaders.has(other) { return true }

  var reopened = copy revision
  reopened.reopen_tie(leaders.map(name => name.id))
  prove every name in leaders {
    revision.names.has(name) and name.is_genus() == (group is :genus(_))
  }

  proof ids_tell_names_apart(revision, leaders)
  proof choices_leave_the_leaders(revision, reopened, group)
  prove leads(reopened, group, one) and leads(reopened, group, other)

  // Each leader now has a rival that it wasn't chosen over.
  prove every name: Name { not wins(reopened, group, name) }
  :tied(offered) = outcome(reopened, group) else return false
  prove every name: Name { offered.has(name) == leaders.has(name) }
  offered.all(name => leaders.has(name)) and leaders.all(name => offered.has(name))
}

proof fn ids_tell_names_apart(revision: Revision, some_names: [Name]) {
  require every name in some_names { revision.names.has(name) }
  claim every name in revision.names {
    some_names.map(it => it.id).has(name.id) == some_names.has(name)
  }
}

// Choices can only change which names lead a species by way of its genus's name.
proof fn choices_leave_the_leaders(before: Revision, after: Revision, group: Group) {
  require before.names == after.names and before.specimens == after.specimens
  require group is :genus(_) or every a in before.names {
    every b in before.names {
      if a.is_genus() and b.is_genus() {
        priority.was_chosen(a, b, before.choices) == priority.was_chosen(a, b, after.choices)
      }
    }
  }

  claim every name: Name {
    is_eligible(before, group, name) == is_eligible(after, group, name)
  }

  claim every name: Name { leads(before, group, name) == leads(after, group, name) }

  // The genus has the same leaders and the same choices on them, and so the same name.
  if before.parent(group) is some(genus) {
    same_genus_same_leaders(before, after, genus)
    prove every name: Name {
      if is_eligible(before, genus, name) { name.is_genus() }
    }

    prove every name: Name { wins(before, genus, name) == wins(after, genus, name) }
    naming.genus_above_is_its_winner(before, group)
  }

  same_genus_same_leaders(before, after, group)
}

proof fn same_genus_same_leaders(before: Revision, after: Revision, group: Group) {
  require before.names == after.names and before.specimens == after.specimens
  require naming.genus_above(before, group) == naming.genus_above(after, group)
  claim every name: Name {
    is_eligible(before, group, name) == is_eligible(after, group, name)
  }

  claim every name: Name { leads(before, group, name) == leads(after, group, name) }
}
