// The rule of priority, which picks one of the names that are eligible for a group.
import json { Json }
import ./names { Name, NameId }

// The botanist's choice between two tied names. It holds wherever those two meet, and says nothing
// about a third.
pub data Choice { chosen: NameId, over: NameId }
pub Choice is Json

pub fn Choice.is_about(self, id: NameId) -> Bool { @chosen == id or @over == id }

pub type Verdict = no_candidate | tied(List<Name>) | won_by(Name)

// A protected name comes before any that isn't, and otherwise the older one comes first.
pub fn outranks(name: Name, rival: Name) -> Bool {
  claim if name.standing == rival.standing { result == name.date.is_before(rival.date) }
  claim if name.standing == :protected and rival.standing == :ordinary { result }
  claim if name.standing == :ordinary and rival.standing == :protected { not result }

  if is_protected(name) != is_protected(rival) { return is_protected(name) }
  name.date.is_before(rival.date)
}

fn is_protected(name: Name) -> Bool { name.standing == :protected }

// The candidates that no other outranks. If there are several, the rule can't choose among them.
pub fn front_runners(candidates: [Name]) -> List<Name> {
  claim every name: Name {
    result.has(name)
      == (candidates.has(name) and every rival in candidates { not outranks(rival, name) })
  }

  candidates.filter(name => not candidates.any(rival => outranks(rival, name)))
}

pub fn was_chosen(name: Name, over: Name, choices: [Choice]) -> Bool {
  choices.has(Choice { chosen: name.id, over: over.id })
}

// Whether the botanist chose `rival` over `name`, and no date or standing has since put `name`
// first.
pub fn has_lost_to(name: Name, rival: Name, choices: [Choice]) -> Bool {
  rival.id != name.id and was_chosen(rival, name, choices) and not outranks(name, rival)
}

pub fn decide(candidates: [Name], choices: [Choice]) -> Verdict {
  claim (result is :no_candidate) == candidates.is_empty()

  // The winner is a candidate. No protected name loses to an unprotected one, and no name loses to
  // a younger one unless that alone is protected.
  claim if result is :won_by(winner) {
    candidates.has(winner) and every rival in candidates {
      if rival.standing == :protected {
        winner.standing == :protected and not rival.date.is_before(winner.date)
      } else {
        winner.standing == :protected or not rival.date.is_before(winner.date)
      }
    }
  }

  // Only the botanist breaks a tie. Each loser lost a choice to the winner, or is outranked by the
  // winner or by one that did.
  claim if result is :won_by(winner) {
    every rival in candidates {
      any leader in candidates {
        (leader == rival or outranks(leader, rival))
          and (leader.id == winner.id or was_chosen(winner, leader, choices))
      }
    }
  }

  // The winner has lost no choice, even to a name that a third outranks.
  claim if result is :won_by(winner) {
    every rival in candidates { not has_lost_to(winner, rival, choices) }
  }

  // A tie offers just the names that no other outranks.
  claim if result is :tied(offered) { offered.size >= 2 }
  claim if result is :tied(offered) {
    offered == candidates.filter(name => every rival in candidates { not outranks(rival, name) })
  }

  // It lasts only until one of them is chosen over the rest, and has no choice standing against it.
  claim if result is :tied(offered) {
    every name in offered {
      (any rival in offered {
        rival.id != name.id and not choices.has(Choice { chosen: name.id, over: rival.id })
      }) or any rival in candidates { has_lost_to(name, rival, choices) }
    }
  }

  if candidates.is_empty() { return :no_candidate }
  prove every name in candidates { is_led(candidates, name) } by {
    some_name_leads(candidates, name)
  }

  leaders = front_runners(candidates)
  chosen = leaders.first_where(name => {
    leaders.all(rival => rival.id == name.id or was_chosen(name, rival, choices))
      and not candidates.any(rival => has_lost_to(name, rival, choices))
  })

  if chosen is some(winner) { :won_by(winner) } else { :tied(leaders) }
}

// Whether a candidate that nothing outranks is this name, or outranks it.
pub spec fn is_led(candidates: [Name], name: Name) -> Bool {
  any leader in candidates {
    (leader == name or outranks(leader, name))
      and every rival in candidates { not outranks(rival, leader) }
  }
}

// Names can't outrank each other in a circle, which would leave none in front.
pub proof fn some_name_leads(candidates: [Name], name: Name) {
  require candidates.has(name)
  claim is_led(candidates, name)
  decreases (if is_protected(name) { 0 } else { 1 }, name.date.earliest())

  if candidates.first_where(rival => outranks(rival, name)) is some(rival) {
    some_name_leads(candidates, rival)
  }
}
