// Where each bracket stands, once the brackets around it are taken into account.
import ./decisions { Decision, consensus, is_rejected, is_unanimous }
import ./draft { Branch, Draft }
import ./reading { decide, has_accepted, is_reached }

pub table Standing | label: Str | meaning: Str {
  agreed           | "Agreed"   | "Everyone has accepted one wording."
  deleted          | "Deleted"  | "Everyone opposes it, so it's left out."
  waiting          | "Waiting"  | "It's settled in itself, but a bracket around it is still open."
  open             | "Open"     | "The room hasn't settled on one wording, or on deleting it."
  moot             | "Moot"     | "The wording around it has been set aside."
}

// Whether the room has settled on this alternative.
pub spec fn is_carried(draft: Draft, branch: Branch) -> Bool {
  bracket = draft.brackets.get(branch.bracket) else return false
  consensus(bracket, draft.delegations) == :takes(branch.alternative)
}

// Whether the room has settled on a rival, or everyone opposes this alternative.
pub spec fn is_set_aside(draft: Draft, branch: Branch) -> Bool {
  bracket = draft.brackets.get(branch.bracket) else return false
  if consensus(bracket, draft.delegations) is :takes(winner) { return winner != branch.alternative }
  alternative = bracket.alternatives.get(branch.alternative) else return false
  is_rejected(alternative, draft.delegations)
}

pub fn standings(draft: Draft) -> List<Standing> {
  claim result.size == draft.brackets.size
  claim every at, bracket in draft.brackets {
    if result[at] == :agreed {
      any alternative in bracket.alternatives { is_unanimous(alternative, draft.delegations) }
    }
  }

  claim every at, bracket in draft.brackets {
    if result[at] == :agreed {
      every branch in bracket.within {
        every seat in draft.delegations { has_accepted(draft, seat.code, branch) }
      }
    }
  }

  // These say exactly when a bracket is Open, Moot, Deleted or Agreed. Any other is Waiting.
  claim every at in 0..result.size { draft.problems.is_empty() or result[at] == :open }
  claim every at, bracket in draft.brackets {
    if draft.problems.is_empty() {
      (result[at] == :open)
        == (consensus(bracket, draft.delegations) == :undecided
          and every branch in bracket.within { not is_set_aside(draft, branch) })
    }
  }

  claim every at, bracket in draft.brackets {
    if draft.problems.is_empty() {
      (result[at] == :moot) == any branch in bracket.within { is_set_aside(draft, branch) }
    }
  }

  claim every at, bracket in draft.brackets {
    if draft.problems.is_empty() {
      (result[at] == :deleted)
        == (consensus(bracket, draft.delegations) == :drops
          and every branch in bracket.within { is_carried(draft, branch) })
    }
  }

  claim every at, bracket in draft.brackets {
    if draft.problems.is_empty() {
      (result[at] == :agreed)
        == (consensus(bracket, draft.delegations) is :takes(_)
          and every branch in bracket.within { is_carried(draft, branch) })
    }
  }

  decided = decide(draft, :everyone)
  List.filled_by(draft.brackets.size, at => standing_of(draft, decided, at))
}

fn standing_of(draft: Draft, decided: [Decision], at: Int) -> Standing {
  // With a mistake in the source, it isn't known what a bracket holds or what's around it.
  if not draft.problems.is_empty() { return :open }

  within = draft.brackets[at].within
  if within.any(branch => has_lost(draft, decided, branch)) { return :moot }
  if decided[at] == :undecided { return :open }
  if not is_reached(within, decided) { return :waiting }
  if decided[at] == :drops { :deleted } else { :agreed }
}

pub fn has_lost(draft: Draft, decided: [Decision], branch: Branch) -> Bool {
  claim if decided == decide(draft, :everyone) { result == is_set_aside(draft, branch) }

  if decided[branch.bracket] is :takes(winner) { return winner != branch.alternative }
  is_rejected(draft.alternative(branch), draft.delegations)
}

pub fn Standing.is_closed(self) -> Bool { self is :agreed | :deleted | :moot }

// No bracket is called settled while a delegation's own treaty still differs there from the agreed
// text: if its reading gets as far as the bracket, so does the room's, and they decide it alike.
pub proof fn nobody_is_overruled(draft: Draft, at: Int, seat: Int) {
  require 0 <= at < draft.brackets.size, 0 <= seat < draft.delegations.size

  spec within = draft.brackets[at].within
  spec own = decide(draft, :delegation(draft.delegations[seat].code))
  spec common = decide(draft, :everyone)
  claim if standings(draft) returns found and found[at].is_closed() and is_reached(within, own) {
    is_reached(within, common) and common[at] != :undecided and own[at] == common[at]
  }

  prove every branch in within {
    if is_reached(within, own) { not is_set_aside(draft, branch) }
  }
}
