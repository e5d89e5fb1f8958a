// Where each bracket stands, once the brackets around it are taken into account.
import ./decisions { Decision, is_rejected, is_unanimous }
import ./draft { Branch, Draft }
import ./reading { decide, has_accepted, is_reached }

pub table Standing | label: Str | meaning: Str {
  agreed           | "Agreed"   | "Everyone has accepted one wording."
  deleted          | "Deleted"  | "Everyone opposes it, so it's left out."
  waiting          | "Waiting"  | "It's settled in itself, but a bracket around it is still open."
  open             | "Open"     | "The room hasn't settled on one wording, or on deleting it."
  moot             | "Moot"     | "The wording around it has been set aside."
}

pub fn standings(draft: Draft) -> List<Standing> {
  claim result.size == draft.brackets.size
  claim every at, bracket in draft.brackets {
    if result[at] == :agreed {
      any alternative in bracket.alternatives { is_unanimous(alternative, draft.delegations) }
    }
  }

  claim every at, bracket in draft.brackets {
    if result[at] == :agreed {
      every branch in bracket.within {
        every seat in draft.delegations { has_accepted(draft, seat.code, branch) }
      }
    }
  }

  decided = decide(draft, :everyone)
  List.filled_by(draft.brackets.size, at => standing_of(draft, decided, at))
}

fn standing_of(draft: Draft, decided: [Decision], at: Int) -> Standing {
  // With a mistake in the source, it isn't known what a bracket holds or what's around it.
  if not draft.problems.is_empty() { return :open }

  within = draft.brackets[at].within
  if within.any(branch => has_lost(draft, decided, branch)) { return :moot }
  if decided[at] == :undecided { return :open }
  if not is_reached(within, decided) { return :waiting }
  if decided[at] == :drops { :deleted } else { :agreed }
}

pub fn has_lost(draft: Draft, decided: [Decision], branch: Branch) -> Bool {
  if decided[branch.bracket] is :takes(winner) { return winner != branch.alternative }
  is_rejected(draft.alternative(branch), draft.delegations)
}

pub fn Standing.is_closed(self) -> Bool { self is :agreed | :deleted | :moot }
