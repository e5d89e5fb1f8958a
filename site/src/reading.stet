// Which parts of a draft go into a reading. The spec's three rules are claimed here.
import ./decisions { Decision, consensus, preference }
import ./draft { Branch, Draft, Token }

pub type Reader = everyone | delegation(code: Text)

// A bracket's opening token says what became of that bracket. Every other token is `:kept`.
pub type Fate = kept | removed | undecided
pub data Part { token: Token, fate: Fate }

pub fn decide(draft: Draft, reader: Reader) -> List<Decision> {
  // The claims below rely on this, and would otherwise hold if nothing were ever decided.
  claim result.size == draft.brackets.size
  claim every at, bracket in draft.brackets {
    match reader {
      :everyone => result[at] == consensus(bracket, draft.delegations)
      :delegation(code) => result[at] == preference(bracket, draft.delegations, code)
    }
  }

  match reader {
    :everyone => draft.brackets.map(it => consensus(it, draft.delegations))
    :delegation(code) => draft.brackets.map(it => preference(it, draft.delegations, code))
  }
}

pub fn is_reached(within: [Branch], decided: [Decision]) -> Bool {
  claim result == every branch in within {
    0 <= branch.bracket < decided.size and decided[branch.bracket] == :takes(branch.alternative)
  }

  within.all(branch => decided.get(branch.bracket) == Decision.takes(branch.alternative))
}

fn fate_of(token: Token, decided: [Decision]) -> Fate {
  :open(bracket) = token.kind else return :kept
  match decided.get(bracket) {
    some(:takes(_)) => :kept
    some(:drops) => :removed
    some(:undecided) | none => :undecided
  }
}

// These look at the tags themselves, so that the claims share no rule with the code.
pub spec fn has_accepted(draft: Draft, code: Str, branch: Branch) -> Bool {
  bracket = draft.brackets.get(branch.bracket) else return false
  alternative = bracket.alternatives.get(branch.alternative) else return false
  alternative.stances.get(code) is some(:supports) | some(:prefers)
}

pub spec fn has_opposed(draft: Draft, code: Str, branch: Branch) -> Bool {
  bracket = draft.brackets.get(branch.bracket) else return false
  alternative = bracket.alternatives.get(branch.alternative) else return false
  alternative.stances.get(code) is some(:opposes)
}

spec fn has_refused(draft: Draft, code: Str, number: Int) -> Bool {
  bracket = draft.brackets.get(number) else return false
  every alternative in bracket.alternatives { alternative.stances.get(code) is some(:opposes) }
}

// A draft with a mistake has no clean reading, since one lost "[" would pass disputed wording off
// as common ground.
pub fn chosen_parts(draft: Draft, reader: Reader) -> List<Part>? {
  claim (result is none) == (draft.problems.size > 0)

  // Agreed wording has been accepted by every delegation, and so has each bracket around it.
  claim if result is some(parts) and reader == :everyone {
    every part in parts {
      every branch in part.token.within {
        draft.delegations.size > 0
          and every seat in draft.delegations { has_accepted(draft, seat.code, branch) }
      }
    }
  }

  // No delegation is given wording that it opposed, or was silent on.
  claim if result is some(parts) and reader is :delegation(code) {
    every part in parts {
      every branch in part.token.within { has_accepted(draft, code, branch) }
    }
  }

  // At most one alternative is taken from each bracket.
  claim if result is some(parts) {
    every one in parts {
      every other in parts {
        every a in one.token.within {
          every b in other.token.within { a.bracket != b.bracket or a.alternative == b.alternative }
        }
      }
    }
  }

  // A bracket is marked exactly when it's undecided.
  claim if result is some(parts) {
    every part in parts {
      if part.token.kind is :open(number) and decide(draft, reader).get(number) is some(decision) {
        (part.fate == :undecided) == (decision == :undecided)
      }
    }
  }

  // A bracket only vanishes without a mark if its reader has opposed all that it offers.
  claim if result is some(parts) {
    every part in parts {
      if part.token.kind is :open(number) and part.fate == :removed {
        match reader {
          :everyone => every seat in draft.delegations { has_refused(draft, seat.code, number) }
          :delegation(code) => has_refused(draft, code, number)
        }
      }
    }
  }

  // Nothing else is left out, repeated or moved.
  claim if result is some(parts) {
    parts.map(part => part.token)
      == draft.tokens.filter(token => is_reached(token.within, decide(draft, reader)))
  }

  if not draft.problems.is_empty() { return none }
  decided = decide(draft, reader)
  reached = draft.tokens.filter(token => is_reached(token.within, decided))
  reached.map(token => Part { token, fate: fate_of(token, decided) })
}
