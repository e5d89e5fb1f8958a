// What becomes of one bracket, for the whole room or for one delegation. The brackets around it
// are reading.stet's concern.
import ./draft { Alternative, Bracket, Delegation }

pub type Decision = takes(alternative: Int) | drops | undecided

// An empty room accepts nothing, and rejects nothing.
pub fn is_unanimous(alternative: Alternative, room: [Delegation]) -> Bool {
  claim result == (room.size > 0 and every seat in room { alternative.is_accepted_by(seat.code) })

  not room.is_empty() and room.all(seat => alternative.is_accepted_by(seat.code))
}

pub fn is_rejected(alternative: Alternative, room: [Delegation]) -> Bool {
  claim result == (room.size > 0 and every seat in room { alternative.is_opposed_by(seat.code) })

  not room.is_empty() and room.all(seat => alternative.is_opposed_by(seat.code))
}

spec fn is_only(flags: [Bool], at: Int) -> Bool {
  0 <= at < flags.size and every other in 0..flags.size { flags[other] == (other == at) }
}

// The position of the true flag, if there's exactly one.
pub fn only_true(flags: [Bool]) -> Int? {
  claim if result is some(at) { is_only(flags, at) }
  claim every at in 0..flags.size {
    if is_only(flags, at) { result == at }
  }

  first = try flags.find_where(flag => flag)
  if flags.find_last_where(flag => flag) == first { first } else { none }
}

// If everyone accepts two alternatives, the room has still to choose between them.
pub fn consensus(bracket: Bracket, room: [Delegation]) -> Decision {
  spec offered = bracket.alternatives
  claim if result is :takes(at) { 0 <= at < offered.size and is_unanimous(offered[at], room) }
  claim every at in 0..offered.size {
    (result == :takes(at))
      == every other in 0..offered.size { is_unanimous(offered[other], room) == (other == at) }
  }

  claim (result == :drops) == every alternative in offered { is_rejected(alternative, room) }

  if only_true(bracket.alternatives.map(it => is_unanimous(it, room))) is some(at) {
    return :takes(at)
  }

  if bracket.alternatives.all(it => is_rejected(it, room)) { :drops } else { :undecided }
}

// Whether this is the only alternative that the delegation has tagged "*".
spec fn is_one_first_choice(offered: [Alternative], code: Str, at: Int) -> Bool {
  every other in 0..offered.size {
    (offered[other].stances.get(code) is some(:prefers)) == (other == at)
  }
}

spec fn is_one_accepted(offered: [Alternative], code: Str, at: Int) -> Bool {
  every other in 0..offered.size { offered[other].is_accepted_by(code) == (other == at) }
}

// A delegation stands by what the room has settled. Failing that, it takes the one alternative that
// it prefers, or else the one that it accepts. Nothing is guessed from the order of the source.
pub fn preference(bracket: Bracket, room: [Delegation], code: Str) -> Decision {
  spec offered = bracket.alternatives
  spec is_seated = any seat in room { seat.code == code }
  claim if result is :takes(at) { 0 <= at < offered.size and offered[at].is_accepted_by(code) }
  claim (result == :drops) == every alternative in offered { alternative.is_opposed_by(code) }
  claim if is_seated and consensus(bracket, room) != :undecided {
    result == consensus(bracket, room)
  }

  claim every at in 0..offered.size {
    if is_one_accepted(offered, code, at) { result == :takes(at) }
  }

  // Unless the room has settled, a delegation gets its one first choice, whatever else it supports.
  claim every at in 0..offered.size {
    if consensus(bracket, room) == :undecided and is_one_first_choice(offered, code, at) {
      result == :takes(at)
    }
  }

  // In every other case the bracket is left undecided, so nothing is chosen on its behalf.
  claim if is_seated {
    (result == :undecided)
      == (consensus(bracket, room) == :undecided
        and (any alternative in offered { not alternative.is_opposed_by(code) })
        and every at in 0..offered.size {
          not is_one_first_choice(offered, code, at) and not is_one_accepted(offered, code, at)
        })
  }

  alternatives = bracket.alternatives
  if consensus(bracket, room) is :takes(at) and alternatives[at].is_accepted_by(code) {
    return :takes(at)
  }

  first_choices = alternatives.map(it => it.stance(code) == :prefers)
  prove every at in 0..offered.size {
    is_only(first_choices, at) == is_one_first_choice(offered, code, at)
  }

  if only_true(first_choices) is some(at) { return :takes(at) }
  accepted = alternatives.map(it => it.is_accepted_by(code))
  prove every at in 0..offered.size { is_only(accepted, at) == is_one_accepted(offered, code, at) }
  if only_true(accepted) is some(at) { return :takes(at) }
  if alternatives.all(it => it.is_opposed_by(code)) { :drops } else { :undecided }
}
