// What remains disputed, who holds it up, and between whom.
import unicode
import ./decisions { Decision, consensus, is_unanimous }
import ./draft { Bracket, Branch, Delegation, Draft, Token }
import ./reading { decide, has_accepted, has_opposed }
import ./standing { standings }

// What all the others want: to agree on an alternative, or to delete its whole bracket.
pub type Outcome = agreement | deletion

// An alternative that would be settled but for one delegation, and the words that it has.
pub data Holdup {
  branch: Branch,
  outcome: Outcome,
  holdout: Delegation,
  is_objection: Bool,
  words: Int,
}

pub type Obstacle = one_objector | one_silent | tie | several

// `holdups` has the largest first, and is empty unless the obstacle is one delegation.
pub data Dispute { key bracket: Int, obstacle: Obstacle, holdups: List<Holdup> = [] }

pub fn Dispute.words(self) -> Int {
  // The ranking's claims rely on this, and would otherwise hold if every dispute counted the same.
  claim if @holdups.is_empty() {
    result == 0
  } else {
    any holdup in @holdups { holdup.words == result }
  }

  @holdups.first()?.words else 0
}

// An alternative, after those around it.
spec fn path_to(draft: Draft, branch: Branch) -> [Branch] {
  bracket = draft.brackets.get(branch.bracket) else return [branch]
  bracket.within + [branch]
}

// Whether this is the only delegation that hasn't accepted every alternative on the path.
spec fn is_alone(draft: Draft, path: [Branch], seat: Int) -> Bool {
  room = draft.delegations
  0 <= seat < room.size and every other in 0..room.size {
    (other != seat) == every step in path { has_accepted(draft, room[other].code, step) }
  }
}

spec fn objects(draft: Draft, path: [Branch], code: Str) -> Bool {
  any step in path { has_opposed(draft, code, step) }
}

// Whether everyone accepts more than one of the bracket's alternatives.
spec fn has_tie(draft: Draft, number: Int) -> Bool {
  bracket = draft.brackets.get(number) else return false
  consensus(bracket, draft.delegations) == :undecided
    and any alternative in bracket.alternatives { is_unanimous(alternative, draft.delegations) }
}

// Whether this is the only delegation that hasn't opposed all of the bracket, and there are others,
// who have accepted the wording around it.
spec fn is_lone_backer(draft: Draft, bracket: Bracket, seat: Int) -> Bool {
  room = draft.delegations
  room.size >= 2 and 0 <= seat < room.size and every other in 0..room.size {
    (other != seat)
        == (every offer in bracket.alternatives { offer.is_opposed_by(room[other].code) })
      and (other == seat
        or every step in bracket.within { has_accepted(draft, room[other].code, step) })
  }
}

// A lone backer's holdup shows an alternative that it accepts, or if there's none, one that it
// hasn't opposed.
spec fn is_true_of_deletion(draft: Draft, holdup: Holdup) -> Bool {
  bracket = draft.brackets.get(holdup.branch.bracket) else return false
  shown = bracket.alternatives.get(holdup.branch.alternative) else return false
  code = holdup.holdout.code
  backs_any = any offer in bracket.alternatives { offer.is_accepted_by(code) }
  holdup.is_objection == (backs_any or objects(draft, bracket.within, code))
    and shown.is_accepted_by(code) == backs_any
    and not shown.is_opposed_by(code)
    and any seat, delegation in draft.delegations {
      delegation == holdup.holdout and is_lone_backer(draft, bracket, seat)
    }
}

// A holdup names a delegation that stands alone, and only says that it objects if a tag does.
spec fn is_true_of(draft: Draft, holdup: Holdup) -> Bool {
  if holdup.outcome == :deletion { return is_true_of_deletion(draft, holdup) }
  path = path_to(draft, holdup.branch)
  holdup.is_objection == objects(draft, path, holdup.holdout.code)
    and any seat, delegation in draft.delegations {
      delegation == holdup.holdout and is_alone(draft, path, seat)
    }
}

// Nobody is blamed wrongly, or under the wrong heading.
spec fn blames_fairly(draft: Draft, dispute: Dispute) -> Bool {
  (dispute.obstacle == :tie) == has_tie(draft, dispute.bracket)
    and (dispute.obstacle is :one_objector | :one_silent) == (dispute.holdups.size > 0)
    and every holdup in dispute.holdups {
      holdup.branch.bracket == dispute.bracket
        and is_true_of(draft, holdup)
        and holdup.is_objection == (dispute.obstacle == :one_objector)
    }
}

// Every lone objector is named, and if there's none, so is every lone delegation that's silent.
// That leaves out a tie, and what's inside one.
spec fn names_each_holdout(draft: Draft, dispute: Dispute) -> Bool {
  bracket = draft.brackets.get(dispute.bracket) else return false
  if has_tie(draft, dispute.bracket)
      or any branch in bracket.within { has_tie(draft, branch.bracket) } {
    return dispute.holdups.size == 0
  }

  every alternative in 0..bracket.alternatives.size {
    every seat, delegation in draft.delegations {
      branch = Branch { bracket: dispute.bracket, alternative }
      path = path_to(draft, branch)
      if is_alone(draft, path, seat)
          and (objects(draft, path, delegation.code) or dispute.obstacle != :one_objector) {
        any holdup in dispute.holdups {
          holdup.branch == branch and holdup.outcome == :agreement and holdup.holdout == delegation
        }
      }
    }
  }
}

// So is every lone backer, whether it objects or is silent.
spec fn names_lone_backer(draft: Draft, dispute: Dispute) -> Bool {
  bracket = draft.brackets.get(dispute.bracket) else return false
  (any branch in bracket.within { has_tie(draft, branch.bracket) })
    or every seat, delegation in draft.delegations {
      if is_lone_backer(draft, bracket, seat) {
        any holdup in dispute.holdups {
          holdup.outcome == :deletion and holdup.holdout == delegation
        }
      }
    }
}

// Every open bracket. Those where one delegation holds up the most words come first, and otherwise
// they're in the draft's order.
pub fn ranked(draft: Draft) -> List<Dispute> {
  // Each open bracket is listed exactly once, and nothing else is.
  claim every dispute in result { 0 <= dispute.bracket < draft.brackets.size }
  claim every at, standing in standings(draft) {
    result.count(dispute => dispute.bracket == at) == if standing == :open { 1 } else { 0 }
  }

  claim every dispute in result { blames_fairly(draft, dispute) }
  claim every dispute in result { names_each_holdout(draft, dispute) }
  claim every dispute in result { names_lone_backer(draft, dispute) }

  // A dispute is ranked by its largest holdup. Counting a holdup's words is only tested.
  claim every dispute in result {
    every holdup in dispute.holdups { holdup.words <= dispute.words() }
  }

  claim every at in 1..result.size { result[at - 1].words() >= result[at].words() }
  claim every at in 1..result.size {
    if result[at - 1].words() == result[at].words() { result[at - 1].bracket < result[at].bracket }
  }

  decided = decide(draft, :everyone)
  stakes = words_at_stake(draft, decided)
  var found = List<Dispute>()
  for at, standing in standings(draft) {
    invariant every dispute in found { dispute.bracket < at }
    invariant every later in 0..found.size {
      every earlier in 0..later { found[earlier].bracket < found[later].bracket }
    }

    if standing == :open { found.push(dispute_at(draft, decided, stakes, at)) }
  }

  found.sorted_by(dispute => -dispute.words())
}

fn dispute_at(
  draft: Draft,
  decided: [Decision],
  stakes: Map<Branch, Int>,
  bracket: Int,
) -> Dispute {
  proved require decided == decide(draft, :everyone)
  claim result.bracket == bracket
  claim blames_fairly(draft, result)
  claim names_each_holdout(draft, result)
  claim names_lone_backer(draft, result)
  claim every holdup in result.holdups { holdup.words <= result.words() }

  if is_tied(draft, decided, bracket) { return Dispute { bracket, obstacle: :tie } }

  // No one delegation's consent would settle a bracket that's inside a tie.
  if draft.brackets[bracket].within.any(branch => is_tied(draft, decided, branch.bracket)) {
    return Dispute { bracket, obstacle: :several }
  }

  holdups = holdups_at(draft, stakes, bracket)
  prove every one in holdups {
    every other in holdups {
      if one.is_objection and other.outcome == :deletion { other.is_objection }
    }
  } by {
    objections_leave_no_backer_silent(draft, one, other)
  }

  objections = holdups.filter(holdup => holdup.is_objection)
  if not objections.is_empty() {
    return Dispute { bracket, obstacle: :one_objector, holdups: objections }
  }

  Dispute { bracket, obstacle: if holdups.is_empty() { :several } else { :one_silent }, holdups }
}

// A lone backer isn't lost when only the objections are listed: another holdup on its bracket needs
// a room of two, in which the backer accepts that alternative.
proof fn objections_leave_no_backer_silent(draft: Draft, one: Holdup, other: Holdup) {
  require is_true_of(draft, one),
    is_true_of(draft, other),
    one.branch.bracket == other.branch.bracket
  claim if one.is_objection and other.outcome == :deletion { other.is_objection }
}

fn is_tied(draft: Draft, decided: [Decision], bracket: Int) -> Bool {
  proved require decided == decide(draft, :everyone)
  claim result == has_tie(draft, bracket)

  decided[bracket] == :undecided
    and draft.brackets[bracket].alternatives.any(it => is_unanimous(it, draft.delegations))
}

fn holdups_at(draft: Draft, stakes: Map<Branch, Int>, bracket: Int) -> List<Holdup> {
  claim every holdup in result {
    holdup.branch.bracket == bracket and is_true_of(draft, holdup)
  }

  claim every alternative in 0..draft.brackets[bracket].alternatives.size {
    every seat, delegation in draft.delegations {
      branch = Branch { bracket, alternative }
      if is_alone(draft, path_to(draft, branch), seat) {
        any holdup in result {
          holdup.branch == branch and holdup.outcome == :agreement and holdup.holdout == delegation
        }
      }
    }
  }

  claim every seat, delegation in draft.delegations {
    if is_lone_backer(draft, draft.brackets[bracket], seat) {
      any holdup in result { holdup.outcome == :deletion and holdup.holdout == delegation }
    }
  }

  claim every later in 0..result.size {
    every earlier in 0..later { result[earlier].words >= result[later].words }
  }

  var holdups = List<Holdup>()
  for alternative in 0..draft.brackets[bracket].alternatives.size {
    branch = Branch { bracket, alternative }
    path = draft.brackets[bracket].within + [branch]
    holdout = draft.delegations[lone_holdout(draft, path) else continue]
    is_objection = path.any(step => draft.alternative(step).is_opposed_by(holdout.code))
    words = stakes.get(branch) else 0
    holdups.push(Holdup { branch, outcome: :agreement, holdout, is_objection, words })
  }

  if held_up_deletion(draft, stakes, bracket) is some(holdup) { holdups.push(holdup) }
  holdups.sorted_by(holdup => -holdup.words)
}

fn held_up_deletion(draft: Draft, stakes: Map<Branch, Int>, bracket: Int) -> Holdup? {
  holdout = draft.delegations[try lone_backer(draft, draft.brackets[bracket])]
  offered = List.filled_by(draft.brackets[bracket].alternatives.size, alternative => Branch {
    bracket,
    alternative,
  })

  backed = offered.filter(it => draft.alternative(it).is_accepted_by(holdout.code))
  unopposed = offered.filter(it => not draft.alternative(it).is_opposed_by(holdout.code))
  branch = try (longest(backed, stakes) else longest(unopposed, stakes))
  is_objection = not backed.is_empty()
    or draft.brackets[bracket].within.any(
      step => draft.alternative(step).is_opposed_by(holdout.code)
    )
  Holdup { branch, outcome: :deletion, holdout, is_objection, words: stakes.get(branch) else 0 }
}

// Of two that are as long, this is the first.
fn longest(branches: [Branch], stakes: Map<Branch, Int>) -> Branch? {
  branches.min_by(it => -(stakes.get(it) else 0))
}

// The seat of the only delegation that stands in the way of deleting the bracket.
fn lone_backer(draft: Draft, bracket: Bracket) -> Int? {
  claim if result is some(seat) { 0 <= seat < draft.delegations.size }
  claim every seat in 0..draft.delegations.size {
    (result == seat) == is_lone_backer(draft, bracket, seat)
  }

  room = draft.delegations
  if room.size < 2 { return none }
  backer = try decisions.only_true(
    room.map(seat => not bracket.alternatives.all(it => it.is_opposed_by(seat.code)))
  )

  for at, seat in room {
    if at != backer
        and not bracket.within.all(step => draft.alternative(step).is_accepted_by(seat.code)) {
      return none
    }
  }

  backer
}

// The seat of the only delegation that hasn't accepted every alternative on the path.
fn lone_holdout(draft: Draft, path: [Branch]) -> Int? {
  claim if result is some(seat) { 0 <= seat < draft.delegations.size }
  claim every seat in 0..draft.delegations.size { (result == seat) == is_alone(draft, path, seat) }

  decisions.only_true(
    draft.delegations.map(
      seat => not path.all(step => draft.alternative(step).is_accepted_by(seat.code))
    )
  )
}

// An alternative's words are its own, and those of the settled brackets inside it.
fn words_at_stake(draft: Draft, decided: [Decision]) -> Map<Branch, Int> {
  var wordings = Map<Branch, Text>()
  for token in draft.tokens {
    lead = if draft.leads.has(token.start) { " " } else { "" }
    for branch in reverse token.within {
      wordings.get_or_insert(branch, "").add("{lead}{wording_of(token)}")
      if decided[branch.bracket] != :takes(branch.alternative) { break }
    }
  }

  var stakes = Map<Branch, Int>()
  for branch, wording in wordings {
    stakes[branch] = unicode.words(wording).count(word => word.chars.any(unicode.is_word_char))
  }

  stakes
}

// A bracket only parts two words if it has a blank just inside it.
fn wording_of(token: Token) -> Str {
  match token.kind {
    :line_break => " "
    :open(_) | :close(_) if token.is_padded() => " "
    else => if token.is_wording() { token.wording() } else { "" }
  }
}

// Two delegations are at odds where one accepts wording that the other opposes. Silence takes no
// side.
pub fn are_at_odds(bracket: Bracket, one: Str, other: Str) -> Bool {
  bracket.alternatives.any(it => it.is_accepted_by(one) and it.is_opposed_by(other))
    or bracket.alternatives.any(it => it.is_accepted_by(other) and it.is_opposed_by(one))
}

// Two delegations, by their seats, and the number of open brackets that divide them.
pub data Rift { one: Int, other: Int, count: Int }

// The deepest come first.
pub fn rifts(draft: Draft, open: [Dispute]) -> List<Rift> {
  room = draft.delegations
  var found = List<Rift>()
  for one in 0..room.size {
    for other in one + 1..room.size {
      count =
        open.count(it => are_at_odds(draft.brackets[it.bracket], room[one].code, room[other].code))
      if count > 0 { found.push(Rift { one, other, count }) }
    }
  }

  found.sorted_by(rift => -rift.count)
}

// Whether a bracket sets two named delegations against each other, or one against anyone.
pub fn divides(bracket: Bracket, named: [Delegation], room: [Delegation]) -> Bool {
  match named {
    [] => true
    [one] => room.any(other => are_at_odds(bracket, one.code, other.code))
    [one, other, ..] => are_at_odds(bracket, one.code, other.code)
  }
}
