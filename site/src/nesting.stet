// Which alternatives are around a piece of the source. The parser keeps a stack, and this only
// counts marks, so that its claims don't share its method. None of this runs.
import ./draft { Branch }
import ./lexer { Piece }

// Brackets are numbered in the order that they open.
pub spec fn opened_before(pieces: [Piece], at: Int) -> Int {
  require 0 <= at <= pieces.size

  pieces[..at].count(piece => piece.shape == :open)
}

pub spec fn depth_before(pieces: [Piece], at: Int) -> Int {
  require 0 <= at <= pieces.size

  opened_before(pieces, at) - pieces[..at].count(piece => piece.shape == :close)
}

// Whether the piece at `opening` is a "[" whose "]" doesn't come before `at`.
pub spec fn is_still_open(pieces: [Piece], opening: Int, at: Int) -> Bool {
  require 0 <= opening < at <= pieces.size

  pieces[opening].shape == :open and every later in opening + 1..=at {
    depth_before(pieces, later) > depth_before(pieces, opening)
  }
}

// How many times that bracket has been divided before `at`. A "|" in an inner one doesn't count.
pub spec fn bars_before(pieces: [Piece], opening: Int, at: Int) -> Int {
  require 0 <= opening < at <= pieces.size

  if at == opening + 1 { return 0 }
  is_own_bar = pieces[at - 1].shape == :bar
    and depth_before(pieces, at - 1) == depth_before(pieces, opening) + 1
  bars_before(pieces, opening, at - 1) + Int(is_own_bar)
}

// Whether `path` has each bracket that's still open before `at`, at the alternative that has been
// reached, and nothing else.
pub spec fn is_path_before(pieces: [Piece], at: Int, path: [Branch]) -> Bool {
  require 0 <= at <= pieces.size

  path.size == depth_before(pieces, at) and every opening in 0..at {
    if is_still_open(pieces, opening, at) {
      path.get(depth_before(pieces, opening)) is some(branch)
        and branch.bracket == opened_before(pieces, opening)
        and branch.alternative == bars_before(pieces, opening, at)
    }
  }
}

// What one piece does to the parser's stack, when `opened` brackets came before it.
pub spec fn is_step(piece: Piece, opened: Int, before: [Branch], after: [Branch]) -> Bool {
  match piece.shape {
    :open => after.size == before.size + 1
      and after[..before.size] == before
      and after[before.size].bracket == opened
      and after[before.size].alternative == 0
    :bar => before.size > 0
      and after.size == before.size
      and after[..before.size - 1] == before[..before.size - 1]
      and after[before.size - 1].bracket == before[before.size - 1].bracket
      and after[before.size - 1].alternative == before[before.size - 1].alternative + 1
    :close => before.size > 0 and after == before[..before.size - 1]
    else => after == before
  }
}

pub proof fn stack_follows_the_marks(pieces: [Piece], at: Int, before: [Branch], after: [Branch]) {
  require 0 <= at < pieces.size
  require is_path_before(pieces, at, before)
  require is_step(pieces[at], opened_before(pieces, at), before, after)
  claim is_path_before(pieces, at + 1, after)
}
