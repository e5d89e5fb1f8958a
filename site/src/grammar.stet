// What a source means, for the parser's claims. The parser keeps a stack, and this only counts
// delimiters, so the two don't share a method. None of this runs.
import unicode
import ./draft { Alternative, Branch, Delegation, Draft, Stance, Token }
import ./lexer { Piece, code_in, entries_in }

// Brackets are numbered in the order that they open.
pub spec fn opened_before(pieces: [Piece], at: Int) -> Int {
  require 0 <= at <= pieces.size

  pieces[..at].count(piece => piece.shape == :open)
}

pub spec fn depth_before(pieces: [Piece], at: Int) -> Int {
  require 0 <= at <= pieces.size

  opened_before(pieces, at) - pieces[..at].count(piece => piece.shape == :close)
}

pub spec fn closes_every_bracket(pieces: [Piece]) -> Bool { depth_before(pieces, pieces.size) == 0 }

// Whether the piece at `opening` is a "[" whose "]" doesn't come before `at`.
pub spec fn is_still_open(pieces: [Piece], opening: Int, at: Int) -> Bool {
  require 0 <= opening < at <= pieces.size

  pieces[opening].shape == :open and every later in opening + 1..=at {
    depth_before(pieces, later) > depth_before(pieces, opening)
  }
}

// How many times that bracket has been divided before `at`. A "|" in an inner one doesn't count.
pub spec fn bars_before(pieces: [Piece], opening: Int, at: Int) -> Int {
  require 0 <= opening < at <= pieces.size

  if at == opening + 1 { return 0 }
  is_own_bar = pieces[at - 1].shape == :bar
    and depth_before(pieces, at - 1) == depth_before(pieces, opening) + 1
  bars_before(pieces, opening, at - 1) + Int(is_own_bar)
}

// Whether `path` has each bracket that's still open before `at`, at the alternative that has been
// reached, and nothing else.
pub spec fn is_path_before(pieces: [Piece], at: Int, path: [Branch]) -> Bool {
  require 0 <= at <= pieces.size

  path.size == depth_before(pieces, at) and every opening in 0..at {
    if is_still_open(pieces, opening, at) {
      path.get(depth_before(pieces, opening)) is some(branch)
        and branch.bracket == opened_before(pieces, opening)
        and branch.alternative == bars_before(pieces, opening, at)
    }
  }
}

// Each line that names a delegation has a seat of its own, in order, and there are no others.
pub spec fn seats_everyone(room: [Delegation], pieces: [Piece]) -> Bool {
  roll = pieces.filter(piece => piece.shape == :roll_call)
  room.size == roll.size
    and (every seat in 0..room.size { room[seat].code == code_in(roll[seat].text) })
    and every later in 0..room.size {
      every earlier in 0..later { room[earlier].code != room[later].code }
    }
}

// Whether a text has no bracket, bar or brace.
pub spec fn is_plain(text: [u8]) -> Bool {
  every byte in text { not lexer.is_delimiter(byte) }
}

pub spec fn has_plain_roll(pieces: [Piece]) -> Bool {
  every piece in pieces {
    if piece.shape == :roll_call { is_plain(piece.text) }
  }
}

pub spec fn is_read_from(token: Token, piece: Piece) -> Bool {
  token.text == piece.text and token.start == piece.start and match token.kind {
    :words => piece.shape == :words
    :escape => piece.shape == :escape
    :reference => piece.shape == :reference
    :line_break => piece.shape == :line_break
    :heading => piece.shape == :heading
    :roll_call => piece.shape == :roll_call and token.within.is_empty()
    :open(_) => piece.shape == :open
    :bar(_) => piece.shape == :bar
    :close(_) => piece.shape == :close
    :tag(branch) => piece.shape == :tag and token.within.last() == branch
    :mistake => false
  }
}

// Whether each token knows every alternative around it. That leaves out "|" and "]", which have no
// wording.
pub spec fn are_placed(tokens: [Token], pieces: [Piece]) -> Bool {
  tokens.size <= pieces.size and every at, token in tokens {
    is_read_from(token, pieces[at])
      and (token.kind is :bar(_) | :close(_) or is_path_before(pieces, at, token.within))
      and if token.kind is :open(number) { number == opened_before(pieces, at) }
  }
}

// Whether there's a bracket for each "[" and no other, with the same alternatives around it.
pub spec fn lists_its_brackets(draft: Draft) -> Bool {
  (every token in draft.tokens {
    if token.kind is :open(number) {
      draft.brackets.get(number) is some(bracket) and bracket.within == token.within
    }
  })
    and every number in 0..draft.brackets.size {
      any token in draft.tokens { token.kind == :open(number) }
    }
}

// Whether an entry such as "+kor" gives this delegation this stance. No entry gives silence.
pub spec fn is_entry(entry: Str, code: Str, stance: Stance) -> Bool {
  entry.size > 1
    and (entry[0], stance) is ('+', :supports) | ('*', :prefers) | ('-', :opposes)
    and unicode.upper(entry[1..]) == code
}

// Whether the stances are just those that the entries give.
pub spec fn are_given_by(stances: Map<Text, Stance>, entries: [Text]) -> Bool {
  (every code, stance in stances {
    any entry in entries { is_entry(entry, code, stance) }
  })
    and every entry in entries {
      any code, stance in stances { is_entry(entry, code, stance) }
    }
}

// Whether each alternative has the stances that its own tag gives, or none if it has no tag.
pub spec fn follows_its_tags(draft: Draft) -> Bool {
  (every token in draft.tokens {
    if token.kind is :tag(branch) {
      draft.brackets.get(branch.bracket) is some(bracket)
        and bracket.alternatives.get(branch.alternative) is some(alternative)
        and are_given_by(alternative.stances, entries_in(token.text))
    }
  })
    and every number, bracket in draft.brackets {
      every at, alternative in bracket.alternatives {
        alternative.stances.is_empty() or any token in draft.tokens {
          token.kind == :tag(Branch { bracket: number, alternative: at })
        }
      }
    }
}
