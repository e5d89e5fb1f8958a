// Joins the claims of the parser, the readings and the list of disputes, so that they're known to
// fit together, from the source as it's typed. None of this runs.
import ./disputes { ranked }
import ./draft { Branch, Draft }
import ./grammar { bars_before, is_entry, is_still_open, opened_before }
import ./lexer { Piece, code_in, entries_in }
import ./parser { parse }
import ./reading { chosen_parts, decide, has_accepted, is_reached }
import ./standing { standings }

// Whether the alternative's own tag has "+" or "*" before the code on each delegation's line.
spec fn is_backed_by_all(draft: Draft, pieces: [Piece], branch: Branch) -> Bool {
  opaque

  any tag in draft.tokens {
    tag.kind == :tag(branch) and every line in pieces.filter(piece => piece.shape == :roll_call) {
      any entry in entries_in(tag.text) {
        is_entry(entry, code_in(line.text), :supports)
          or is_entry(entry, code_in(line.text), :prefers)
      }
    }
  }
}

// Take any words in the agreed text, and any "[" that's still open there. Every delegation that's
// named in the source has backed the words' alternative of that bracket, in writing.
pub proof fn agreed_words_are_backed_by_all(source: Str, at: Int, opening: Int) {
  claim if lexer.split(source) returns pieces
      and parse(source) returns draft
      and chosen_parts(draft, :everyone) returns some(parts) {
    if 0 <= opening < at < pieces.size
        and pieces[at].shape is :words | :escape | :reference
        and (any part in parts { part.token == draft.tokens[at] })
        and is_still_open(pieces, opening, at) {
      any branch in draft.tokens[at].within {
        branch.bracket == opened_before(pieces, opening)
          and branch.alternative == bars_before(pieces, opening, at)
          and is_backed_by_all(draft, pieces, branch)
      }
    }
  }

  if lexer.split(source) returns pieces
      and parse(source) returns draft
      and chosen_parts(draft, :everyone) returns some(parts) {
    if 0 <= opening < at < pieces.size
        and pieces[at].shape is :words | :escape | :reference
        and parts.first_where(part => part.token == draft.tokens[at]) is some(part)
        and is_still_open(pieces, opening, at) {
      branch = draft.tokens[at].within[grammar.depth_before(pieces, opening)]
      acceptance_is_in_writing(draft, pieces, branch)
    }
  }
}

proof fn acceptance_is_in_writing(draft: Draft, pieces: [Piece], branch: Branch) {
  require grammar.follows_its_tags(draft), grammar.seats_everyone(draft.delegations, pieces)
  require draft.delegations.size > 0,
    every seat in draft.delegations { has_accepted(draft, seat.code, branch) }
  claim is_backed_by_all(draft, pieces, branch)

  prove has_accepted(draft, draft.delegations[0].code, branch)
  prove any tag in draft.tokens { tag.kind == :tag(branch) }
}

// Unless a mistake is reported, no "[" is passed over. It opens a bracket, or else it's escaped.
pub proof fn no_bracket_is_hidden(source: Str) {
  claim if lexer.split(source) returns pieces
      and parse(source) returns draft
      and draft.problems.is_empty() {
    every piece in pieces {
      if piece.text.has('[') { piece.shape is :open | :escape }
    }
  }
}

// Each "[…]" in the agreed text is on the list of disputes. So once that list is empty, the agreed
// text has no open point.
pub proof fn open_points_are_listed(source: Str) {
  claim if parse(source) returns draft
      and chosen_parts(draft, :everyone) returns some(parts)
      and standings(draft) returns _
      and ranked(draft) returns listed {
    every part in parts {
      if part.token.kind is :open(number) and part.fate == :undecided {
        any dispute in listed { dispute.bracket == number }
      }
    }
  }

  if parse(source) returns draft
      and chosen_parts(draft, :everyone) returns some(parts)
      and standings(draft) returns found
      and ranked(draft) returns listed {
    prove every at, part in parts {
      if part.token.kind is :open(number) and part.fate == :undecided {
        any dispute in listed { dispute.bracket == number }
      }
    } by {
      if part.token.kind is :open(number) {
        decided = decide(draft, :everyone)
        prove parts.map(it => it.token)[at] == part.token
        prove draft.tokens.has(part.token) and is_reached(part.token.within, decided)

        // The "[" was reached, so nothing around its bracket has been set aside.
        prove draft.brackets.get(number) is some(bracket) and bracket.within == part.token.within
        prove found[number] == :open
      }
    }
  }
}
