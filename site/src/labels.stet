// Decides whether a token begins with its paragraph's number, which is then typeset as a label.
//
// That's asked twice. provisions.stet asks it of the source, for every way that the brackets could
// be decided, and galley.stet asks it of one reading. They have to agree, since a label with no
// provision would never be renumbered. So each only says where the token stands, and the answer
// comes from here. count_model.tests checks that every label has a provision.
import ./draft { Draft, Token }
import ./numbering { Numbered, has_words_of, split_item, split_number }
import ./numerals { plain_number }
import ./prose { Run }

// Where a token has to stand in its paragraph if it's to have a number.
pub type Spot = at_start | after_clause_number

// In "1. (a) Nets", `first` is the "1.", and `item` is the "(a)". In "1. [(a) Nets]", they're in
// two tokens.
pub data Labels { first: Numbered? = none, item: Numbered? = none }

pub spec fn are_cut_from(labels: Labels, text: [u8]) -> Bool {
  match labels.first {
    some(first) => has_words_of(first, text)
      and if labels.item is some(item) { has_words_of(item, first.wording) }
    none => if labels.item is some(item) { has_words_of(item, text) }
  }
}

pub fn labels_of(token: Token, draft: Draft, spot: Spot) -> Labels {
  claim are_cut_from(result, token.text)

  if not may_have_number(token, draft) { return Labels {} }
  match spot {
    :at_start => spelt_labels(token, draft)
    :after_clause_number => Labels { item: split_item(token.text) }
  }
}

// Wording that follows a "]" on its line can come first in a reading, but it wasn't typed as the
// paragraph's number.
pub fn may_have_number(token: Token, draft: Draft) -> Bool {
  if token.kind != :words { return false }
  earlier = draft.tokens[..draft.tokens.partition_point(it => it.start < token.start)]
  previous = earlier.last() else return true
  previous.kind is not :close(_) or previous.breaks_line()
}

// A token's wording after whatever is spelt as a number, for finding a removed phrase's capital.
// That needn't be a label, but a dash in the middle of a line is never taken for a bullet.
pub fn past_numbers(token: Token, draft: Draft, opens_line: Bool) -> Text {
  labels = spelt_labels(token, draft)
  first = labels.first else return token.wording()
  if first.style == :bullet and not opens_line { return token.wording() }
  labels.item?.wording else first.wording
}

// This goes by the spelling alone, wherever the token stands.
fn spelt_labels(token: Token, draft: Draft) -> Labels {
  claim are_cut_from(result, token.text)

  first = split_number(token.text, wording_after(token, draft)) else return Labels {}
  item = if first.style == :clause { split_item(first.wording) } else { none }
  Labels { first, item }
}

// The next wording on the token's line. It's from the source, so that every view has the same
// numbers.
fn wording_after(token: Token, draft: Draft) -> Str {
  for next in draft.tokens[draft.tokens.partition_point(it => it.start <= token.start)..] {
    match next.kind {
      :line_break => break
      :open(_) | :bar(_) | :close(_) | :tag(_) => {}
      else => if not next.text.is_blank() { return next.wording() }
    }
  }

  ""
}

// The provision whose number this run is. A run only knows the last provision that began in its
// token, so the two in "1. (a)" are told apart by their text. That takes both labels of "1. (1)"
// for the clause's, which README.md gives as a known limit.
pub fn numbered_by(run: Run, draft: Draft) -> Int? {
  if run.role == :article { return run.provision }
  if run.role != :label { return none }
  start = draft.provisions[run.provision].start
  number = plain_number(run.text)
  for at in draft.provisions.partition_point(it => it.start < start)..=run.provision {
    if draft.provisions[at].number == number { return at }
  }

  none
}
