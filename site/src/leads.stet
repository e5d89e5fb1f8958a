// Finds the later alternatives that don't join straight on to the wording before their bracket.
import unicode
import ./draft { Draft, Lead, Token, are_rivals }
import ./labels { labels_of }

pub fn leads_in(draft: Draft) -> Map<Int, Lead> {
  var leads = Map<Int, Lead>()

  // By bracket, whether its first wording hangs on the word before.
  var hangs = Map<Int, Bool>()
  for at, delimiter in draft.tokens {
    (:open(bracket) | :bar(bracket)) = delimiter.kind else continue
    first = first_content(draft, at) else continue
    if delimiter.kind is :bar(_) and starts_paragraph(draft, at, first) {
      leads[draft.tokens[at + 1].start] = :new_paragraph
    } else if hangs.get(bracket) == true and delimiter.is_padded() {
      leads[draft.tokens[at + 1].start] = :space
    }

    if not hangs.has(bracket) { hangs[bracket] = begins_with_punctuation(draft, first) }
  }

  leads
}

// The first wording or heading in the alternative that a "[" or a "|" begins, however deep it is.
fn first_content(draft: Draft, delimiter: Int) -> Int? {
  for at in delimiter + 1..draft.tokens.size {
    if draft.tokens[at].within.size <= draft.tokens[delimiter].within.size { break }
    if draft.tokens[at].is_content() { return at }
  }

  none
}

fn starts_paragraph(draft: Draft, bar: Int, first: Int) -> Bool {
  if draft.tokens[bar + 1..first].any(it => it.breaks_line()) { return false }
  token = draft.tokens[first]

  // A heading can follow its rival on one line, and would make a heading of what it ran on from.
  if token.kind == :heading { return true }
  draft.tokens[bar].breaks_line()
    and labels_of(token, draft, :at_start).first?.style is some(:clause | :item)
}

// The punctuation in ",000" and ".[5 | 8]" is part of a figure.
fn begins_with_punctuation(draft: Draft, at: Int) -> Bool {
  token = draft.tokens[at]
  if token.text[0] is not ',' | ';' | ':' | '.' { return false }
  after: Str = if token.text.size > 1 { token.text[1..] } else { text_after(draft, at) }
  not after.first_chars(1).chars.any(unicode.is_word_char)
}

// What comes straight after a token, past its rivals and any bracket's edge that has no blank.
fn text_after(draft: Draft, at: Int) -> Str {
  for next in draft.tokens[at + 1..] {
    if next.kind is :bar(_) | :tag(_) { continue }
    if next.kind is :open(_) | :close(_) and not next.is_padded() { continue }
    if not are_rivals(next.within, draft.tokens[at].within) { return next.wording() }
  }

  ""
}
