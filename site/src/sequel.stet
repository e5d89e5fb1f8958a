// Reads on past a reference, in every way that the brackets after it could be decided.
import ./characters { past_blanks, split_word }
import ./draft { Draft, are_rivals }
import ./numerals { past_figures }

// What's left to read of a token. It `is_past_removal` if other wording has to go for it to be
// next.
data Sequel { token: Int, text: Text, is_past_removal: Bool = false }

// Whether "of" can come next after this token, and then "Article" or a reference.
pub fn is_of_another(draft: Draft, reference: Int) -> Bool {
  sequels(draft, reference, "").any(next => {
    (word, rest) = split_word(next.text)
    word.lower_ascii() == "of" and sequels(draft, next.token, rest).any(it => cites(it, draft))
  })
}

fn cites(next: Sequel, draft: Draft) -> Bool {
  if draft.tokens[next.token].kind == :reference { return true }
  (word, rest) = split_word(next.text)
  if word.lower_ascii() is not "article" | "articles" { return false }

  // "Of [this | that] Article" names no other, but "of [draft] Article 2" does.
  not next.is_past_removal
    or sequels(draft, next.token, rest).any(it => past_figures(it.text) is not none)
}

// The wording that can come next, on this line or the one below, once only `rest` is left of the
// token `at`.
fn sequels(draft: Draft, at: Int, rest: Str) -> List<Sequel> {
  if not past_blanks(rest).is_empty() { return [Sequel { token: at, text: past_blanks(rest) }] }
  within = draft.tokens[at].within
  var found = List<Sequel>(), line_breaks = 0
  for next in at + 1..draft.tokens.size {
    token = draft.tokens[next]
    if token.kind == :line_break and within.starts_with(token.within) { line_breaks += 1 }
    if line_breaks > 1 { break }
    text = past_blanks(token.text)
    if not token.is_content() or text.is_empty() or are_rivals(token.within, within) { continue }

    // No reading gets this far into an alternative without its first wording.
    if found.last() is some(last) and token.within.starts_with(draft.tokens[last.token].within) {
      continue
    }

    is_past_removal = found.any(it => not are_rivals(draft.tokens[it.token].within, token.within))
    found.push(Sequel { token: next, text, is_past_removal })
    if within.starts_with(token.within) { break }
  }

  found
}
