import ./helpers { draft_of }

// The tokens after the three delegations' lines.
fn tokens_of(text: Str) -> List<Token> { draft_of(text).tokens[6..] }

test "a token's wording has none of its notation" {
  wording = tokens_of(`1. See \[<paragraph 1>[ too {+A}]`).filter(it => it.is_wording())
  expect wording.map(it => "{it.wording()}") == ["1. See ", "[", "paragraph 1", "too"]
}

test "a blank before a bar doesn't pad it, but a line break on either side breaks its line" {
  delimiters = tokens_of("[a |b| c\n|d\n]").filter(it => not it.is_wording())
  expect delimiters.map(it => it.is_padded()) == [false, false, true, false, true]
  expect delimiters.map(it => it.breaks_line()) == [false, false, false, true, true]
}
