import ./helpers { draft_of }

fn addresses_in(lines: [Text]) -> List<Text> {
  draft = draft_of(lines.join("\n"))
  List.filled_by(draft.brackets.size, at => address_of_bracket(draft, at))
}

test "a bracket's address leaves out the parts that it lacks" {
  lines: List<Text> = [
    "[x]",
    "2. [x]",
    "## Article 3 bis. [x]",
    "[x]",
    "(a) [x]",
    "1ter. (b bis) [x]",
    "(iv) [x]",
    "– [x]",
    "unless [x]",
    "3.1 [X]",
    "a) [x]",
    "### Boats",
    "1. [x]",
    "## Annex",
    "[x]",
    "1. [x]",
  ]

  expect addresses_in(lines) == [
    "",
    "paragraph 2",
    "Article 3 bis",
    "Article 3 bis",
    "Article 3 bis, subparagraph (a)",
    "Article 3 bis, paragraph 1 ter(b bis)",
    "Article 3 bis, paragraph 1 ter(b bis)(iv)",
    "Article 3 bis, paragraph 1 ter(b bis)(iv)",
    "Article 3 bis, paragraph 1 ter",
    "Article 3 bis, paragraph 3.1",
    "Article 3 bis, paragraph 3.1(a)",
    "Article 3 bis, paragraph 1",
    "",
    "paragraph 1",
  ]
}

test "a bracket is where its first wording is, and a rival's numbers don't count" {
  expect addresses_in(["1. Nets", "[", "2. Pots", "3. Lines", "| (a) [x]", "]", "[ | ]"])
    == ["paragraph 2", "paragraph 1(a)", "paragraph 1(a)"]
  expect addresses_in([`[{+A} | ## Article 2] [x]`, "## [Article 3 | Article 4]"])
    == ["Article 2", "Article 2", "Article 3"]
  expect addresses_in(["[(a) nets | (a) pots] are [x]"]) == ["subparagraph (a)", "subparagraph (a)"]
}

test "only a heading of two marks that begins with its number is an article" {
  for heading in ["Article 5", "ARTICLE\u{a0}5: Terms", "Article 5 terms", "Article 5 – Bis"] {
    expect addresses_in(["## {heading}", "[x]"]) == ["Article 5"]
  }

  for heading in [
    "# Article 5", "### Article 5", "## Article 5A", "## Article 5.1", "## Articles 5",
    "## Article 5-1",
  ] {
    expect addresses_in([heading, "[x]"]) == [""]
  }
}

// The address of each of these items, in turn.
fn items(numerals: Str) -> Text {
  lines = numerals.split_text(",").map(it => "({it}) [x]")
  addresses_in(lines).map(it => "{it.trim_prefix("subparagraph ")}").join(" ")
}

test "a numeral that could be either is a letter after the letter before it" {
  expect items("h,i,j") == "(h) (i) (j)"
  expect items("h,i,i bis") == "(h) (i) (i bis)"
  expect items("g,i,h") == "(g) (g)(i) (h)"
  expect items("h,i,ii,i,j") == "(h) (h)(i) (h)(ii) (i) (j)"
  expect items("h,i,i,ii") == "(h) (i) (i)(i) (i)(ii)"
  expect items("u,iv,v,v") == "(u) (u)(iv) (u)(v) (v)"
  expect items("w,i,x") == "(w) (w)(i) (x)"
  expect items("hh,ii") == "(hh) (ii)"
  expect addresses_in(["(h) Nets", "1. Pots", "(i) [x]", "(h) (i) [x]"])
    == ["paragraph 1(i)", "paragraph 1(h)(i)"]
}
