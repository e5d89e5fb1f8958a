// How a reference reads, and when it's marked.
import ./full_draft { full_draft }
import ./helpers { draft_of, hake, hollow, read, read_renumbered }
import ./prose { plain_text }

// As wording

test "a reference is shown without its angle brackets, and is tidied as wording" {
  expect read(`1. [Where possible, {-A}] <paragraph  1> [too {-A}].`) == "1. Paragraph 1."
  expect read(`1. [<Paragraph 1> aside, {-A}] nets go.`) == "1. Nets go."
  expect plain_text(full_draft(draft_of(hake)))
    .lines()
    .has("3. Paragraph 1(b) and paragraph 2 bind boats <12 m.")
}

test "a reference takes a capital that's passed on, unless it's marked" {
  text = `1. Each Party marks: / [(a) pots; {-A}] / (b) nets that are: / [(i) fixed; {-A}] / `
    + `(ii) drifting. / 2. [Where possible, {-A}] <paragraph 1(b)(ii)> applies.`
  expect read_renumbered(text)
    == "1. Each Party marks: / (a) nets that are: / (i) drifting. / 2. Paragraph 1(a)(i) applies."
  expect read_renumbered(text.replace("1(b)(ii)", "1(a)"))
    .ends_with("2. [removed: paragraph 1(a)] applies.")
}

test "any other angle bracket is plain text" {
  text = each("<12 m", "a <b> c <", "< Article 9>", "<Articled> clerks", "<ARTICLE 9>", "5 < ;")
  expect read(text) == text
  expect read(`See \<Article 9>.`) == "See <Article 9>."
}

// Where it leads

test "references follow their provisions, and one to a removed article is marked" {
  expect read_renumbered(hake, :delegation("B")).split_text(" / ") == [
    "Article 1. Scope",
    "1. This covers hake.",
    "2. It is subject to Article 3, paragraph 2 and to Article 4 of the Code.",
    "Article 2. Gear",
    "1. No Party shall permit:",
    "(a) explosives;",
    "(b) poison.",
    "2. Trawling is banned.",
    "3. Paragraph 1(a) and paragraph 2 bind boats <12 m.",
    "Article 3. Research",
    "1. It is subject to [removed: Articles 2 and 3].",
    "2. It is exempt from Article 2, paragraph 1(b).",
  ]
}

test "a range names only its ends" {
  expect read_renumbered(`2. A / [3. B {-A}] / 4bis. <paragraphs 2 to 4 bis>`)
    == "1. A / 2. paragraphs 1 to 2"
}

test "a reference leads to either of two rivals, but not to either of two places" {
  rivals = `[1. Nets. {+A} | 1. Pots. {+B}] / [2. Lines. {-A -B -C}] / 3. See <paragraph 1>.`
  expect read_renumbered(rivals) == "1. Nets. / 2. See paragraph 1."
  expect read_renumbered(rivals, :delegation("C"))
    == "[undecided] / 2. See [undecided: paragraph 1]."
  expect read_renumbered("1. Nets. / 1. Pots. / 2. See <paragraph 1>.")
    == "1. Nets. / 2. Pots. / 3. See [ambiguous: paragraph 1]."
  expect read_renumbered(`[1. Nets. {-A}] / 1. Pots. / 2. See <paragraph 1>.`)
    == "1. Pots. / 2. See paragraph 1."
}

test "a number that's left alone can be cited, and one that has gone can't" {
  expect read(hollow) == "Article 2. / 2. / (a) nets, as paragraph 2 says."
  expect read_renumbered(hollow) == "Article 1. / 1. / (a) nets, as paragraph 1 says."
  expect read_renumbered("{hollow} / <Article 1>, <paragraph 1>")
    .ends_with("[removed: Article 1], [removed: paragraph 1]")
}

test "an article is looked for under the reference's own title first" {
  text =
    `# One / ## Article 1 / # Two / [## Article 1 {-A}] / ## Article 2 / <Article 1>, <Article 2>`
  expect read_renumbered(text).ends_with("[removed: Article 1], Article 1")
  expect read_renumbered(text, :delegation("B")).ends_with("[undecided: Article 1], Article 2")
}

// When it can't be followed

test "a reference is marked whether or not the reading is renumbered" {
  for (on, off) in [
    ("2. It covers squid.", "1 bis. It covers squid."),
    (
      "2. Paragraph 1(a) and [removed: paragraph 2] bind boats <12 m.",
      "3. Paragraph 1(b) and [removed: paragraph 2] bind boats <12 m.",
    ),
    ("1. It is subject to Articles 2 and 3.", "2. It is subject to Articles 2 and 3."),
  ] {
    expect read_renumbered(hake).split_text(" / ").has(on)
    expect read(hake).split_text(" / ").has(off)
  }
}

test "the agreed text marks its references to undecided provisions, even with no other marks" {
  lines = read_renumbered(hake, :everyone).split_text(" / ").map(it => "{it}")
  expect lines == [
    "Article 1. Scope",
    "1. This covers hake.",
    "[…]",
    "3. It is subject to Article 4, paragraph 2 and to Article 4 of the Code.",
    "[…]",
    "Article 3. Gear",
    "1. No Party shall permit:",
    "(a) explosives;",
    "(b) poison.",
    "[…]",
    "3. Paragraph 1(a) and [undecided: paragraph 2] bind boats <12 m.",
    "Article 4. Research",
    "1. It is subject to [undecided: Articles 2 and 3].",
    "2. It is exempt from Article 3, paragraph 1(b).",
  ]
  expect read_renumbered(hake, :everyone, marks: false)
    == lines.filter(it => it != "[…]").join(" / ")
}

test "a clause that only the agreed text's switch hides is undecided" {
  text = "1. [Nets]. / 2. See <paragraph 1>."
  expect read_renumbered(text, :everyone) == "1. […]. / 2. See paragraph 1."
  expect read_renumbered(text, :everyone, marks: false) == "2. See [undecided: paragraph 1]."
}

test "a clause that has lost its heading isn't taken for another article's" {
  text = `## Article 1 / 1. A / [## Article 2 {-A}] / 1. B / 2. <paragraph 1>, <paragraph 2>, <Article 2, paragraph 2>`
  expect read_renumbered(text)
    .ends_with("3. [ambiguous: paragraph 1], paragraph 3, [removed: Article 2, paragraph 2]")
}

test "a reference is marked if renumbering gives another provision its number" {
  parts = "# One / ## Article 1 / ## Article 2 / # Two / ## Article 3 / <Article 1>, <Article 2>"
  expect read(parts).ends_with("Article 1, Article 2")
  expect read_renumbered(parts).ends_with("[ambiguous: Article 1], Article 2")
  sections = "## Article 1 / 1. A / ### Boats / 2. <paragraph 2>"
  expect read(sections).ends_with("2. paragraph 2")
  expect read_renumbered(sections).ends_with("1. [ambiguous: paragraph 2]")
}

test "removed comes before ambiguous, and ambiguous before undecided" {
  text = `[1. A {-A}] / [2. B] / [2. C] / [3. D] / 4. <paragraphs 3, 2 and 1>; <paragraphs 3 and 2>`
  expect read(text, renumbers: each(true, false))
    .ends_with("[removed: paragraphs 3, 2 and 1]; [ambiguous: paragraphs 3 and 2]")
}

// With "of"

// REFERENCE is in Article 1, whose paragraphs aren't renumbered as Article 2's are.
const two_articles = `## Article 1 / [1. Old. {-A +B}] / 2. Nets are marked. / 3. See REFERENCE. / `
  + `## Article 2 / [1. Lines are cut. {+A -B}] / 2. Pots are tagged.`

fn citing(reference: Str, code: Str) -> Text {
  lines = read_renumbered(two_articles.replace("REFERENCE", reference), :delegation(code))
    .split_text(" / ")
  lines.first_where(it => it.contains("See")) else panic("the reference is common ground")
}

test "a paragraph of another article follows that article, in the order that it was typed" {
  expect citing("<paragraph 2 of Article 2>", "A") == "2. See paragraph 2 of Article 2."
  expect citing("<paragraph 2 of Article 2>", "B") == "3. See paragraph 1 of Article 2."
  expect citing("<paragraphs 1 and 2 of Article 2>", "B")
    == "3. See [removed: paragraphs 1 and 2 of Article 2]."
}

test "a paragraph of another article can't be cited in two parts" {
  reference = each(
    "<paragraph 2> of <Article 2>",
    "<paragraph 2> of Article 2",
    "<paragraph 2> of [<Article 1> | <Article 2>]",
  )

  text = two_articles.replace("REFERENCE", reference)
  expect draft_of(text).problems.map(it => it.message)
    == ["Write it as one reference, as in <paragraph 2 of Article 2> or <paragraph 2(b)>."]
}

test "a paragraph of this article can" {
  expect citing("<paragraph 2> of this Article", "A") == "2. See paragraph 1 of this Article."
}
