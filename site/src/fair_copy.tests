import ./helpers {
  alba, draft_of, hake, hollow, paragraphs_of, picked, read, read_renumbered, styled,
}

test "articles count under each title, and clauses under each heading" {
  expect read_renumbered(
    "# One / ## Article 2 / 2. A / ### Boats / 3. B / ## Annex / 4. C / ## article 7bis: D / # Two / ## Article 9"
  ) == "One / Article 1 / 1. A / Boats / 1. B / Annex / 1. C / article 2: D / Two / Article 1"
}

test "an inserted number becomes an ordinary one, and other forms stay" {
  expect read_renumbered(
    "1. A / 1ter. (b) B / (b bis) C / (ii quater) D / 3.1 E / c) F / (2) G / (C) H / 7. I"
  ) == "1. A / 2. (a) B / (b) C / (i) D / 3.1 E / a) F / (2) G / (C) H / 3. I"
}

test "a long list runs on past its last letter" {
  expect read_renumbered("(b) A / ".repeat(28)).ends_with("(y) A / (z) A / (aa) A / (bb) A")
  expect read_renumbered("(ii) A / ".repeat(41)).ends_with("(xxxix) A / (xl) A / (xli) A")
}

test "a paragraph only ends a list if a first item was typed after it" {
  expect read_renumbered(`(a) A / more / (c) B / Also: / [(a) C {-A}] / (b) D`)
    == "(a) A / more / (b) B / Also: / (a) D"
  expect read_renumbered(`(a) A / [Also: / (a) B {-A}] / (b) C`) == "(a) A / (b) C"
  expect read_renumbered("(1) A / (a) B / (2) C / (a) D") == "(1) A / (a) B / (2) C / (a) D"
  expect read_renumbered("1. A / (i) B / Also: / (i) C / (iii) D")
    == "1. A / (i) B / Also: / (i) C / (ii) D"
  expect read_renumbered(`[(a) A / more {+A} | (a) B] / (b) C`) == "(a) A / more / (b) C"
}

test "a Roman list can begin on its letter's line" {
  expect read_renumbered("1. (b) (i) A / (iii) B") == "1. (a) (i) A / (ii) B"
  expect read_renumbered(`(b) [(i) A {-A}] or / (ii) B`) == "(a) Or / (i) B"
}

test "what's hidden only as undecided keeps its place, whether or not it's marked" {
  text = "## Article 1 / 1. [A] / [2. B] / 4. C / [## Article 2] / 5. D / ## [Annex] / 6. E / ## Article 7 / F"
  expect read_renumbered(text, :everyone)
    == "Article 1 / 1. […] / […] / 3. C / […] / 1. D / […] / 1. E / Article 3 / F"
  expect read_renumbered(text, :everyone, marks: false)
    == "Article 1 / 3. C / 1. D / 1. E / Article 3 / F"
}

test "what would go however its bracket is decided has no place" {
  for first in [`[1. A {-A -B -C} | {+B}]`, `[[1. A {-A -B -C}]]`, `[1. [A {-A -B -C}].]`] {
    expect read_renumbered("{first} / 2. B", each(alba, Reader.everyone)).ends_with("] / 1. B")
  }

  expect read_renumbered(`[1. A {-A} | {+B}] / 2. B`) == "[undecided] / 1. B"
  expect read_renumbered(`[1. A {-A} | {+B}] / 2. B`, :everyone) == "[…] / 2. B"
}

test "a heading only restarts the clauses if it's there" {
  expect read_renumbered(`1. A / [## Article 2 {-A}] / 1. B / ## [Annex {-A}] / 1. C`)
    == "1. A / 2. B / 3. C"
  expect read_renumbered(`1. A / ## [Article 2. {-A}] Gear / 2. B`) == "1. A / Gear / 1. B"
}

test "rivals share a place just when they have one bracket and one number" {
  expect read_renumbered("[1. A / 2. B | 1. C / 2. D | [2. E]] / 9. F") == "[undecided] / 3. F"
  expect read_renumbered("[1. A | 2. B] / 9. F") == "[undecided] / 3. F"
  expect read_renumbered("[1. A] / [1. B] / 9. F") == "[undecided] / [undecided] / 3. F"
  expect read_renumbered("[## Article 1 / 1. A | ## Article 1 / 1. B] / 9. C / ## Article 9")
    == "[undecided] / 2. C / Article 2"
}

test "references follow their provisions, and one to a removed article is marked" {
  expect read_renumbered(hake, :delegation("B")).split_text(" / ") == [
    "Article 1. Scope",
    "1. This covers hake.",
    "2. It is subject to Article 3, paragraph 2 and to Article 4 of the Code.",
    "Article 2. Gear",
    "1. No Party shall permit:",
    "(a) explosives;",
    "(b) poison.",
    "2. Trawling is banned.",
    "3. Paragraph 1(a) and paragraph 2 bind boats <12 m.",
    "Article 3. Research",
    "1. It is subject to [removed: Articles 2 and 3].",
    "2. It is exempt from Article 2, paragraph 1(b).",
  ]
}

test "a reference is marked whether or not the reading is renumbered" {
  for (on, off) in [
    ("2. It covers squid.", "1 bis. It covers squid."),
    (
      "2. Paragraph 1(a) and [removed: paragraph 2] bind boats <12 m.",
      "3. Paragraph 1(b) and [removed: paragraph 2] bind boats <12 m.",
    ),
    ("1. It is subject to Articles 2 and 3.", "2. It is subject to Articles 2 and 3."),
  ] {
    expect read_renumbered(hake).split_text(" / ").has(on)
    expect read(hake).split_text(" / ").has(off)
  }
}

test "the agreed text marks its references to undecided provisions, even with no other marks" {
  lines = read_renumbered(hake, :everyone).split_text(" / ").map(it => "{it}")
  expect lines == [
    "Article 1. Scope",
    "1. This covers hake.",
    "[…]",
    "3. It is subject to Article 4, paragraph 2 and to Article 4 of the Code.",
    "[…]",
    "Article 3. Gear",
    "1. No Party shall permit:",
    "(a) explosives;",
    "(b) poison.",
    "[…]",
    "3. Paragraph 1(a) and [undecided: paragraph 2] bind boats <12 m.",
    "Article 4. Research",
    "1. It is subject to [undecided: Articles 2 and 3].",
    "2. It is exempt from Article 3, paragraph 1(b).",
  ]
  expect read_renumbered(hake, :everyone, marks: false)
    == lines.filter(it => it != "[…]").join(" / ")
}

test "a reference leads to either of two rivals, but not to either of two places" {
  rivals = `[1. Nets. {+A} | 1. Pots. {+B}] / [2. Lines. {-A -B -C}] / 3. See <paragraph 1>.`
  expect read_renumbered(rivals) == "1. Nets. / 2. See paragraph 1."
  expect read_renumbered(rivals, :delegation("C"))
    == "[undecided] / 2. See [undecided: paragraph 1]."
  expect read_renumbered("1. Nets. / 1. Pots. / 2. See <paragraph 1>.")
    == "1. Nets. / 2. Pots. / 3. See [ambiguous: paragraph 1]."
  expect read_renumbered(`[1. Nets. {-A}] / 1. Pots. / 2. See <paragraph 1>.`)
    == "1. Pots. / 2. See paragraph 1."
}

test "a number that's left alone can be cited, and one that has gone can't" {
  expect read(hollow) == "Article 2. / 2. / (a) nets, as paragraph 2 says."
  expect read_renumbered(hollow) == "Article 1. / 1. / (a) nets, as paragraph 1 says."
  expect read_renumbered("{hollow} / <Article 1>, <paragraph 1>")
    .ends_with("[removed: Article 1], [removed: paragraph 1]")
}

test "a reference takes a capital that's passed on, unless it's marked" {
  text = `1. Each Party marks: / [(a) pots; {-A}] / (b) nets that are: / [(i) fixed; {-A}] / `
    + `(ii) drifting. / 2. [Where possible, {-A}] <paragraph 1(b)(ii)> applies.`
  expect read_renumbered(text)
    == "1. Each Party marks: / (a) nets that are: / (i) drifting. / 2. Paragraph 1(a)(i) applies."
  expect read_renumbered(text.replace("1(b)(ii)", "1(a)"))
    .ends_with("2. [removed: paragraph 1(a)] applies.")
}

test "removed comes before ambiguous, and ambiguous before undecided" {
  text = `[1. A {-A}] / [2. B] / [2. C] / [3. D] / 4. <paragraphs 3, 2 and 1>; <paragraphs 3 and 2>`
  expect read(text, renumbers: each(true, false))
    .ends_with("[removed: paragraphs 3, 2 and 1]; [ambiguous: paragraphs 3 and 2]")
}

test "a range names only its ends" {
  expect read_renumbered(`2. A / [3. B {-A}] / 4bis. <paragraphs 2 to 4 bis>`)
    == "1. A / 2. paragraphs 1 to 2"
}

test "a clause that only the agreed text's switch hides is undecided" {
  text = "1. [Nets]. / 2. See <paragraph 1>."
  expect read_renumbered(text, :everyone) == "1. […]. / 2. See paragraph 1."
  expect read_renumbered(text, :everyone, marks: false) == "2. See [undecided: paragraph 1]."
}

test "a clause that has lost its heading isn't taken for another article's" {
  text = `## Article 1 / 1. A / [## Article 2 {-A}] / 1. B / 2. <paragraph 1>, <paragraph 2>, <Article 2, paragraph 2>`
  expect read_renumbered(text)
    .ends_with("3. [ambiguous: paragraph 1], paragraph 3, [removed: Article 2, paragraph 2]")
}

test "an article is looked for under the reference's own title first" {
  text =
    `# One / ## Article 1 / # Two / [## Article 1 {-A}] / ## Article 2 / <Article 1>, <Article 2>`
  expect read_renumbered(text).ends_with("[removed: Article 1], Article 1")
  expect read_renumbered(text, :delegation("B")).ends_with("[undecided: Article 1], Article 2")
}

test "a reference is marked if renumbering gives another provision its number" {
  parts = "# One / ## Article 1 / ## Article 2 / # Two / ## Article 3 / <Article 1>, <Article 2>"
  expect read(parts).ends_with("Article 1, Article 2")
  expect read_renumbered(parts).ends_with("[ambiguous: Article 1], Article 2")
  sections = "## Article 1 / 1. A / ### Boats / 2. <paragraph 2>"
  expect read(sections).ends_with("2. paragraph 2")
  expect read_renumbered(sections).ends_with("1. [ambiguous: paragraph 2]")
}

// REFERENCE is in Article 1, whose paragraphs aren't renumbered as Article 2's are.
const two_articles = `## Article 1 / [1. Old. {-A +B}] / 2. Nets are marked. / 3. See REFERENCE. / `
  + `## Article 2 / [1. Lines are cut. {+A -B}] / 2. Pots are tagged.`

fn citing(reference: Str, code: Str) -> Text {
  lines = read_renumbered(two_articles.replace("REFERENCE", reference), :delegation(code))
    .split_text(" / ")
  lines.first_where(it => it.contains("See")) else panic("the reference is common ground")
}

test "a paragraph of another article follows that article, in the order that it was typed" {
  expect citing("<paragraph 2 of Article 2>", "A") == "2. See paragraph 2 of Article 2."
  expect citing("<paragraph 2 of Article 2>", "B") == "3. See paragraph 1 of Article 2."
  expect citing("<paragraphs 1 and 2 of Article 2>", "B")
    == "3. See [removed: paragraphs 1 and 2 of Article 2]."
}

test "a paragraph of another article can't be cited in two parts" {
  reference = each(
    "<paragraph 2> of <Article 2>",
    "<paragraph 2> of Article 2",
    "<paragraph 2> of [<Article 1> | <Article 2>]",
  )

  text = two_articles.replace("REFERENCE", reference)
  expect draft_of(text).problems.map(it => it.message)
    == ["Write it as one reference, as in <paragraph 2 of Article 2> or <paragraph 2(b)>."]
}

test "a paragraph of this article can" {
  expect citing("<paragraph 2> of this Article", "A") == "2. See paragraph 1 of this Article."
}

test "an article that begins a later alternative leaves the clause before it a clause" {
  lines = [
    "## Article 1. Reports",
    `1. Fleets report yearly. [They pay a levy. {-A -B -C} |`,
    "## Article 2. Levy",
    `Fleets pay a levy. {+A +B +C}]`,
    "## Article 3. Review",
    "The levy in <Article 2> is reviewed.",
  ]

  agreed = paragraphs_of(lines.join("\n"), :everyone, renumbers: each(true, false))
  expect styled(agreed) == [
    "heading: Article 1. Reports",
    "clause: 1. Fleets report yearly.",
    "heading: Article 2. Levy",
    "plain: Fleets pay a levy.",
    "heading: Article 3. Review",
    "plain: The levy in Article 2 is reviewed.",
  ]
}

test "a clause that begins a later alternative is counted and cited" {
  text = `1. Fleets report yearly. [They pay a levy. {-A +B} / | 2. Fleets pay a levy. {+A -B}] / `
    + "3. See <paragraph 2>."
  expect read_renumbered(text)
    == "1. Fleets report yearly. / 2. Fleets pay a levy. / 3. See paragraph 2."
  expect read_renumbered(text, :delegation("B"))
    == "1. Fleets report yearly. They pay a levy. / 2. See [removed: paragraph 2]."
}

test "an item that's left with only its number before a later alternative goes" {
  expect read_renumbered(`(a) [nets; {-A} | / (b) pots; {+A}] / (c) lines.`)
    == "(a) pots; / (b) lines."
}

test "any other later alternative runs on" {
  expect read_renumbered(`Nets [shall {-A} | / may {+A}] be marked.`) == "Nets may be marked."
  expect read_renumbered(`It ends in [2029. {-A} | 2030. Then it falls. {+A}]`)
    == "It ends in 2030. Then it falls."
}

// How an alternative can begin, and whether that's with a heading or a paragraph's number.
table Start     | source: Str                      | is_paragraph: Bool {
  title         | "# Pact"                         | true
  article       | "## Article 7. Levy\nFleets pay" | true
  clause        | "7 bis. Fleets pay"              | true
  dotted_clause | `7.1 [Fleets {+A}] pay`          | true
  item          | "(g) fleets"                     | true
  point         | "(1) fleets"                     | true
  nested        | `[7. Fleets {+A}] pay`           | true
  nested_open   | "[7. Fleets pay]"                | true
  nested_lost   | `[(g) fleets {-A}] pay`          | true
  nested_rival  | `[{-A} | ## Article 7 {+A}]`     | true
  word          | "fleets pay"                     | false
  measure       | "2.5 km"                         | false
  year          | "2030."                          | false
  bullet        | "- fleets"                       | false
  after_bracket | `[{-A}] 7. Fleets`               | false
}

test "a later alternative on a new line reads as a paragraph typed there would, if it's one" (
  earlier: List<Start>,
  chosen: Start,
  picks: (u8, u8),
  renumbers: Bool,
) {
  line = picked(["", "Boats", "3. Boats go,", "3.", "(c)", "## Article 3.", "## Annex"], picks.0)
  bar = picked([" |\n", "\n| ", "\n|", "\n\n|\n  "], picks.1)
  rivals = "[Gone \{-A}{earlier.map(it => "{bar}{it.source} \{-A}").join("")}"
  before = "## Article 2\n2. Nets:\n(b) cod\n{line} "
  cited = match chosen {
    :article | :nested_rival => "<Article 7>"
    :clause => "<paragraph 7 bis>"
    :nested | :nested_open => "<paragraph 7>"
    else => "<Article 2>"
  }

  after = "\n9. See {cited}.\n## Article 9"
  alone = if chosen.is_paragraph { "[Gone \{-A}]\n[" } else { "[" }
  taken = "{chosen.source} \{+A}]{after}"
  expect styled(paragraphs_of("{before}{rivals}{bar}{taken}", renumbers: renumbers))
    == styled(paragraphs_of("{before}{alone}{taken}", renumbers: renumbers))
}

const banned = "1. These are banned: / (a) nets; and / (b) lines."

test "a list that loses its clause's opening stays a list of its own" {
  text = banned + ` / [2. These are allowed: {-A}] / (a) pots; and / (b) traps.`
  expect read(text, renumbers: each(true, false))
    == "{banned} / [opening removed] / (a) pots; and / (b) traps."
}

test "a removed opening is marked however its list begins, and whatever ends the list before" {
  for (typed, reading) in [
    (`[2. Allowed: / (a) pots; {-A}] / (b) traps.`, "[opening removed] / (a) traps."),
    (`[2. (a) Pots; {-A}] / (b) traps.`, "[opening removed] / (a) traps."),
    (`[2. Allowed: {-A}] / [(a) pots. | (a) cod.]`, "[opening removed] / [undecided]"),
    (`[2.1 Allowed: {-A}] / a) pots.`, "[opening removed] / a) pots."),
    (`[2. Allowed: {-A}] / [(c) cod. {-A} | (a) pots. {+A}]`, "[opening removed] / (a) pots."),
    (
      `[2. Allowed: / (a) pots: {-A}] / (i) big; / (b) traps.`,
      "[opening removed] / (i) big; / (a) traps.",
    ),
    (`[## Article 2 / 1. Allowed: {-A}] / (a) pots.`, "[opening removed] / (a) pots."),
    (`[[2. Allowed: {-A}] / (a) pots. {+A}]`, "[opening removed] / (a) pots."),
    (`[2. Allowed: {-A} | {+B}] / (a) pots.`, "[undecided] / [opening removed] / (a) pots."),
    (`[ | / 2. Allowed: {-A}] / (a) pots.`, "[undecided] / [opening removed] / (a) pots."),
    (`(i) long. / [2. Allowed: {-A}] / (a) pots.`, "(i) long. / [opening removed] / (a) pots."),
    (
      `Unless lost. / [2. Allowed: {-A}] / (a) pots.`,
      "Unless lost. / [opening removed] / (a) pots.",
    ),
  ] {
    expect read_renumbered("{banned} / {typed}") == "{banned} / {reading}"
  }
}

test "it isn't marked if something else parts the lists, or the reader's own items run on" {
  for (typed, reading) in [
    (`2. [Allowed: {-A}] / (a) pots.`, "2. / (a) pots."),
    (`[2. Allowed: {-A}] / Namely: / (a) pots.`, "Namely: / (a) pots."),
    (`## Annex / [2. Allowed: {-A}] / (a) pots.`, "Annex / (a) pots."),
    (`[[2. Allowed: {-A}] / (a) pots.]`, "[undecided]"),
    (`[2. Allowed: / (a) pots. {-A} | (c) traps. {+A}]`, "(c) traps."),
    (`[2. Allowed: {-A}] / [(a) pots. {-A} | (c) traps. {+A}]`, "(c) traps."),
  ] {
    expect read_renumbered("{banned} / {typed}") == "{banned} / {reading}"
  }
}

test "a reference to either side of a removed opening leads to its item, or is marked" {
  text = `1. Banned: / (a) nets. / [2. Allowed: {-A}] / [(a) cod; {-A}] / (b) pots; / `
    + "(c) as in <subparagraph (b)>. / 3. See <paragraph 2(b)>."
  expect read_renumbered(text)
    == "1. Banned: / (a) nets. / [opening removed] / (a) pots; / "
      + "(b) as in [ambiguous: subparagraph (b)]. / 2. See [removed: paragraph 2(b)]."
}

test "a list that's typed to run on joins the one before when its opening goes" {
  text = `1. These are banned: / (a) nets; / [2. So are these: {-A}] / (b) pots; and / (c) traps.`
  expect read(text, renumbers: each(true, false))
    == "1. These are banned: / (a) nets; / (b) pots; and / (c) traps."
}
