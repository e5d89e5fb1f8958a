import ./helpers { paragraphs_of, picked, read, read_renumbered, styled }

// A space before a later alternative

test "a rival to a phrase that begins with a comma is a word of its own" {
  text = `The ban covers trawlers[, except in winter {-A +B} | and seiners {+A -B}].`
  expect read(text) == "The ban covers trawlers and seiners."
  expect read(text, :delegation("B")) == "The ban covers trawlers, except in winter."
}

test "a rival to part of a word or a figure joins on" {
  expect read(`sub-[sea {-A} | soil {+A}]`) == "sub-soil"
  expect read(`each State[’s {-A} | s’ {+A}] nets`) == "each States’ nets"
  expect read(`1[,000 {-A} | 00 {+A}] tonnes`) == "100 tonnes"
  expect read(`1[, {-A} | . {+A}]5 tonnes`) == "1.5 tonnes"
}

// An alternative, and whether it begins with a mark that needs no space before it.
table Offer     | source: Str               | hangs: Bool {
  no_text       | ""                        | false
  empty_bracket | `[{+A}]`                  | false
  word          | "and pots"                | false
  suffix        | "’s"                      | false
  thousands     | ",000"                    | false
  domain        | ".éu"                     | false
  nested_figure | `.[5 {+A}]`               | false
  dash          | "— or pots"               | false
  escaped       | `\[sic\]`                 | false
  open          | "[pots]"                  | false
  comma         | ", if lost"               | true
  semicolon     | "; and"                   | true
  colon         | ":"                       | true
  full_stop     | ". Pots"                  | true
  quoted        | ",“pots”"                 | true
  nested_comma  | `[, if lost {+A}] at sea` | true
  padded_figure | `,[ 5 {+A}]`              | true
}

test "an alternative reads as it would alone, after a space if its bracket hangs on a mark" (
  earlier: List<Offer>,
  chosen: Offer,
  later: List<Offer>,
  pick: u8,
) {
  bar = picked([" | ", "| ", " |", "|", "|\t", " |\n", "\n| ", "\n|"], pick)
  others = earlier.map(it => "{it.source}\{-A}{bar}").join("")
  rest = later.map(it => "{bar}{it.source}\{-A}").join("")
  worded = earlier.filter(it => it is not :no_text | :empty_bracket)
  is_spaced = worded.first()?.hangs == true
    and chosen is not :no_text | :empty_bracket
    and not bar.ends_with("|")
  expect read("Nets[{others}{chosen.source}\{+A}{rest}]-x go.")
    == read("Nets{if is_spaced { " " } else { "" }}[{chosen.source}\{+A}]-x go.")
}

// A new paragraph before one

test "an article that begins a later alternative leaves the clause before it a clause" {
  lines = [
    "## Article 1. Reports",
    `1. Fleets report yearly. [They pay a levy. {-A -B -C} |`,
    "## Article 2. Levy",
    `Fleets pay a levy. {+A +B +C}]`,
    "## Article 3. Review",
    "The levy in <Article 2> is reviewed.",
  ]

  agreed = paragraphs_of(lines.join("\n"), :everyone, renumbers: each(true, false))
  expect styled(agreed) == [
    "heading: Article 1. Reports",
    "clause: 1. Fleets report yearly.",
    "heading: Article 2. Levy",
    "plain: Fleets pay a levy.",
    "heading: Article 3. Review",
    "plain: The levy in Article 2 is reviewed.",
  ]
}

test "a clause that begins a later alternative is counted and cited" {
  text = `1. Fleets report yearly. [They pay a levy. {-A +B} / | 2. Fleets pay a levy. {+A -B}] / `
    + "3. See <paragraph 2>."
  expect read_renumbered(text)
    == "1. Fleets report yearly. / 2. Fleets pay a levy. / 3. See paragraph 2."
  expect read_renumbered(text, :delegation("B"))
    == "1. Fleets report yearly. They pay a levy. / 2. See [removed: paragraph 2]."
}

test "so are the items of a list that begins one" {
  text = `## Article 1 / 1. Fleets report. [They pay. {-A +B} | / (a) nets; and / `
    + `(b) pots. {+A -B}] / 2. See <paragraph 1(b) of Article 1>.`
  expect read_renumbered(text)
    == "Article 1 / 1. Fleets report. / (a) nets; and / (b) pots. / "
      + "2. See paragraph 1(b) of Article 1."
  expect read_renumbered(text, :delegation("B"))
    .ends_with(" / 2. See [removed: paragraph 1(b) of Article 1].")
  expect read_renumbered(text, :delegation("C"))
    .ends_with(" / 2. See [undecided: paragraph 1(b) of Article 1].")
}

test "an item that's left with only its number before a later alternative goes" {
  expect read_renumbered(`(a) [nets; {-A} | / (b) pots; {+A}] / (c) lines.`)
    == "(a) pots; / (b) lines."
}

test "any other later alternative runs on" {
  expect read_renumbered(`Nets [shall {-A} | / may {+A}] be marked.`) == "Nets may be marked."
  expect read_renumbered(`It ends in [2029. {-A} | 2030. Then it falls. {+A}]`)
    == "It ends in 2030. Then it falls."
}

// How an alternative can begin, and whether that's with a heading or a paragraph's number.
table Start     | source: Str                      | is_paragraph: Bool {
  title         | "# Pact"                         | true
  article       | "## Article 7. Levy\nFleets pay" | true
  clause        | "7 bis. Fleets pay"              | true
  dotted_clause | `7.1 [Fleets {+A}] pay`          | true
  item          | "(g) fleets"                     | true
  point         | "(1) fleets"                     | true
  nested        | `[7. Fleets {+A}] pay`           | true
  nested_open   | "[7. Fleets pay]"                | true
  nested_lost   | `[(g) fleets {-A}] pay`          | true
  nested_rival  | `[{-A} | ## Article 7 {+A}]`     | true
  word          | "fleets pay"                     | false
  measure       | "2.5 km"                         | false
  year          | "2030."                          | false
  bullet        | "- fleets"                       | false
  after_bracket | `[{-A}] 7. Fleets`               | false
}

test "a later alternative on a new line reads as a paragraph typed there would, if it's one" (
  earlier: List<Start>,
  chosen: Start,
  picks: (u8, u8),
  renumbers: Bool,
) {
  line = picked(["", "Boats", "3. Boats go,", "3.", "(c)", "## Article 3.", "## Annex"], picks.0)
  bar = picked([" |\n", "\n| ", "\n|", "\n\n|\n  "], picks.1)
  rivals = "[Gone \{-A}{earlier.map(it => "{bar}{it.source} \{-A}").join("")}"
  before = "## Article 2\n2. Nets:\n(b) cod\n{line} "
  cited = match chosen {
    :article | :nested_rival => "<Article 7>"
    :clause => "<paragraph 7 bis>"
    :nested | :nested_open => "<paragraph 7>"
    else => "<Article 2>"
  }

  after = "\n9. See {cited}.\n## Article 9"
  alone = if chosen.is_paragraph { "[Gone \{-A}]\n[" } else { "[" }
  taken = "{chosen.source} \{+A}]{after}"
  expect styled(paragraphs_of("{before}{rivals}{bar}{taken}", renumbers: renumbers))
    == styled(paragraphs_of("{before}{alone}{taken}", renumbers: renumbers))
}
