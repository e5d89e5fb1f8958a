import ./helpers { Stroke, draft_of, hake, picked, roll, text_of }
import ./standing

// Delegations

test "delegations can be named anywhere outside brackets, and codes ignore case" {
  found = parse("[x \{+kor, -ØY}]\n@Kor Republic of  Korvath\n@Øy")
  expect found.problems.is_empty()
  expect found.delegations.map(it => "{it.code}={it.name}") == ["KOR=Republic of Korvath", "ØY=Øy"]
  expect found.brackets[0].alternatives[0].stance("KOR") == :supports
  expect found.brackets[0].alternatives[0].stance("ØY") == :opposes
}

// Each problem's message, after the text that it points to.
fn problems_in(text: Str) -> List<Text> {
  source = "{roll}{text}"
  parse(source).problems.map(it => "{source[it.span.start..it.span.end]} → {it.message}")
}

test "a delegation keeps its seat behind an indent that can't be seen" {
  indent =
    each(" ", "\t", "\u{a0}", " \u{a0} ", "\u{3000}", "\u{c}", "\u{feff}", "\u{200b}", "\u{200f}")
  for source in ["{indent}@D Dune\n@A Alba", "@A Alba\nNets\n{indent}@D Dune"] {
    found = parse("{source}\n[shall \{+A}]")
    expect found.problems.is_empty()
    expect found.delegations.has(Delegation { code: "D", name: "Dune" })
    expect standing.standings(found) == [:open]
  }

  expect problems_in("[a\n{indent}@D Dune\n]").size == 1
}

test "an @ after anything that can be seen is wording" {
  found = draft_of(each("\u{a0}x@D Dune", "é @D Dune", "\u{a0}\\@D Dune"))
  expect found.problems.is_empty() and found.delegations.size == 3
}

test "a doubtful delegation is reported" {
  expect problems_in("@a Again") == ["@a Again → Another delegation already has the code A."]
  expect problems_in("@D Dune @E Eyre")
    == ["@D Dune @E Eyre → Give each delegation a line of its own."]
  expect problems_in(each("@", "@D-E Dune")).size == 1
  expect problems_in("[a\n@D Dune\n]")
    == ["@D Dune → A delegation can't be named inside a bracket."]
}

test "a paragraph that has run on to a delegation's line is reported" {
  expect problems_in(`@D Dune Nets shall [not {+A}] go.`) == [
    `@D Dune Nets shall [not {+A}] go. → A delegation's line can't have a bracket or a tag on it.`,
  ]
}

test "so is one with only a tag, a bar or any other mark of the notation" {
  line = each(
    `@D Dune Nets shall be marked. {+A}`,
    "@D Dune | Dunes",
    "@D Dune [",
    "@D Dune]",
    `@D {Dune`,
    `@D Du}ne`,
  )

  expect problems_in(line) == ["{line} → A delegation's line can't have a bracket or a tag on it."]
}

// Brackets and tags

test "words know each alternative around them, and brackets know their place" {
  source = "é [one | two [three] four] five"
  found = parse(source)
  paths = found.tokens
    .filter(it => it.kind == :words)
    .map(it => it.within.map(branch => "{branch.bracket}.{branch.alternative}").join(" "))
  expect paths == ["", "0.0", "0.1", "0.1 1.0", "0.1", ""]
  expect found.brackets.map(it => "{source[it.span.start..it.span.end]}")
    == ["[one | two [three] four]", "[three]"]
}

test "a tag belongs to the innermost alternative, and to no other" {
  found = draft_of(`[one {-A} | two [three {*B}] {+C}]`)
  stances = found.brackets
    .flat_map(it => it.alternatives)
    .map(it => ["A", "B", "C"].map(code => it.stance(code).name).join(" "))
  expect stances == ["opposes silent silent", "silent silent supports", "silent prefers silent"]
}

test "a doubtful tag is reported, and never guessed at" {
  expect problems_in(`[a {A}]`) == [`{A} → “A” should be +, - or * and then a delegation's code.`]
  expect problems_in(`[a {-Z}]`) == [`{-Z} → No delegation has the code Z.`]
  expect problems_in(`[a {+A -A}]`) == [`{+A -A} → A is in this tag twice.`]
  expect problems_in(`[shall {+A} may {+B +C}]`)
    == ["may → A tag ends its alternative, so | or ] has to come next."]
}

test "unbalanced marks are reported, in order" {
  expect problems_in("a | b ] [c") == [
    "| → This | isn't in a bracket.",
    "] → This ] was never opened.",
    "[ → This [ is never closed.",
  ]
  expect problems_in(`a {+A}`) == [`{+A} → This tag isn't in a bracket.`]
  expect problems_in(`[a {+A]`) == [`{ → A tag needs both of its braces on one line, as in {+KOR}.`]
}

test "losing any one bracket or brace is noticed" (strokes: List<Stroke>) {
  text = text_of(strokes)
  expect problems_in(text).is_empty()
  for at, byte in text.bytes {
    if byte is '[' | ']' | '{' | '}' {
      expect not problems_in("{text[..at]}{text[at + 1..]}").is_empty()
    }
  }
}

test "brackets nest 50 deep" {
  expect problems_in("[".repeat(50) + "]".repeat(50)).is_empty()
  expect problems_in("[".repeat(51) + "]".repeat(50))
    == ["[ → Brackets can only be nested 50 deep."]
}

// References

test "a reference that's malformed, bracketed or leads nowhere is reported" {
  expect problems_in(hake).is_empty()
  for lacking in [
    "<Article 9>", "<paragraph 4>", "<subparagraph (a)>", "<Articles 1 to 5>",
    "<Article 3, paragraph 2(a)>", "<Article 3, paragraph 1(b)(i)>", "<Article 1 bis>",
  ] {
    expect problems_in("{hake}\nSee {lacking}.")
      == ["{lacking} → This reference names something that the source lacks."]
  }

  for line in ["See <Article [1 | 3]>.", "See <Article 3 of the Code.", "See <Article 3\n>."] {
    expect problems_in("{hake}\n{line}")
      == ["< → A reference needs its > on the same line, and no bracket inside it."]
  }

  expect problems_in("{hake}\nSee <Article 3 of the Code>.") == [
    `<Article 3 of the Code> → Write a reference as in <Article 5, paragraph 2(b)>, or type \< for a plain <.`,
  ]
}

// What can follow a reference. Each is made of whole words, so that a bracket's edge parts none.
const sequels: List<Text> = [
  "", " of", " of", " of Article 2", " Article 2", " articles 1 and 2", " <Article 2>",
  " <paragraph 1>", " this", " often", " Articled", ",", "\nof",
]

// Each step offers one of these as common ground, or else a bracket of several.
type Step = List<u8> where 1 <= it.size <= 3
type Steps = List<(Step, Bool)> where it.size <= 4

test "a reference with no article is a mistake just if some reading goes on to name another" (
  steps: Steps,
  is_in_bracket: Bool,
) {
  var source: Text = if is_in_bracket { "[<paragraph 2> | of]" } else { "<paragraph 2>" }
  var readings: List<Text> = [""]
  for (picks, is_bracket) in steps {
    offers = picks.map(pick => picked(sequels, pick))
    source.add(if is_bracket { " [{offers.join(" |")}]" } else { offers[0] })
    choices: List<Text> = if is_bracket { offers + [""] } else { [offers[0]] }
    readings = readings.flat_map(reading => choices.map(choice => reading + choice))
  }

  misleads = readings.any(reading => {
    reading.replace(",", " ,").words().list() is ["of", next, ..]
      and (next is "Article" | "articles" or next.starts_with("<"))
  })

  problems = problems_in("## Article 2\n1. Nets.\n2. See {source}")
  expect problems.any(it => it.starts_with("<paragraph 2> → Write it as one")) == misleads
}

test "it's the two parts that are reported, even if this article lacks the paragraph" {
  reference = each("<paragraph 9>", "<subparagraph (b)>")
  expect problems_in("{hake}\nSee {reference}\u{a0}of\u{a0}<Article 3, paragraph 1>.") == [
    "{reference} → Write it as one reference, as in <paragraph 2 of Article 2> or <paragraph 2(b)>.",
  ]
}

test "a reference's two parts may be on two lines" {
  expect problems_in("{hake}\nSee <paragraph 2> [above]\n\nof [draft] Article 3.").size == 1
}

test "a reference can be of this article, or go on to anything if it names its own" {
  line = each(
    "<paragraph 2> of [this | the present] Article.",
    "<paragraph 2> of [this] Article [and no other].",
    "[<paragraph 2> of | <Article 3>]",
    "<Article 3, paragraph 1> of Article 4 of the Code",
    "<paragraph 1 of Article 3> of <Article 4>",
  )

  expect problems_in("{hake}\nSee {line}").is_empty()
}
