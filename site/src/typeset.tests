import ./full_draft { full_draft }
import ./helpers {
  Picks, alba, draft_of, nets, paragraphs_of, phrases, picked, read, strung, styled,
}
import ./reading { Reader }
import ./standing

// Each reader

test "each reader gets their own text" {
  expect read(nets) == "Nets shall be marked, if over 2 km long, at sea."
  expect read(nets, :delegation("B")) == "Nets may be marked at sea."
  expect read(nets, :delegation("C")) == "Nets [undecided] be marked, if long, at sea."
  expect read(nets, :everyone) == "Nets […] be marked[…] at sea."
}

test "marks can be left off the agreed text, but not off a delegation's" {
  expect read(nets, :everyone, marks: false) == "Nets be marked at sea."
  expect read(nets, :delegation("C"), marks: false).contains("[undecided]")
}

test "a blank just inside a bracket parts the words, and none is made up" {
  expect read(`nets[ and | or {+A} ]pots, sub-[sea | soil {+A}]`) == "nets or pots, sub-soil"
}

// Headings in brackets

test "a bracket can hold a whole article" {
  text = "One.\n[## Bis\n1. Two. \{+A -B}\n| ## Ter\nThree. \{+C -B}]\nFour."
  expect read(text) == "One. / Bis / 1. Two. / Four."
  expect read(text, :delegation("B")) == "One. / Four."
  expect read(text, :delegation("C")) == "One. / Ter / Three. / Four."
}

test "a heading can have a rival on the same line" {
  expect read(`[## Fund {-A} | ## Levy {+A}]`) == "Levy"
  expect read("[\{-A} | ## Levy\nFleets pay. \{+A}]") == "Levy / Fleets pay."
}

const rivals: List<Text> = [
  "",
  "Nets",
  "## Fund",
  "# Pact",
  "## Fund\nFleets pay.",
  "[## Levy | x]",
  "(a) [cod]",
]

test "an alternative of a bracket that begins a line reads as it would alone" (earlier: Picks) {
  others = earlier.map(pick => "{picked(rivals, pick)} \{-A} | ").join("")
  for chosen in rivals {
    text = "One.\n[{others.trim_start()}{chosen} \{+A}]\nTwo."
    expect styled(paragraphs_of(text)) == styled(paragraphs_of("One.\n{chosen}\nTwo."))

    // In the full draft, no marks show, and no heading takes in the wording before it.
    for paragraph in full_draft(draft_of(text)) {
      expect not paragraph.plain_text().has('#')
      expect paragraph.style == :plain or not paragraph.plain_text().contains("pay.")
    }
  }
}

test "a bracket in the middle of a line has no headings" {
  expect read(`See [# 4 {-A} | # 5 {+A}].`) == "See # 5."
  expect read(`[See [# 4 {-A} | # 5 {+A}] {+A}]`) == "See # 5"
  expect read(`[See {+A}] [# 4 {-A} | # 5 {+A}]`) == "See # 5"
}

// The alternative with no text

test "the wording is tidied where no text was chosen" {
  text = `[Where possible {-A} | {+A +B +C}], each Party marks its nets ([{+A +B +C} | other than pots {+B}]).`
  expect read(text, :everyone) == "Each Party marks its nets."
  expect read(text, :delegation(each("A", "B", "C"))) == "Each Party marks its nets."
  expect standing.standings(draft_of(text)) == [:agreed, :agreed]
}

test "a paragraph goes for the delegation that chose no text" {
  text = "1. [Nets shall be marked \{-A +B} | \{+A}].\n2. Pots."
  expect read(text) == "2. Pots."
  expect read(text, :delegation("B")) == "1. Nets shall be marked. / 2. Pots."
  expect read(text, :delegation("C")) == "1. [undecided]. / 2. Pots."
}

test "no text reads as removal does" (
  before: Picks,
  offered: Picks,
  after: Picks,
  is_nested: Bool,
) {
  line = "{strung(phrases, before)}BRACKET{strung(phrases, after)}"
  around = if is_nested { "[{line} \{+A +B +C}]" } else { line }
  rival = "{strung(phrases, offered)} \{-A -B -C}"
  for bracket in ["[{rival} | TAG]", "[TAG | {rival}]", "[ TAG | {rival} ]", "[{rival}\n| TAG\n]"] {
    text = around.replace("BRACKET", bracket)
    for reader in [Reader.everyone, alba] {
      expect read(text.replace("TAG", `{+A +B +C}`), reader)
        == read(text.replace("TAG", `{-A -B -C}`), reader)
    }
  }
}
