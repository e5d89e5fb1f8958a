// What counts as a paragraph's number, in the full draft and in the readings.
import ./full_draft { full_draft }
import ./helpers { Picks, alba, draft_of, paragraphs_of, phrases, picked, read, strung, styled }
import ./prose { Paragraph }
import ./reading { Reader }

// The forms of a number

fn number_of(paragraph: Paragraph) -> Text {
  label = paragraph.runs.filter(run => run.role == :label).map(run => run.text).join("")
  "{label}{paragraph.style.name}"
}

// How the full draft, the agreed text and Alba's reading each number their paragraphs.
fn numbers_in(text: Str) -> List<Text> {
  views = [full_draft(draft_of(text)), paragraphs_of(text, :everyone), paragraphs_of(text)]
  views.map(paragraphs => paragraphs.map(number_of).join(" / "))
}

fn expect_number(number: Str, style: Style) {
  expect numbers_in("{number} [Where possible, \{-A}] nets go.")
    == List.filled(3, "{number} {style.name}")
  expect read("{number} [Where possible, \{-A}] nets go.") == "{number} Nets go."
  expect read("{number} [Nets \{-A}];\n[{number} [Pots \{-A} | \{+A}]. \{+A}]") == ""
}

test "every form of number is one in every view" (first: u16, more: List<u8>, pick: u8) {
  letter = picked("abitzAé".char_list(), pick)
  for suffix in ["", "bis", "ter", "quater", " bis", " ter", " quater"] {
    expect_number("{first}{suffix}.", :clause)
    for numeral in ["{letter}", "{letter}{letter}", "{pick}", "viii", "XIV"] {
      expect_number("({numeral}{suffix})", :item)
    }
  }

  expect_number("{letter})", :item)
  joined = "{first}.{pick}{more.map(it => ".{it}").join("")}"
  expect_number(joined, :clause)
  expect_number("{joined}.", :clause)
}

test "every numeral in parentheses is a number" {
  units = ["", "i", "ii", "iii", "iv", "v", "vi", "vii", "viii", "ix"]
  for count in 1..40 {
    roman = "x".repeat(count / 10) + units[count % 10]
    for numeral in [roman, unicode.upper(roman), "{count}", "{count}a", "{count + 100}"] {
      expect_number("({numeral})", :item)
    }
  }
}

test "a number goes with its paragraph when a tab or a no-break space follows it" {
  lines = [
    "(a)\t[nets \{-A}];",
    "(b)\t[Where possible \{-A}], pots;",
    "2.\u{a0}[Lines are marked. \{-A}]",
  ]
  expect read(lines.join("\n")) == "(b) Pots;"
}

const blanks: List<Text> = [" ", "\t", "\u{a0}", "\u{202f}"]

fn styled_readings(text: Str) -> List<List<Text>> {
  [Reader.everyone, alba].map(reader => styled(paragraphs_of(text, reader)))
}

test "any blanks after a number read as one space does" (first: u8, more: Picks) {
  blank = picked(blanks, first)
  gap = blank + strung(blanks, more)
  for number in ["2.", "(b)", "a)", "3.1", "2 bis.", "(b ter)"] {
    for wording in ["Nets go.", `[Nets {-A}];`, `[Where possible {-A}], nets go.`, `[Nets {+A}]`] {
      (pasted, typed) = ("{number.replace(" ", blank)}{gap}{wording}", "{number} {wording}")
      expect styled_readings(pasted) == styled_readings(typed)
      expect styled(full_draft(draft_of(pasted))) == styled(full_draft(draft_of(typed)))
    }
  }
}

// Wording that looks like a number

test "wording that only looks like a number is never lost" {
  opening = each(
    "(water)",
    "(lobster)",
    "(liter)",
    "(alibis)",
    "(whole bis)",
    "ter.",
    "2 bison.",
    "2 bis",
    "2bis ter.",
    "cod)",
    "5)",
    "2",
    ".5",
    "3..1",
    "3.1a",
    "2,5",
  )
  text = "{opening} [Nets \{-A}]"
  expect read(text) == opening
  expect numbers_in(text) == ["plain", "plain", "plain"]
}

type Letters = List<u8> where it.size <= 3

test "no word in parentheses is a number" (before: Letters, after: Letters) {
  spelt = (before + after).map(pick => picked("aeivxZé%5".char_list(), pick)).map(it => "{it}")

  // No numeral has both of these letters.
  word = "({spelt[..before.size].join("")}od{spelt[before.size..].join("")})"
  expect read("{word} [Nets \{-A}]") == word
  expect numbers_in("{word} Nets") == ["plain", "plain", "plain"]
}

test "a short word in parentheses isn't lost with the phrase after it" {
  word = each("(cod)", "(EEZ)", "(or)", "(50%)", "(1982)", "(5km)")
  expect read("{word} [and hake \{-A}]") == word
}

// Digits joined by points

test "a measure isn't a paragraph's number" {
  paragraphs = paragraphs_of(`2.5 km [or more {-A}] is the limit.`)
  expect styled(paragraphs) == ["plain: 2.5 km is the limit."]
}

test "digits with points are a number if a capital follows in the source, whatever is taken" {
  capital = each(
    "Nets",
    " Émigrés",
    `[Nets {-A} | pots {+A}]`,
    `[ [Nets {-A}] go {+A}]`,
    `[{+A} | Nets {-A}] go`,
  )
  expect numbers_in("3.1 {capital}") == ["3.1 clause", "3.1 clause", "3.1 clause"]
}

test "digits with points are a number if a capital follows their item's" {
  expect read(each(`3.1 (a) [Nets {-A}];`, `3.1 [(a) Nets {-A}];`) + "\n(b) Pots")
    == "3.1 / (b) Pots"
  expect read(`2.5 (t) [a year {-A}]`) == "2.5 (t)"
}

test "that capital may be a reference's" {
  expect numbers_in("3.1 <Paragraph 3.1> applies.") == List.filled(3, "3.1 clause")
}

test "digits with points are otherwise wording" {
  other = each("km", `[km {-A} | Miles {+A}]`, `[km {-A}] North`, "5 Nets", `\[Nets`, "")
  expect numbers_in("2.5 {other}\nNets") == ["plain / plain", "plain / plain", "plain / plain"]
}

// Where a number can stand

test "a figure that follows a removed phrase isn't a paragraph's number" {
  expect read(`[The quota is {-A}] 500. [It is set yearly. {-A}]`) == "500."
  expect numbers_in(`[The limit is {-A}] 2.5 MW for each vessel.`) == ["plain", "plain", "plain"]
}

const lead_ins: List<Text> = [
  `[Gone {-A -B -C}]`,
  `[Gone {-A -B -C} | {+A +B +C}]`,
  `[ [gone {-A -B -C}] {+A +B +C} ]`,
  "[open]",
  " ",
]

test "common ground is numbered in a reading just as in the full draft" (picks: Picks) {
  lead_in = strung(lead_ins, picks)
  for figure in ["500.", "2.5", "(b)", "a)", "2 bis."] {
    [in_full, agreed, albas] =
      numbers_in("{lead_in} {figure} Nets") else panic("there are three views")
    expect agreed == in_full and albas == in_full
    if in_full == "plain" {
      expect read("{lead_in} {figure} [Nets \{-A}]").replace("A)", "a)").ends_with(figure)
    }
  }
}

test "each of two rival paragraphs has its own number" {
  expect read(`[1. Nets go. {-A}] [2. [Pots go. {-A}] {+A}]`) == ""
  expect read("[1. Nets go. \{-A}\n]2. [Pots go. \{-A}]") == ""
}

// Bullets

const bullets: List<Text> = ["–", "—", "-", "•"]

test "only a line's opening mark is a bullet, and only with a blank after it" {
  bullet = each(bullets)
  expect numbers_in("{bullet} Nets") == List.filled(3, "{bullet} bullet")
  for other in ["{bullet}Nets", "{bullet}[5]", "[Gone \{-A}] {bullet} Nets"] {
    expect numbers_in(other) == ["plain", "plain", "plain"]
  }

  expect read("Halcyon Inc. [{bullet} North \{-A}] reports.") == "Halcyon Inc. reports."
  expect read("1. (a) [Nets \{-A}]\n{bullet} pots") == "1. / {bullet} pots"
}

test "a bullet stays unless its paragraph is emptied" {
  lines = [`– [nets {-A}], pots and lines;`, `• [traps {-A}];`, `–18 °C [or less {-A}].`]
  expect read(lines.join("\n")) == "– pots and lines; / –18 °C."
}

test "a line with a bullet reads as it would with a number" (picks: Picks, blank: u8) {
  wording = "{strung(phrases, picks)};"
  for line in ["@{wording}", "[@Gone \{-A}]{wording}", "[@Gone \{-A}] [@{wording} \{+A}]"] {
    for bullet in bullets {
      expect read(line.replace("@", bullet + picked(blanks, blank)))
        == read(line.replace("@", "(b) ")).replace("(b)", bullet)
    }
  }
}
