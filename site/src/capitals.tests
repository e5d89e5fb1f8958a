// When a removed phrase passes its capital on to the wording after it.
import ./helpers { read }
import ./patterns { tidied }

test "a capital is passed on only from the start of a sentence" {
  expect tidied("~Where possible/, each Party") == "Each Party"
  expect tidied("It ends. /~Then/ /~only/ émigrés go") == "It ends. Émigrés go"
  expect tidied("~promptly/ report") == "report"
  expect tidied("the /~Northern/ bank") == "the bank"
}

test "a term that's spelt with a small first letter keeps it" {
  expect read(`[Where possible {-A}], eDNA is sampled. [The {-A}] pH is taken.`)
    == "eDNA is sampled. pH is taken."
  expect read(`[The {-A}] mW figure is given.`) == "mW figure is given."
}

test "a capital is passed on from behind a number or a quotation mark" {
  expect read(`[“Nets” aside {-A}], each Party reports.`) == "Each Party reports."
  expect read(`[1. Nets go. {-A}] [2. [Where possible, {-A}] pots go. {+A}]`) == "2. Pots go."
}

test "it's passed on from behind an escape too" {
  expect read(`[\[Sic\] nets {-A}] pots go.`) == "Pots go."
}

test "a sentence keeps its capital behind any opening, and a term keeps its spelling" {
  before = each("", "1. ", "Nets go. ")
  opening = each("", "“", "‘", `"`, "“‘", "'", "« ", "\u{a0}", "2. ", "2 bis. ", "(b) ", "3.1 ")
  for (word, at_start) in [
    ("cod", "Cod"), ("élan", "Élan"), ("a", "A"), ("non-Party", "Non-Party"), ("pH", "pH"),
    ("éDNA", "éDNA"),
  ] {
    for (removed, expected) in [("Gone", at_start), ("[Gone]", at_start), ("gone", word)] {
      expect read("{before}[{opening}{removed} \{-A}] {word} stays.") == "{before}{expected} stays."
    }
  }
}

test "an aside in parentheses has no capital to pass on" {
  expect read(`Halcyon Inc. [(North) {-A}] shall report.`) == "Halcyon Inc. shall report."
}

test "a capital is passed on behind a sentence's opening mark, but not into a later quotation" {
  lines = [
    `“[Coastal {-A}] fishing” covers cod. ([Where possible, {-A}] see Annex I.)`,
    `[In this Part, {-A}] “gear” means nets ([Annex {-A}] types only).`,
  ]
  expect read(lines.join("\n"))
    == "“Fishing” covers cod. (See Annex I.) / “gear” means nets (types only)."
}

const opening_marks: List<Text> = [
  "(",
  "“",
  "‘",
  `"`,
  "'",
  "«",
  "« ",
  "(“",
  `("`,
  `"'`,
  "“(",
  "(« ",
]

test "opening marks before a removed phrase make no difference to the capital" {
  lead_in = each(
    "",
    "1. ",
    "– ",
    "Nets go. ",
    "Nets go?\u{a0}",
    `[Nets go. {-A}] `,
    `It covers spp. [and eggs {-A}]. `,
    "Nets ",
    "Nets: ",
    "Nets, etc. ",
    "(Nets go.) ",
    `"Nets go." `,
    "'Nets go.' ",
  )

  for (removed, word) in [("Gone", "cod"), ("gone", "cod"), ("Gone", "pH")] {
    bare = read("{lead_in}[{removed} \{-A}] {word}")
    has_capital = bare.ends_with("Cod") and removed == "Gone"
    for marks in opening_marks {
      expect read("{lead_in}{marks}[{removed} \{-A}] {word}")
        .ends_with("{marks}{if has_capital { "Cod" } else { word }}")
      expect read("{lead_in}[{removed} \{-A}] {marks}{word}").ends_with("{marks}{word}")
    }
  }
}
