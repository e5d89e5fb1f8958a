import ./helpers { read, strung }
import ./patterns { Few, pattern_of, tidied }

// Pairs

test "pairs of marks go when they're emptied" {
  expect tidied("cod (/~whole/) and hake (“/~white/”).") == "cod and hake."
  expect tidied("cod (/~whole/, gutted, /~salted/)") == "cod (gutted)"
  expect tidied(`the "/~Area/" or "Zone" /~and/ "Bank"`) == `the or "Zone" "Bank"`
  expect tidied(each("ships — /~of any size/ — shall", "ships—/~of any size/—shall"))
    == "ships shall"
}

test "an emptied pair of straight single marks or guillemets goes, and an apostrophe stays" {
  text = `The Parties' [own {-A}] limit of 500_[tonnes {-A}], or [about {-A}]_5_t, `
    + `covers '[drift {-A}]' nets « [at sea {-A}] ».`
  expect read(text.replace("_", "\u{a0}")) == "The Parties' limit of 500, or 5\u{a0}t, covers nets."
}

const quoted: List<Text> = ["/~gone/", "/~gone/", "/kept/", " ", " ", ",", "cod", "(/~gone/)"]

test "any pair of quotation marks is tidied as “ and ” are" (before: Few, inside: Few, after: Few) {
  wording = strung(quoted, inside)
  pattern = "{pattern_of(before)} Parties' '90s cod's “/~gone/{wording}/~gone/” {pattern_of(after)}"
  for (opening, closing) in [("'", "'"), ("«", "»"), ("‘", "’")] {
    expect tidied(pattern.replace("“", opening).replace("”", closing))
      == tidied(pattern).replace("“", opening).replace("”", closing)
  }

  // A quotation that was typed with blanks inside its marks keeps them.
  for (opening, closing) in [("' ", " '"), ("« ", " »")] {
    expect tidied(pattern.replace("“", opening).replace("”", closing))
      == tidied(pattern).replace("“", opening).replace("”", closing)
  }
}

test "a quotation can open inside another, or after an apostrophe" {
  expect tidied(`the "'/~drift/'" nets`) == "the nets"
  expect tidied("d’« /~abord/ »") == "d’"
}

// Marks that open or close nothing

const possessives: List<Text> = [
  " Parties'", " Party's", " /~Party/'s", " /~Parties/'", " (/~Parties/' nets)", " “/~Party/'s”",
  " /Parties/'", " 30'", " /~gone/", "/~gone/", ",", " cod",
]

test "an apostrophe is never lost, and takes no opening mark with it" (picks: List<u8>) {
  pattern = "The" + strung(possessives, picks)
  for apostrophe in ["'", "’"] {
    text = tidied(pattern.replace("'", apostrophe))
    expect text.count(apostrophe) == pattern.count("'")
    for mark in ["(", ")", "“", "”"] { expect text.count(mark) == pattern.count(mark) }
  }
}

test "an apostrophe before a letter doesn't close a quotation" {
  expect tidied("the '/~Party/'s nets'") == "the ''s nets'"
  expect tidied("the ‘/~Party/’s nets’") == "the ‘’s nets’"
}

test "the mark for inches or seconds doesn't open a quotation" {
  expect read(`Small mesh (under 6" [when wet {-A}]) is banned.`)
    == `Small mesh (under 6") is banned.`
  expect read(`It bans mesh of 6" [when wet {-A}], hooks and pots.`)
    == `It bans mesh of 6", hooks and pots.`
  expect read(`It ends at 48°30'15" [north {+A}].`) == `It ends at 48°30'15" north.`
}

test "nor does the mark that closes one from an earlier paragraph" {
  expect read(`Pots are marked." [So are nets. {+A}]`) == `Pots are marked." So are nets.`
}
