// Which full stops end a sentence, and which stay when two meet.
import unicode
import ./helpers { read }
import ./patterns { Few, pattern_of, tidied }

// Where a sentence ends

test "a full stop that's typed before a comma doesn't end the sentence" {
  expect read(`This applies to Sebastes spp., [Merluccius spp. {-A}], hake and ling.`)
    == "This applies to Sebastes spp., hake and ling."
  expect read(
    each(
      `Halcyon Inc., [Korvath Trawlers {-A}], and their agents report.`,
      `[Halcyon Inc. {+A}], [Korvath Trawlers {-A}], and their agents report.`,
      `Halcyon Inc.[, Korvath Trawlers {-A}], and their agents report.`,
    )
  ) == "Halcyon Inc., and their agents report."
}

table Typed | text: Str {
  nothing   | ""
  comma     | ","
  semicolon | ";"
  colon     | ":"
  full_stop | "."
}

// A removed phrase, and the punctuation that's typed after it.
data Cut { has_capital: Bool, after: Typed }
type Cuts = List<Cut> where 1 <= it.size <= 3

fn tidied_after(opening: Str, cuts: Cuts) -> Text {
  phrases = cuts.map(cut => " /~{if cut.has_capital { "Gone" } else { "gone" }}/{cut.after.text}")
  tidied("{opening}{phrases.join("")} hake")
}

// What's left once `word` has had the same tidying as a word with no full stop.
fn as_a_plain_word(word: Str, typed: Str, cuts: Cuts) -> Text {
  tidied_after("cod{typed}", cuts).replace("cod.", "cod").replace("cod", word.replace("/", ""))
}

test "a sentence runs on after any full stop that's typed before a pause" (cuts: Cuts) {
  for word in "Inc. Inc./ S.A. spp. 5.".words() {
    for typed in [",", ";", ":"] {
      expect tidied_after("{word}{typed}", cuts) == as_a_plain_word(word, typed, cuts)
    }
  }
}

test "an abbreviation doesn't end the sentence" {
  expect read(`Fishing stops at 6 p.m. [UTC {-A}], unless the Commission decides otherwise.`)
    == "Fishing stops at 6 p.m., unless the Commission decides otherwise."
  expect read(`Vessels of Halcyon Ltd. [Northern Division {-A}] shall report.`)
    == "Vessels of Halcyon Ltd. shall report."
  expect read(`(a) Sebastes spp. [north of the Bank {-A}];`) == "(a) Sebastes spp.;"
}

test "a sentence runs on after a listed abbreviation, as after any word" (cuts: Cuts) {
  for word in "etc. e.g. i.e. sp. spp. Art. No. para. Ltd. a.m. p.m. s/pp. Ltd/.".words() {
    for lead in ["", "the ", "the (", "6\u{a0}"] {
      expect tidied_after("{lead}{word}", cuts) == as_a_plain_word("{lead}{word}", "", cuts)
    }
  }
}

test "a question keeps its mark after an abbreviation" {
  expect read(`Does it cover Sebastes spp. [and eggs {-A}]?`) == "Does it cover Sebastes spp.?"
}

test "any other full stop ends the sentence" {
  expect read(`It covers Sebastes spp. [and their eggs {-A}].`) == "It covers Sebastes spp."
  expect read(`Nets are marked. [Where possible {-A}], pots are too.`)
    == "Nets are marked. Pots are too."
  expect read(`Say Yes or No [in writing {-A}]. [If asked {-A}], give reasons.`)
    == "Say Yes or No. Give reasons."
}

test "every other full stop ends its sentence, as an exclamation mark does" (cuts: Cuts) {
  for word in "marked Inc wasp wa/sp ésp no art LTD Etc fetc r.p.m 2sp".words() {
    expect tidied_after("{word}.", cuts) == tidied_after("{word}!", cuts).replace("!", ".")
  }
}

test "a full stop stays when the last sentence in parentheses goes" {
  expect read(`Nets are marked. (See Annex I. [It lists the gear. {-A}])`)
    == "Nets are marked. (See Annex I.)"
}

// Stops that meet

test "of two full stops that meet at a bracket's edge, one stays" {
  expect read(`It covers [Sebastes spp. {+A} | cod].`) == "It covers Sebastes spp."
  expect read(
    `“[Coastal {-A}] fishing” covers [Sebastes spp. {+A} | cod]. ([Where possible, {-A}] see Annex I.)`
  ) == "“Fishing” covers Sebastes spp. (See Annex I.)"
}

// What may come between two marks that meet.
const edges: List<Text> = ["/", "/ ", "/ /", "/~gone/", " /~gone/ ", "/~gone//~Gone/"]

test "two full stops that meet read as one that ends its sentence" (cuts: Cuts) {
  for word in ["cod", "spp", "Inc", "5", "e.g", "wait.."] {
    for edge in edges {
      expect tidied_after("{word}.{edge}.", cuts) == tidied_after("{word}!", cuts).replace("!", ".")
    }
  }
}

test "a sentence still ends where its full stop has merged with an abbreviation's" {
  expect read(`It covers Sebastes spp. [and eggs {-A}]. [If lost {-A}], pots are found.`)
    == "It covers Sebastes spp. Pots are found."
}

test "the next sentence has its capital after any full stop that has merged" {
  expect read(`It binds Halcyon Inc. [north {-A}]. [If lost {-A}], pots are found.`)
    == "It binds Halcyon Inc. Pots are found."
}

test "no other stop is dropped beside kept wording" {
  kept = each("spp./?", "spp./!", "cod?/.", "cod!/?", "spp./.5", "cod./).")
  expect tidied(kept) == kept.replace("/", "")
}

// Ellipses

test "an ellipsis after a removed phrase stays whole" {
  expect read(`[Where possible {-A}]... and so on`) == "... and so on"
}

test "an ellipsis stays whole, whatever it meets" (before: Few, after: Few) {
  for lead in ["", "spp.", "cod?"] {
    for edge in edges {
      for ellipsis in ["...", ". . ."] {
        text = tidied("{pattern_of(before)}{lead}{edge}{ellipsis}{edge}{pattern_of(after)}")
        expect unicode.lower(text).contains("{lead}{ellipsis}")
      }
    }
  }
}
