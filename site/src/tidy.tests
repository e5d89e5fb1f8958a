// Full stops, capitals and quotations have files of their own.
import ./helpers { picked, read, strung, words_of }
import ./patterns { Few, pattern_of, tidied }

// Words

const bits: List<Text> = [
  "/", "/~Gone/", "/~gone/", " ", ",", ".", ";", "(", ")", "—", "\"", "é", "cod", "5",
]

fn letters(text: Str) -> List<Char> { unicode.lower(text).char_list().filter(unicode.is_word_char) }

test "no letter or digit is ever added or lost" (picks: List<u8>) {
  pattern = strung(bits, picks)
  text = tidied(pattern)
  expect letters(text) == letters(pattern.replace("~Gone", "").replace("~gone", ""))
  expect text == text.trim() and not text.contains("  ")
}

// Each scrap of source, and what Alba keeps of it before it's tidied.
const scraps_kept: List<(Text, Text)> = [
  ("water", "water"), (" émigré ", " émigré "), (" Ltd.", " Ltd."), (" Inc.", " Inc."),
  (" 2.5 ", " 2.5 "), (" bis", " bis"), (" ", " "), (",", ","), (". ", ". "), (";", ";"),
  ("(", "("), (")", ")"), ("—", "—"),
  (`[Gone {-A}]`, ""), (`[, gone {-A}]`, ""), (`[Gone {-A} | {+A}]`, ""), (`[nets {+A}]`, "nets"),
]

// For each word, whether it comes first or after a full stop.
fn openers_of(text: Str) -> List<Bool> {
  text.split_text(".").flat_map(part => List.filled_by(words_of(part).size, at => at == 0))
}

test "tidying keeps every word, but for a first capital or a lone number" (picks: List<u8>) {
  chosen = picks.map(pick => picked(scraps_kept, pick))
  kept = words_of(chosen.map(it => it.1).join(""))
  for number in ["2.", "2 bis.", "a)", "(b ter)"] {
    text = read("{number} {chosen.map(it => it.0).join("")}")
    expect text.starts_with("{number} ") or (text.is_empty() and kept.is_empty())
    body = text.trim_prefix(number)
    (words, openers) = (words_of(body), openers_of(body))
    expect words.size == kept.size
    for at, word in kept {
      first = word.first_chars(1)
      with_capital = "{unicode.upper(first)}{word[first.size..]}"
      expect words[at] == word or (openers[at] and words[at] == with_capital)
    }
  }
}

// Blanks

test "spaces close up" {
  expect tidied("shall /~fully/ protect") == "shall protect"
  expect tidied("all nets /~and lines/.") == "all nets."
  expect tidied(" /over/fishing /~now/ ") == "overfishing"
  expect tidied("at /~least/ .5 m") == "at .5 m"
}

test "a no-break space beside a removed phrase is tidied, and any other stays" {
  expect read("500\u{a0}[tonnes \{-A}], or [about \{-A}]\u{a0}5\u{a0}t") == "500, or 5\u{a0}t"
}

// The "_" is a blank beside a removed phrase, or beside a mark that goes with it.
const blanks_at_gaps: List<Text> = [
  "_/~gone/", "/~Gone/_", "_/~Gone/_", "_ _/~gone/ _", "_/ /~gone/", "/~gone/ /_",
  "_/~gone/_/~gone/", "_(_/~gone/_)_", "cod_—/~gone/—_",
]

test "any blank beside a removed phrase is tidied as a space is" (before: Few, after: Few) {
  for gap in blanks_at_gaps {
    pattern = "{pattern_of(before)}/{gap}/{pattern_of(after)}"
    for blank in ["\t", "\u{a0}", "\u{202f}"] {
      expect tidied(pattern.replace("_", blank)) == tidied(pattern.replace("_", " "))
    }
  }
}

test "a no-break space stays anywhere else" (before: Few, after: Few) {
  for kept in ["5_t", "5_/t", "5/_t", "5/_/t", "5,_t", "5_; t", "5/_; t"] {
    text = tidied("{pattern_of(before)}{kept.replace("_", "\u{a0}")}{pattern_of(after)}")
    expect text.contains(kept.replace("_", "\u{a0}").replace("/", ""))
  }
}

// Punctuation

test "of two marks that meet, one stays" {
  expect tidied("cod, /~hake/, /~ling/, tuna") == "cod, tuna"
  expect tidied("cod, /~hake/.") == "cod."
  expect tidied("cod, /~hake/; or") == "cod; or"
  expect tidied("cod; /~hake/, tuna") == "cod; tuna"
  expect tidied("namely: /~cod/, hake") == "namely: hake"
  expect tidied("It ends. /~So be it/. Next") == "It ends. Next"
  expect tidied("nets, etc. /~at sea/, and pots, etc. /~ashore/.") == "nets, etc., and pots, etc."
}

test "a kept phrase loses only a comma that collides" {
  expect tidied("nets/, if lost,/.") == "nets, if lost."
  expect tidied("nets/, if lost,/, if found,/ are") == "nets, if lost, if found, are"
  expect tidied("Acme /Ltd./, and") == "Acme Ltd., and"
}

test "punctuation away from a bracket is left as it was typed" {
  expect tidied("so ,, be it () /~now/ ok") == "so ,, be it () ok"
}

// No two marks collide in these, or where one follows another.
const sound_phrases: List<Text> = [
  "cod",
  "cod,",
  "cod;",
  "cod:",
  "cod.",
  "cod?",
  "cod — cod",
  "spp.,",
  "spp.;",
  "spp.?",
  "etc.!",
  "(cod)",
  "(cod),",
  "(cod).",
  "(cod.)",
  "(cod!)",
  "(spp.)",
  "(spp.).",
  "“cod.”",
  "‘cod’;",
  `"cod."`,
  "(“cod?”)",
  "“(cod)” — cod",
  "'cod.'",
  "'cod', cod",
  "cods',",
  "cod's",
  "'cod's cod'.",
  "«cod»,",
  "« cod. »",
  "« 'cod' »;",
  "»cod«,",
  "15'',",
]

test "prose that's soundly punctuated loses no mark, wherever a bracket was" (picks: Few) {
  prose = picks.map(pick => picked(sound_phrases, pick)).join(" ")
  for (at, _) in unicode.char_indices(prose) {
    (before, after) = (prose[..at], prose[at..])
    expect tidied("{before}/{after}") == prose

    // A phrase that touches the « makes that a quotation with no blanks inside its marks.
    if not before.ends_with("«") { expect tidied("{before}/~gone/{after}") == prose }
    for gap in ["/~gone/", " /~gone/ "] {
      expect tidied("{before}{gap}{after}").replace(" ", "") == prose.replace(" ", "")
    }
  }
}

// Figures

test "a figure keeps its sign and its point after a removed phrase" {
  expect read(`Fish is kept frozen: [at about {-A}] –18 °C.`) == "Fish is kept frozen: –18 °C."
  expect read(`[At least {-A}] –5 °C is the limit.`) == "–5 °C is the limit."
  expect read(`It is frozen ([about {-A}] –[18 {+A} | 20] °C).`) == "It is frozen (–18 °C)."
  expect read(`It is frozen ([about {-A}] –[18 | 20] °C).`) == "It is frozen (–[undecided] °C)."
  expect read(`Mesh: [about {-A}] .[5 {+A} | 8] m.`) == "Mesh: .5 m."
}

const figures: List<Text> = [
  "–18", "-18", "−18", "±2", ".5", "–.5", "–½", "–$9", "2.5", "1,000", "10–20", "12:30", "’90",
  `6"`, `6½"`, `48°30'15"`,
]

test "a figure stays whole, and is tidied around as a lone digit is" (before: Few, after: Few) {
  (lead, tail) = ("{pattern_of(before)}/~gone/ ", pattern_of(after))
  for figure in figures {
    expected = tidied("{lead}7{tail}").replace("7", figure)

    // A bracket may begin anywhere in the figure.
    for (at, _) in unicode.char_indices(figure) {
      for edge in ["", "/", "/~8/"] {
        expect tidied("{lead}{figure[..at]}{edge}{figure[at..]}{tail}") == expected
      }
    }
  }
}

test "a mark with a space after it is no part of the figure that follows" {
  expect tidied("cod /~whole/. /5 more") == "cod. 5 more"
  expect tidied("ships – /~of any size/ – /5 at most") == "ships 5 at most"
}
