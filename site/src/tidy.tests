import ./helpers { picked, strung }

// In these patterns, "/" divides the runs, and one that begins with "~" was removed.
fn tidied(pattern: Str) -> Text {
  runs = pattern.split_text("/").map(text => match text.strip_prefix("~") {
    some(removed) => Run { role: :gap, text: removed }
    none => Run { role: :wording, text }
  })

  tidy(runs).map(run => run.text).join("")
}

test "spaces close up" {
  expect tidied("shall /~fully/ protect") == "shall protect"
  expect tidied("all nets /~and lines/.") == "all nets."
  expect tidied(" /over/fishing /~now/ ") == "overfishing"
  expect tidied("at /~least/ .5 m") == "at .5 m"
}

test "of two marks that meet, one stays" {
  expect tidied("cod, /~hake/, /~ling/, tuna") == "cod, tuna"
  expect tidied("cod, /~hake/.") == "cod."
  expect tidied("cod, /~hake/; or") == "cod; or"
  expect tidied("cod; /~hake/, tuna") == "cod; tuna"
  expect tidied("namely: /~cod/, hake") == "namely: hake"
  expect tidied("It ends. /~So be it/. Next") == "It ends. Next"
  expect tidied("nets, etc. /~at sea/, and pots, etc. /~ashore/.") == "nets, etc., and pots, etc."
}

test "pairs of marks go when they're emptied" {
  expect tidied("cod (/~whole/) and hake (“/~white/”).") == "cod and hake."
  expect tidied("cod (/~whole/, gutted, /~salted/)") == "cod (gutted)"
  expect tidied(`the "/~Area/" or "Zone" /~and/ "Bank"`) == `the or "Zone" "Bank"`
  expect tidied(each("ships — /~of any size/ — shall", "ships—/~of any size/—shall"))
    == "ships shall"
}

test "a capital is passed on only from the start of a sentence" {
  expect tidied("~Where possible/, each Party") == "Each Party"
  expect tidied("It ends. /~Then/ /~only/ émigrés go") == "It ends. Émigrés go"
  expect tidied("~promptly/ report") == "report"
  expect tidied("the /~Northern/ bank") == "the bank"
}

test "a kept phrase loses only a comma that collides" {
  expect tidied("nets/, if lost,/.") == "nets, if lost."
  expect tidied("nets/, if lost,/, if found,/ are") == "nets, if lost, if found, are"
  expect tidied("Acme /Ltd./, and") == "Acme Ltd., and"
}

test "punctuation away from a bracket is left as it was typed" {
  expect tidied("so ,, be it () /~now/ ok") == "so ,, be it () ok"
}

// No two marks collide in these, or where one follows another.
const sound_phrases: List<Text> = [
  "cod",
  "cod,",
  "cod;",
  "cod:",
  "cod.",
  "cod?",
  "cod — cod",
  "spp.,",
  "spp.;",
  "spp.?",
  "etc.!",
  "(cod)",
  "(cod),",
  "(cod).",
  "(cod.)",
  "(cod!)",
  "(spp.)",
  "(spp.).",
  "“cod.”",
  "‘cod’;",
  `"cod."`,
  "(“cod?”)",
  "“(cod)” — cod",
  "'cod.'",
  "'cod', cod",
  "cods',",
  "cod's",
  "'cod's cod'.",
  "«cod»,",
  "« cod. »",
  "« 'cod' »;",
  "»cod«,",
  "15'',",
]

type FewPicks = List<u8> where it.size <= 4

test "prose that's soundly punctuated loses no mark, wherever a bracket was" (picks: FewPicks) {
  prose = picks.map(pick => picked(sound_phrases, pick)).join(" ")
  for (at, _) in unicode.char_indices(prose) {
    (before, after) = (prose[..at], prose[at..])
    expect tidied("{before}/{after}") == prose

    // A phrase that touches the « makes that a quotation with no blanks inside its marks.
    if not before.ends_with("«") { expect tidied("{before}/~gone/{after}") == prose }
    for gap in ["/~gone/", " /~gone/ "] {
      expect tidied("{before}{gap}{after}").replace(" ", "") == prose.replace(" ", "")
    }
  }
}

const bits: List<Text> = [
  "/", "/~Gone/", "/~gone/", " ", ",", ".", ";", "(", ")", "—", "\"", "é", "cod", "5",
]

fn letters(text: Str) -> List<Char> { unicode.lower(text).char_list().filter(unicode.is_word_char) }

test "no letter or digit is ever added or lost" (picks: List<u8>) {
  pattern = strung(bits, picks)
  text = tidied(pattern)
  expect letters(text) == letters(pattern.replace("~Gone", "").replace("~gone", ""))
  expect text == text.trim() and not text.contains("  ")
}

table Mark  | text: Str {
  no_mark   | ""
  comma     | ","
  semicolon | ";"
  colon     | ":"
  full_stop | "."
}

// A removed phrase, and the mark that's typed after it.
data Cut { has_capital: Bool, mark: Mark }
type Cuts = List<Cut> where 1 <= it.size <= 3

fn tidied_after(opening: Str, cuts: Cuts) -> Text {
  phrases = cuts.map(cut => " /~{if cut.has_capital { "Gone" } else { "gone" }}/{cut.mark.text}")
  tidied("{opening}{phrases.join("")} hake")
}

// What's left once `word` has had the same tidying as a word with no full stop.
fn as_a_plain_word(word: Str, typed: Str, cuts: Cuts) -> Text {
  tidied_after("cod{typed}", cuts).replace("cod.", "cod").replace("cod", word.replace("/", ""))
}

test "a sentence runs on after a listed abbreviation, as after any word" (cuts: Cuts) {
  for word in "etc. e.g. i.e. sp. spp. Art. No. para. Ltd. a.m. p.m. s/pp. Ltd/.".words() {
    for lead in ["", "the ", "the (", "6\u{a0}"] {
      expect tidied_after("{lead}{word}", cuts) == as_a_plain_word("{lead}{word}", "", cuts)
    }
  }
}

test "a sentence runs on after any full stop that's typed before a pause" (cuts: Cuts) {
  for word in "Inc. Inc./ S.A. spp. 5.".words() {
    for typed in [",", ";", ":"] {
      expect tidied_after("{word}{typed}", cuts) == as_a_plain_word(word, typed, cuts)
    }
  }
}

test "every other full stop ends its sentence, as an exclamation mark does" (cuts: Cuts) {
  for word in "marked Inc wasp wa/sp ésp no art LTD Etc fetc r.p.m 2sp".words() {
    expect tidied_after("{word}.", cuts) == tidied_after("{word}!", cuts).replace("!", ".")
  }
}

const surroundings: List<Text> = [
  "/~Gone/", "/~gone/", "/~gone/", "/", " ", "cod", ",", ". ", ";", ":", "(", ")", " — ", " – ",
  ` "cod"`, ` "/~gone/"`, ` "cod /~gone/"`,
]

type Surroundings = List<u8> where it.size <= 4

fn pattern_of(picks: Surroundings) -> Text { strung(surroundings, picks) }

const figures: List<Text> = [
  "–18", "-18", "−18", "±2", ".5", "–.5", "–½", "–$9", "2.5", "1,000", "10–20", "12:30", "’90",
  `6"`, `6½"`, `48°30'15"`,
]

test "a figure stays whole, and is tidied around as a lone digit is" (
  before: Surroundings,
  after: Surroundings,
) {
  (lead, tail) = ("{pattern_of(before)}/~gone/ ", pattern_of(after))
  for figure in figures {
    expected = tidied("{lead}7{tail}").replace("7", figure)

    // A bracket may begin anywhere in the figure.
    for (at, _) in unicode.char_indices(figure) {
      for edge in ["", "/", "/~8/"] {
        expect tidied("{lead}{figure[..at]}{edge}{figure[at..]}{tail}") == expected
      }
    }
  }
}

test "a mark with a space after it is no part of the figure that follows" {
  expect tidied("cod /~whole/. /5 more") == "cod. 5 more"
  expect tidied("ships – /~of any size/ – /5 at most") == "ships 5 at most"
}

// The "_" is a blank beside a removed phrase, or beside a mark that goes with it.
const blanks_at_gaps: List<Text> = [
  "_/~gone/", "/~Gone/_", "_/~Gone/_", "_ _/~gone/ _", "_/ /~gone/", "/~gone/ /_",
  "_/~gone/_/~gone/", "_(_/~gone/_)_", "cod_—/~gone/—_",
]

test "any blank beside a removed phrase is tidied as a space is" (
  before: Surroundings,
  after: Surroundings,
) {
  for gap in blanks_at_gaps {
    pattern = "{pattern_of(before)}/{gap}/{pattern_of(after)}"
    for blank in ["\t", "\u{a0}", "\u{202f}"] {
      expect tidied(pattern.replace("_", blank)) == tidied(pattern.replace("_", " "))
    }
  }
}

test "a no-break space stays anywhere else" (before: Surroundings, after: Surroundings) {
  for kept in ["5_t", "5_/t", "5/_t", "5/_/t", "5,_t", "5_; t", "5/_; t"] {
    text = tidied("{pattern_of(before)}{kept.replace("_", "\u{a0}")}{pattern_of(after)}")
    expect text.contains(kept.replace("_", "\u{a0}").replace("/", ""))
  }
}

const quoted: List<Text> = ["/~gone/", "/~gone/", "/kept/", " ", " ", ",", "cod", "(/~gone/)"]

test "any pair of quotation marks is tidied as “ and ” are" (
  before: Surroundings,
  inside: FewPicks,
  after: Surroundings,
) {
  wording = strung(quoted, inside)
  pattern = "{pattern_of(before)} Parties' '90s cod's “/~gone/{wording}/~gone/” {pattern_of(after)}"
  for (opening, closing) in [("'", "'"), ("«", "»"), ("‘", "’")] {
    expect tidied(pattern.replace("“", opening).replace("”", closing))
      == tidied(pattern).replace("“", opening).replace("”", closing)
  }

  // A quotation that was typed with blanks inside its marks keeps them.
  for (opening, closing) in [("' ", " '"), ("« ", " »")] {
    expect tidied(pattern.replace("“", opening).replace("”", closing))
      == tidied(pattern).replace("“", opening).replace("”", closing)
  }
}

const possessives: List<Text> = [
  " Parties'", " Party's", " /~Party/'s", " /~Parties/'", " (/~Parties/' nets)", " “/~Party/'s”",
  " /Parties/'", " 30'", " /~gone/", "/~gone/", ",", " cod",
]

test "an apostrophe is never lost, and takes no opening mark with it" (picks: List<u8>) {
  pattern = "The" + strung(possessives, picks)
  for apostrophe in ["'", "’"] {
    text = tidied(pattern.replace("'", apostrophe))
    expect text.count(apostrophe) == pattern.count("'")
    for mark in ["(", ")", "“", "”"] { expect text.count(mark) == pattern.count(mark) }
  }
}

test "a quotation can open inside another, or after an apostrophe" {
  expect tidied(`the "'/~drift/'" nets`) == "the nets"
  expect tidied("d’« /~abord/ »") == "d’"
}

test "an apostrophe before a letter doesn't close a quotation" {
  expect tidied("the '/~Party/'s nets'") == "the ''s nets'"
  expect tidied("the ‘/~Party/’s nets’") == "the ‘’s nets’"
}

// What may come between two marks that meet.
const edges: List<Text> = ["/", "/ ", "/ /", "/~gone/", " /~gone/ ", "/~gone//~Gone/"]

test "two full stops that meet read as one that ends its sentence" (cuts: Cuts) {
  for word in ["cod", "spp", "Inc", "5", "e.g", "wait.."] {
    for edge in edges {
      expect tidied_after("{word}.{edge}.", cuts) == tidied_after("{word}!", cuts).replace("!", ".")
    }
  }
}

test "no other stop is dropped beside kept wording" {
  kept = each("spp./?", "spp./!", "cod?/.", "cod!/?", "spp./.5", "cod./).")
  expect tidied(kept) == kept.replace("/", "")
}

test "an ellipsis stays whole, whatever it meets" (before: Surroundings, after: Surroundings) {
  for lead in ["", "spp.", "cod?"] {
    for edge in edges {
      for ellipsis in ["...", ". . ."] {
        text = tidied("{pattern_of(before)}{lead}{edge}{ellipsis}{edge}{pattern_of(after)}")
        expect unicode.lower(text).contains("{lead}{ellipsis}")
      }
    }
  }
}
