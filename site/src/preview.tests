import test_tabs { BrowserTab, css, open_tab, role }
import ./helpers { hake, open_with, roll, source_in }
import ./parser

with test_tabs

// The full draft

test "the full draft shows every alternative, and who stands where on it" {
  tab = open_tab("/")

  // A row of flags reads as a space here.
  expect tab.texts(css(".paper .as-item"))[0]
    == "(a) drift nets longer than [two | three ] kilometres;"
  expect tab.count(css(".paper .tally")) == 22
  expect tab.is_visible(
    role(
      :img,
      "Belmarra is silent, Korvath opposes, Orsenne supports, Skarholm is silent, Tamarind Isles prefers",
    )
  )
}

test "wording that has lost is struck out in the full draft" {
  tab = open_tab("/")
  expect tab.texts(css(".struck"))
    == ["alarmed by", "other than farmed prawn", "two", "at any time"]
}

test "while the source has a mistake, no wording is struck out as if it had lost" {
  tab = open_with("Nets [shall \{+A +B +C} | may] go.\nPots stay.")
  expect tab.texts(css(".struck")) == ["may"]
  tab.type("Source", "{roll}Nets [shall \{+A +B +C} | may go.\nPots stay.")
  expect tab.count(css(".struck")) == 0

  // Dune has no seat, and so hasn't been asked.
  tab.type("Source", "{roll}@D, Dune\nNets [shall \{+A +B +C} | may] go.")
  expect tab.count(css(".struck")) == 0
}

// Flags

test "each flag is drawn for its own delegation's stance" {
  tab = open_with(`[Nets {*A -C}]`)
  drawn = ["prefers", "silent", "opposes"].map(
    it => tab.attribute(css(".paper .is-{it}"), "data-initial") else ""
  )
  expect drawn == ["A", "B", "C"]
}

fn flags_of(tab: BrowserTab, tally: Str) -> List<Text> {
  List.filled_by(tab.count(css("{tally} .flag")), at => {
    tab.attribute(css("{tally} .flag:nth-child({at + 1})"), "data-initial") else ""
  })
}

test "flags tell apart codes that share an initial" {
  tab = open_tab("/")
  expect flags_of(tab, ".by-one_silent .tally") == ["B", "K", "O", "S", "T"]
  tab.type("Source", "@SAL\n@SEN\n@SKA\n@KOR\n[Nets \{+SAL -SKA +KOR}]")
  expect flags_of(tab, ".paper .tally") == ["SA", "SE", "SK", "K"]
  expect flags_of(tab, ".dispute .tally") == ["SA", "SE", "SK", "K"]
  tab.type("Source", "@SKA\n@KOR\n[Nets \{-SKA +KOR}]")
  expect flags_of(tab, ".paper .tally") == ["S", "K"]
}

test "a printed flag is as wide as its letters need" {
  tab = open_with("@WESTMARK\n@WESTMARCH\n[Nets \{-WESTMARK +WESTMARCH}]")
  tab.set_printing(true)
  boxes = tab.bounding_boxes(css(".paper .flag"))
  expect boxes[0].width == boxes[0].height
  expect boxes[3].width > 3.0 * boxes[0].width and not boxes[3].overlaps(boxes[4])
}

// The agreed text

test "the agreed text has only what all five have accepted" {
  tab = open_tab("/")
  tab.click("Agreed text")
  expect tab.texts(css(".paper .as-item")) == [
    "(a) drift nets longer than three kilometres;",
    "(b) […];",
    "(c) the transfer of a catch at sea[…].",
  ]
  tab.click("Mark the open brackets")
  expect tab.texts(css(".paper p")) == [
    "The Parties, noting the decline of the silver hake, have agreed as follows.",
    "This Convention applies to silver hake, blue ling and king prawn throughout the Halcyon Sea.",
    "1. Each Party keep its catch within the limit set by the Commission.",
    "2. The Commission shall err on the side of the fish.",
    "3. The Commission shall review each year the limit in paragraph 1 and the ban in [undecided: Article 3, subparagraph (b)].",
    "No Party shall permit:",
    "(a) drift nets longer than three kilometres;",
    "(c) the transfer of a catch at sea.",
    "An inspector of any Party may board a fishing vessel.",
    "The inspector shall report any breach of Article 3, subparagraphs (a) and (c).",
  ]
}

test "an agreed text says so when its open brackets have been left out" {
  tab = open_with(`Nets shall [not {+A}] go.`)
  tab.click("Agreed text")
  tab.click("Copy")
  expect tab.copied() == "(As agreed by all)\nNets shall […] go."
  tab.click("Mark the open brackets")
  tab.click("Copy")
  expect tab.copied() == "(As agreed by all, with open brackets left out)\nNets shall go."
  tab.type("Source", "{roll}Nets shall [not \{+A +B +C}] go.")
  expect tab.texts(css(".paper .caption")) == ["As agreed by all"]
}

test "the switch that hides the agreed text's marks doesn't hide a delegation's" {
  tab = open_with(`Nets shall [not {+B}] go.`)
  tab.click("Agreed text")
  tab.click("Mark the open brackets")
  tab.click("Clean reading")
  expect tab.texts(css(".paper p")) == ["Nets shall [undecided] go."]
}

// The readings

test "each delegation has its own treaty" {
  tab = open_tab("/")
  tab.click("Clean reading")
  expect tab.texts(css(".paper .as-item"))[1]
    == "(b) bottom trawling on the Widow Bank from March to June, or within twelve miles of a coral reef;"
  expect tab.is_visible("An inspector of any Party may board a fishing vessel [undecided].")
  expect tab.count(css(".paper h3")) == 5
  tab.click("Korvath")
  expect tab.count(css(".paper .as-item")) == 2 and tab.count(css(".paper h3")) == 4
  expect tab.is_visible(
    "An inspector of any Party may board a fishing vessel with the consent of its flag State."
  )
}

test "a delegation gets its own reading when its code begins another's" {
  tab = open_tab("/")
  tab.type("Source", "@KORN North\n@KOR Korvath\n[Nets \{+KORN} | Pots \{+KOR}] go.")
  tab.click("Clean reading")
  tab.click(role(:button, "Korvath"))
  expect tab.texts(css(".paper .caption, .paper p")) == ["As preferred by Korvath", "Pots go."]
}

test "the first delegation's reading is shown once the chosen one has left" {
  tab = open_with(`Nets [shall {+A} | may {+B}] go.`)
  tab.click("Clean reading")
  tab.click(role(:button, "Brin"))
  expect tab.texts(css(".paper p")) == ["Nets may go."]
  tab.type("Source", "@A Alba\n@C Cora\nNets [shall \{+A} | may] go.")
  expect tab.texts(css(".paper .caption, .paper p")) == ["As preferred by Alba", "Nets shall go."]
}

test "with no delegations, nothing is agreed and the page asks for one" {
  tab = open_tab("/")
  tab.type("Source", "Nets [shall] go.")
  expect tab.is_visible("Nobody is at the table. Add a line such as @KOR Korvath.")
  tab.click("Agreed text")
  expect tab.texts(css(".paper p")) == ["Nets […] go."]
  tab.click("Clean reading")
  expect tab.is_visible("Name a delegation first, with a line such as @KOR Korvath.")
}

test "the page draws all of each reading that's typeset, and nothing else" {
  tab = open_tab("/")
  sample = parser.parse(desk.sample)
  drawn = css(".paper > h2, .paper > h3, .paper > p")
  tab.click("Agreed text")
  expect reading_for_page(sample, :everyone).map(plain_text) == tab.texts(drawn).join("\n")
  tab.click("Clean reading")
  for seat in sample.delegations {
    tab.click(role(:button, seat.name))
    expect reading_for_page(sample, :delegation(seat.code)).map(plain_text)
      == tab.texts(drawn).join("\n")
  }
}

test "a mark has its bracket's number, and a click on it selects that bracket" {
  tab = open_with(`[Nets {+A}] [shall [not] {-A}] go [now {+B}].`)
  tab.click("Clean reading")
  expect tab.attribute(css(".paper mark"), "data-number") == "4"
  tab.click(css(".paper mark"))
  tab.press("x")
  expect source_in(tab) == "{roll}[Nets \{+A}] [shall [not] \{-A}] go x."
}

test "while the source has a mistake, no clean text can be read or copied" {
  tab = open_with(`Nets never {+A -B}] go.`)
  for mode in ["Agreed text", "Clean reading"] {
    tab.click(mode)
    expect tab.count(css(".paper")) == 0 and tab.is_disabled("Copy")
  }
}

// Copying, printing and comparing

test "a copied reading says whose it is" {
  tab = open_with(`Nets [shall {+A} | may {+B}] go [now {+A}].`)
  tab.click("Clean reading")
  tab.click("Brin")
  tab.click("Copy")
  expect tab.copied() == "(As preferred by Brin)\nNets may go [undecided]."
}

test "a printout has the preview alone" {
  tab = open_tab("/")
  tab.set_printing(true)
  expect tab.is_visible(css(".paper")) and not tab.is_visible(css(".editor, .dispute, .options"))
}

test "two readings can be compared, but not one with itself" {
  tab = open_with(`All the nets [shall {+A} | may {+B}] be marked.`)
  tab.click("Clean reading")
  tab.type("Compare with", "Brin")
  expect tab.texts(css(".comparison del")) == ["strike out", "shall"]
  expect tab.texts(css(".comparison ins")) == ["add", "may"]
  tab.click(role(:button, "Brin"))
  expect tab.texts(css(".paper p")) == ["All the nets may be marked."]
}

test "what's copied and compared is tidied as the reading is" {
  tab = open_with(
    "2 bis. [Pots go \{+B} | \{+A}].\n3.1 Halcyon Ltd. [North \{-A +B}] shall report."
  )
  tab.click("Clean reading")
  tab.click("Copy")
  expect tab.copied() == "(As preferred by Alba)\n3.1 Halcyon Ltd. shall report."
  tab.type("Compare with", "Brin")
  expect tab.texts(css(".comparison del")) == ["strike out"]
  expect tab.texts(css(".comparison ins")) == ["add", "2 bis. Pots go.", "North"]
}

test "an undecided bracket is marked on either side of a comparison" {
  tab = open_with("All the nets [shall \{+A}] be marked.\nAny Party to it [may \{+B}] withdraw.")
  tab.click("Clean reading")
  tab.type("Compare with", "Brin")
  expect tab.texts(css(".comparison del")) == ["strike out", "shall", "[undecided]"]
  expect tab.texts(css(".comparison ins")) == ["add", "[undecided]", "may"]
}

// Numbers

test "a long number stays clear of its text, in every view" {
  tab = open_with("12.10.11.1. Nets.\n128 quater. Pots.\n(viii quater) lines.")
  for mode in ["Full draft", "Agreed text", "Clean reading"] {
    tab.click(mode)
    expect tab.texts(css(".paper .label")) == ["12.10.11.1.", "128 quater.", "(viii quater)"]
    for line in 1..=3 {
      label = ".paper p:nth-of-type({line}) .label"
      (number, wording) = (tab.bounding_box(css(label)), tab.bounding_box(css("{label} + span")))
      expect number.x < wording.x and not number.overlaps(wording)
      expect not tab.overflows_horizontally(css(label))
    }
  }
}

test "a reading sets its numbers and bullets apart, even a clause's that's left alone" {
  lines = [
    "1.\t(a)\t[Nets \{-A}];",
    "(b) Pots.",
    `2. (a) [Lines {+A}]:`,
    `– [long {-A}], short;`,
    `• [traps {-A}];`,
  ]

  tab = open_with(lines.join("\n"))
  tab.click("Clean reading")
  expect tab.texts(css(".paper p")) == ["1.", "(b) Pots.", "2. (a) Lines:", "– short;"]
  expect tab.texts(css(".paper .label")) == ["1.", "(b)", "2.", "(a)", "–"]
}

const holed = "## Article 2. Gear\n[1. Nets. \{-A -B -C}]\n2 bis. (b) Pots [go \{+A} | stay \{+B}]."

test "renumbering is off at first, and leaves the source and the full draft alone" {
  tab = open_with(holed)
  (source, in_full) = (tab.value("Source"), tab.texts(css(".paper > *")))
  expect not tab.is_visible("Renumber")
  tab.click("Agreed text")
  expect tab.texts(css(".paper h3, .paper p")) == ["Article 2. Gear", "2 bis. (b) Pots […]."]
  tab.click("Renumber")
  expect tab.texts(css(".paper h3, .paper p"))
    == ["Article 1. Gear was 2", "1. (a) Pots […]. was 2 bis was (b)"]
  tab.click("Full draft")
  expect tab.value("Source") == source and tab.texts(css(".paper > *")) == in_full
}

test "copying, printing and comparing follow the switch, and leave out its notes" {
  tab = open_with(holed)
  tab.click("Clean reading")
  tab.click("Renumber")
  tab.click("Copy")
  expect tab.copied() == "(As preferred by Alba)\nArticle 1. Gear\n1. (a) Pots go."
  expect tab.is_visible("was 2 bis")
  tab.set_printing(true)
  expect tab.texts(css(".paper h3, .paper p")) == ["Article 1. Gear", "1. (a) Pots go."]
  tab.set_printing(false)
  tab.type("Compare with", "Brin")
  expect tab.texts(css(".comparison del")) == ["strike out", "go"]
  expect tab.has_text(css(".comparison"), "1. (a) Pots") and tab.count(css(".was")) == 0
}

// References

test "a reading's marked references are listed on screen, and a click selects one" {
  set_time_limit(120s)
  tab = open_with(hake)
  expect tab.count(css(".to-mend")) == 0
  tab.click("Clean reading")
  tab.click("Renumber")
  expect tab.is_visible("2. It covers squid. was 1 bis")
  tab.click(role(:button, "Brin"))
  expect tab.texts(css(".paper .marked")) == ["[removed: Articles 2 and 3]"]
  expect tab.texts(css(".to-mend li"))
    == ["[removed: Articles 2 and 3] typed in Article 4, paragraph 2"]
  tab.click("Copy")
  expect tab.copied()
    == [
      "(As preferred by Brin)",
      "Article 1. Scope",
      "1. This covers hake.",
      "2. It is subject to Article 3, paragraph 2 and to Article 4 of the Code.",
      "Article 2. Gear",
      "1. No Party shall permit:",
      "(a) explosives;",
      "(b) poison.",
      "2. Trawling is banned.",
      "3. Paragraph 1(a) and paragraph 2 bind boats <12 m.",
      "Article 3. Research",
      "1. It is subject to [removed: Articles 2 and 3].",
      "2. It is exempt from Article 2, paragraph 1(b).",
    ].join("\n")
  expect tab.texts(css(".dispute .address"))
    == ["Article 2", "Article 1, paragraph 1 bis", "Article 3, paragraph 2"]

  tab.set_printing(true)
  expect tab.is_visible(css(".paper .marked")) and not tab.is_visible(css(".to-mend"))
  tab.set_printing(false)
  tab.click(css(".to-mend button"))
  tab.press("x")
  expect source_in(tab) == roll + hake.replace("<Articles 2 and 3>", "x")
  expect tab.count(css(".to-mend")) == 0
}

test "a reference is marked on either side of a comparison" {
  tab = open_with("[1. Nets. \{+A -B}]\n2. All of this is subject to <paragraph 1> at sea.")
  tab.click("Clean reading")
  tab.type("Compare with", "Brin")
  expect tab.texts(css(".comparison ins")).join(" ").contains("[removed:")
}

test "the opening draft has a reference that's renumbered, and one that's marked" {
  tab = open_tab("/")
  tab.click("Clean reading")
  tab.click(role(:button, "Korvath"))
  tab.click("Renumber")
  expect tab.is_visible(
    "The inspector shall report any breach of Article 3, subparagraphs (a) and (b)."
  )
  expect tab.texts(css(".to-mend li"))
    == ["[removed: Article 3, subparagraph (b)] typed in Article 2, paragraph 3"]
}

// Lists

test "a closed-up list is shown, copied, printed and compared, but not in the full draft" {
  lines = [
    "1. Each Party marks:",
    `(a) [nets {+A +B -C}];`,
    `(b) [lines {-A +B +C}]; and`,
    `(c) [pots {+A -B +C}].`,
  ]

  tab = open_with(lines.join("\n"))
  tab.click("Clean reading")
  expect tab.texts(css(".paper p")) == ["1. Each Party marks:", "(a) nets; and", "(c) pots."]
  tab.click("Renumber")
  expect tab.texts(css(".paper .as-item")) == ["(a) nets; and", "(b) pots. was (c)"]
  tab.click("Copy")
  expect tab.copied() == "(As preferred by Alba)\n1. Each Party marks:\n(a) nets; and\n(b) pots."
  tab.set_printing(true)
  expect tab.texts(css(".paper .as-item")) == ["(a) nets; and", "(b) pots."]
  tab.set_printing(false)
  tab.type("Compare with", "Brin")
  expect tab.texts(css(".comparison del")) == ["strike out", "pots"]
  expect tab.texts(css(".comparison ins")) == ["add", "lines"]
  tab.click("Full draft")
  expect tab.texts(css(".paper .as-item")) == ["(a) [nets ];", "(b) [lines ]; and", "(c) [pots ]."]
  expect source_in(tab) == roll + lines.join("\n")
}

test "a joining word that has moved still leads to the bracket that it was typed in" {
  tab = open_with("(a) nets;\n(b) lines; [and \{-A} | or \{+A}]\n(c) [pots \{-A}].")
  tab.click("Clean reading")
  expect tab.texts(css(".paper p")) == ["(a) nets; or", "(b) lines."]
  tab.click(css(".paper .bracketed"))
  tab.press("x")
  expect source_in(tab).contains("(b) lines; x\n")
}

test "a removed opening is marked whatever the switches say, and is copied, printed and compared" {
  lines = [
    "1. These are banned:",
    "(a) nets.",
    `[2. These are allowed: {-A -B -C} | 2. These are licensed: {-A +B -C}]`,
    "(a) pots.",
    `[3. These are tagged: {-A -B -C}]`,
    "(a) traps.",
  ]

  tab = open_with(lines.join("\n"))
  tab.click("Agreed text")
  tab.click("Mark the open brackets")
  tab.click("Renumber")
  expect tab.texts(css(".paper p"))
    == ["1. These are banned:", "(a) nets.", "(a) pots.", "[opening removed]", "(a) traps."]
  tab.click("Clean reading")
  tab.click("Copy")
  expect tab.copied()
    == "(As preferred by Alba)\n1. These are banned:\n(a) nets.\n[opening removed]\n(a) pots.\n"
      + "[opening removed]\n(a) traps."
  tab.set_printing(true)
  expect tab.texts(css(".paper .marked")) == ["[opening removed]", "[opening removed]"]
  tab.set_printing(false)
  tab.type("Compare with", "Brin")
  expect tab.texts(css(".comparison del")) == ["strike out", "[opening removed]"]
  expect tab.texts(css(".comparison ins")) == ["add", "2. These are licensed:"]
}
