import ./fair_copy { fair_copy }
import ./helpers { draft_of }
import ./prose { plain_text }

const alba = Reader.delegation("A")

// In these, " / " parts the lines.
fn read(text: Str, reader: Reader = alba, renumbers: Bool = false, marks: Bool = true) -> Text {
  paragraphs = fair_copy(draft_of(text.replace(" / ", "\n")), reader, marks, renumbers)
  plain_text(paragraphs else panic("the draft has a mistake")).replace("\n", " / ")
}

test "a list closes up, whichever item it loses" {
  text = `1. Each Party marks: / (a) [nets {+A +B -C}]; / (b) [lines {-A +B +C}]; and / `
    + `(c) [pots {+A -B +C}].`
  expect read(text) == "1. Each Party marks: / (a) nets; and / (c) pots."
  expect read(text, :delegation("B")) == "1. Each Party marks: / (a) nets; and / (b) lines."
  expect read(text, :delegation("C")) == "1. Each Party marks: / (b) lines; and / (c) pots."
  expect read(text, renumbers: true) == "1. Each Party marks: / (a) nets; and / (b) pots."
}

test "a list with commas closes up, and an abbreviation's full stop isn't doubled" {
  expect read(`(a) hake, / (b) Sebastes spp., or / [(c) ling. {-A -B -C}]`, :everyone)
    == "(a) hake, or / (b) Sebastes spp."
}

test "the joining word goes if only one item is left" {
  expect read(`(a) nets; and/or / (b) [pots {-A}].`) == "(a) nets."
  expect read(`(a) [nets {-A}]; and/or / (b) pots.`) == "(b) pots."
}

test "an item ends where the list under it does, and each list keeps its own word" {
  text = `(a) nets that are: / (i) fixed; / (ii) drifting; or / (iii) [towed {-A +B}]; and / `
    + `(b) [pots {+A -B}].`
  expect read(text) == "(a) nets that are: / (i) fixed; or / (ii) drifting; and / (b) pots."
  expect read(text, :delegation("B"))
    == "(a) nets that are: / (i) fixed; / (ii) drifting; or / (iii) towed."
  expect read(text.replace("+A", "-A")) == "(a) nets that are: / (i) fixed; or / (ii) drifting."
}

test "an undecided item is one of its list for as long as it's shown" {
  text = `(a) nets; / (b) [lines {+A}]; and / (c) [pots {-A -B -C}].`
  expect read(text, :everyone) == "(a) nets; and / (b) […]."
  expect read(text, :everyone, marks: false) == "(a) nets."
}

test "a hidden item keeps its place in the count" {
  text = `(a) nets; / (b) [lines {+A}]; and / (c) pots, as in <subparagraph (b)>.`
  expect read(text, :everyone, renumbers: true, marks: false)
    == "(a) nets; and / (c) pots, as in [undecided: subparagraph (b)]."
}

test "the new last item ends as the old one did" {
  expect read(`(a) nets; / (b) lines; or / (c) [pots {-A}], / unless they are lost.`)
    == "(a) nets; or / (b) lines, / unless they are lost."
}

test "a word inside an item joins nothing" {
  expect read(`(a) nets and floats; / (b) pots or traps; / (c) [lines {-A}].`)
    == "(a) nets and floats; / (b) pots or traps."
}
