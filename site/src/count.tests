// The numbers that Renumber gives.
import ./helpers { alba, read_renumbered }
import ./reading { Reader }

test "articles count under each title, and clauses under each heading" {
  expect read_renumbered(
    "# One / ## Article 2 / 2. A / ### Boats / 3. B / ## Annex / 4. C / ## article 7bis: D / # Two / ## Article 9"
  ) == "One / Article 1 / 1. A / Boats / 1. B / Annex / 1. C / article 2: D / Two / Article 1"
}

test "an inserted number becomes an ordinary one, and other forms stay" {
  expect read_renumbered(
    "1. A / 1ter. (b) B / (b bis) C / (ii quater) D / 3.1 E / c) F / (2) G / (C) H / 7. I"
  ) == "1. A / 2. (a) B / (b) C / (i) D / 3.1 E / a) F / (2) G / (C) H / 3. I"
}

test "a heading only restarts the clauses if it's there" {
  expect read_renumbered(`1. A / [## Article 2 {-A}] / 1. B / ## [Annex {-A}] / 1. C`)
    == "1. A / 2. B / 3. C"
  expect read_renumbered(`1. A / ## [Article 2. {-A}] Gear / 2. B`) == "1. A / Gear / 1. B"
}

test "a long list runs on past its last letter" {
  expect read_renumbered("(b) A / ".repeat(28)).ends_with("(y) A / (z) A / (aa) A / (bb) A")
  expect read_renumbered("(ii) A / ".repeat(41)).ends_with("(xxxix) A / (xl) A / (xli) A")
}

test "a paragraph only ends a list if a first item was typed after it" {
  expect read_renumbered(`(a) A / more / (c) B / Also: / [(a) C {-A}] / (b) D`)
    == "(a) A / more / (b) B / Also: / (a) D"
  expect read_renumbered(`(a) A / [Also: / (a) B {-A}] / (b) C`) == "(a) A / (b) C"
  expect read_renumbered("(1) A / (a) B / (2) C / (a) D") == "(1) A / (a) B / (2) C / (a) D"
  expect read_renumbered("1. A / (i) B / Also: / (i) C / (iii) D")
    == "1. A / (i) B / Also: / (i) C / (ii) D"
  expect read_renumbered(`[(a) A / more {+A} | (a) B] / (b) C`) == "(a) A / more / (b) C"
}

test "a Roman list can begin on its letter's line" {
  expect read_renumbered("1. (b) (i) A / (iii) B") == "1. (a) (i) A / (ii) B"
  expect read_renumbered(`(b) [(i) A {-A}] or / (ii) B`) == "(a) Or / (i) B"
}

test "what's hidden only as undecided keeps its place, whether or not it's marked" {
  text = "## Article 1 / 1. [A] / [2. B] / 4. C / [## Article 2] / 5. D / ## [Annex] / 6. E / ## Article 7 / F"
  expect read_renumbered(text, :everyone)
    == "Article 1 / 1. […] / […] / 3. C / […] / 1. D / […] / 1. E / Article 3 / F"
  expect read_renumbered(text, :everyone, marks: false)
    == "Article 1 / 3. C / 1. D / 1. E / Article 3 / F"
}

test "what would go however its bracket is decided has no place" {
  for first in [`[1. A {-A -B -C} | {+B}]`, `[[1. A {-A -B -C}]]`, `[1. [A {-A -B -C}].]`] {
    expect read_renumbered("{first} / 2. B", each(alba, Reader.everyone)).ends_with("] / 1. B")
  }

  expect read_renumbered(`[1. A {-A} | {+B}] / 2. B`) == "[undecided] / 1. B"
  expect read_renumbered(`[1. A {-A} | {+B}] / 2. B`, :everyone) == "[…] / 2. B"
}

test "rivals share a place just when they have one bracket and one number" {
  expect read_renumbered("[1. A / 2. B | 1. C / 2. D | [2. E]] / 9. F") == "[undecided] / 3. F"
  expect read_renumbered("[1. A | 2. B] / 9. F") == "[undecided] / 3. F"
  expect read_renumbered("[1. A] / [1. B] / 9. F") == "[undecided] / [undecided] / 3. F"
  expect read_renumbered("[## Article 1 / 1. A | ## Article 1 / 1. B] / 9. C / ## Article 9")
    == "[undecided] / 2. C / Article 2"
}
