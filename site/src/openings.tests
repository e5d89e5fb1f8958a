import ./helpers { read, read_renumbered }

const banned = "1. These are banned: / (a) nets; and / (b) lines."

test "a list that loses its clause's opening stays a list of its own" {
  text = banned + ` / [2. These are allowed: {-A}] / (a) pots; and / (b) traps.`
  expect read(text, renumbers: each(true, false))
    == "{banned} / [opening removed] / (a) pots; and / (b) traps."
}

test "the lists on either side of a removed opening each close up, and each count from (a)" {
  text = `1. Banned: / (a) nets; and / (b) [lines {-A}]. / [2. Allowed: {-A}] / (a) [pots {-A}]; / `
    + `(b) traps; / (c) cages; or / (d) [hooks {-A}]. / 3. Done.`
  expect read_renumbered(text)
    == "1. Banned: / (a) nets. / [opening removed] / (a) traps; or / (b) cages. / 2. Done."
}

test "a removed opening is marked however its list begins, and whatever ends the list before" {
  for (typed, reading) in [
    (`[2. Allowed: / (a) pots; {-A}] / (b) traps.`, "[opening removed] / (a) traps."),
    (`[2. (a) Pots; {-A}] / (b) traps.`, "[opening removed] / (a) traps."),
    (`[2. Allowed: {-A}] / [(a) pots. | (a) cod.]`, "[opening removed] / [undecided]"),
    (`[2.1 Allowed: {-A}] / a) pots.`, "[opening removed] / a) pots."),
    (`[2. Allowed: {-A}] / [(c) cod. {-A} | (a) pots. {+A}]`, "[opening removed] / (a) pots."),
    (
      `[2. Allowed: / (a) pots: {-A}] / (i) big; / (b) traps.`,
      "[opening removed] / (i) big; / (a) traps.",
    ),
    (`[## Article 2 / 1. Allowed: {-A}] / (a) pots.`, "[opening removed] / (a) pots."),
    (`[[2. Allowed: {-A}] / (a) pots. {+A}]`, "[opening removed] / (a) pots."),
    (`[2. Allowed: {-A} | {+B}] / (a) pots.`, "[undecided] / [opening removed] / (a) pots."),
    (`[ | / 2. Allowed: {-A}] / (a) pots.`, "[undecided] / [opening removed] / (a) pots."),
    (`(i) long. / [2. Allowed: {-A}] / (a) pots.`, "(i) long. / [opening removed] / (a) pots."),
    (
      `Unless lost. / [2. Allowed: {-A}] / (a) pots.`,
      "Unless lost. / [opening removed] / (a) pots.",
    ),
  ] {
    expect read_renumbered("{banned} / {typed}") == "{banned} / {reading}"
  }
}

test "it isn't marked if something else parts the lists, or the reader's own items run on" {
  for (typed, reading) in [
    (`2. [Allowed: {-A}] / (a) pots.`, "2. / (a) pots."),
    (`[2. Allowed: {-A}] / Namely: / (a) pots.`, "Namely: / (a) pots."),
    (`## Annex / [2. Allowed: {-A}] / (a) pots.`, "Annex / (a) pots."),
    (`[[2. Allowed: {-A}] / (a) pots.]`, "[undecided]"),
    (`[2. Allowed: / (a) pots. {-A} | (c) traps. {+A}]`, "(c) traps."),
    (`[2. Allowed: {-A}] / [(a) pots. {-A} | (c) traps. {+A}]`, "(c) traps."),
  ] {
    expect read_renumbered("{banned} / {typed}") == "{banned} / {reading}"
  }
}

test "a list that's typed to run on joins the one before when its opening goes" {
  text = `1. These are banned: / (a) nets; / [2. So are these: {-A}] / (b) pots; and / (c) traps.`
  expect read(text, renumbers: each(true, false))
    == "1. These are banned: / (a) nets; / (b) pots; and / (c) traps."
}

test "a reference to either side of a removed opening leads to its item, or is marked" {
  text = `1. Banned: / (a) nets. / [2. Allowed: {-A}] / [(a) cod; {-A}] / (b) pots; / `
    + "(c) as in <subparagraph (b)>. / 3. See <paragraph 2(b)>."
  expect read_renumbered(text)
    == "1. Banned: / (a) nets. / [opening removed] / (a) pots; / "
      + "(b) as in [ambiguous: subparagraph (b)]. / 2. See [removed: paragraph 2(b)]."
}
