// What becomes of a paragraph's number once its wording has been removed.
import ./helpers { alba, draft_of, hollow, picked, read, read_renumbered }
import ./pipeline { mended_reading }
import ./prose { plain_text }

// An emptied paragraph

test "a removed paragraph takes its number, and the others keep theirs" {
  text = "(a) [Nets \{-A}];\n(b) [Lost \{-A}] pots."
  expect read(text) == "(b) Pots."
}

test "an emptied paragraph takes any form of number with it" {
  lines = [
    `2 bis. [Pots shall be marked. {-A}]`,
    `3.1 [Lines shall be marked. {-A}]`,
    `3.2 [Where possible, {-A}] each Party reports.`,
    `a) [nets {-A}];`,
    `(b bis) [pots {-A}];`,
  ]
  expect read(lines.join("\n")) == "3.2 Each Party reports."
}

test "a long Roman numeral goes with its paragraph" { expect read(`(xviii) [nets {-A}];`) == "" }

test "an item's number after a clause's goes with its wording" {
  text = [
    `1. (a) [Nets are marked {-A +B}];`,
    "(b) Pots are marked.",
    `2. (a) [Lines are marked {-A +B}].`,
  ].join("\n")

  expect read(text) == "1. / (b) Pots are marked."
  expect read(text, :delegation("B"))
    == "1. (a) Nets are marked; / (b) Pots are marked. / 2. (a) Lines are marked."
}

// A clause or an article that may still head something

test "a clause or an article that's left with only its number goes, unless it heads something" {
  expect read(hollow) == "Article 2. / 2. / (a) nets, as paragraph 2 says."
}

test "an article's number is alone however its title was set off" {
  for (title, number) in [
    (`. [Fund {-A}]`, "Article 2 bis."), (`. [Fund {-A}].`, "Article 2 bis."),
    (` – [Fund {-A}]`, "Article 2 bis"), (`: [{+A} | Fund]`, "Article 2 bis"),
    (` ([Fund {-A}])`, "Article 2 bis"), ("", "Article 2 bis"),
  ] {
    expect read("## Article 2 bis{title}\n1. [Fleets pay. \{-A}]\n## Annex") == "Annex"
    expect read("## Article 2 bis{title}\n### Fleets") == "{number} / Fleets"
  }
}

test "a number that was typed alone stays, and so does an article with a title" {
  expect read("## Article 1\n1. \n[2. Nets \{-A}]\n## Article 2 –\n[## Article 3 \{-A}]")
    == "Article 1 / 1.  / Article 2 –"
  expect read("## Article 1 : Fund\n[Fleets pay. \{-A}]") == "Article 1 : Fund"
}

test "wording in escaped brackets keeps its clause, and goes with it" {
  text = `1. [\[Reserved\] {+A}] / 2. \[Reserved\] [soon {-A}]. / 3. [\[Reserved\] {-A}] / `
    + "4. See <paragraph 2> and <paragraph 3>."
  expect read_renumbered(text)
    == "1. [Reserved] / 2. [Reserved]. / 3. See paragraph 2 and [removed: paragraph 3]."
}

test "an undecided bracket's mark keeps only its own clause's number" {
  text = "1. [Nets \{-A -B -C}]:\n[(a) drifting]\n2. [Pots \{-A -B -C}]\n[3. Lines]"
  expect read(text) == "1. / [undecided] / [undecided]"
  expect read(text, :everyone, marks: false) == ""
}

test "what follows rivals with one number is their own" {
  expect read("[1. [Nets \{-A}]: \{+A} | 1. Pots:]\n(a) fixed") == "1. / (a) fixed"
}

// A line of an outline, and what Alba reads of it. "?" stands for a clause's number that waits for
// something of its own. Each item ends in a semicolon, so closing up its list changes nothing.
table Entry          | source: Str                                | reading: Str {
  clause             | "# Nets"                                   | "# Nets"
  emptied_clause     | `# [Nets {-A}].`                           | "?"
  item               | "@ Pots;"                                  | "@ Pots;"
  emptied_item       | `@ [Pots {-A}];`                           | ""
  both               | `# @ [Where possible, {-A}] lines;`        | "# @ Lines;"
  both_in_bracket    | `# [@ [Where possible, {-A}] lines {+A}];` | "# @ Lines;"
  both_emptied       | `# @ [Lines {-A}];`                        | "?"
  emptied_in_bracket | `# [@ Lines [go {-A}] {-A}];`              | "?"
  emptied_as_chosen  | `# [Nets {-A} | @ [Lines {-A}]; {+A}]`     | "?"
  both_removed       | `[# @ Lines. {-A}]`                        | ""
  wording_after_both | `[# @ Where possible, {-A}] traps`         | "Traps"
  third_number       | `# @ (i) [Lines {-A}];`                    | "# @ (i);"
  two_items          | `@ (i) [Lines {-A}];`                      | "@ (i);"
  two_clauses        | `# 500. [Lines {-A}]`                      | "# 500."
  item_after_bracket | `# [lines {-A}] @ [go {-A}]`               | "# @"
  unnumbered         | "Traps"                                    | "Traps"
}

test "a clause's number outlasts its wording just when something of its own is left" (
  entries: List<Entry>,
  pick: u8,
) {
  clause = picked(["1.", "2 bis.", "3ter."], pick)
  item = picked(["(a)", "(iv)", "b)", "(b ter)"], pick)
  var expected = List<Text>(), has_own = false
  for entry in reverse entries {
    if entry.reading == "?" {
      if has_own { expected.insert(0, "#") }
    } else if not entry.reading.is_empty() {
      expected.insert(0, entry.reading)
    }

    has_own = not entry.source.has('#') and (has_own or not entry.reading.is_empty())
  }

  source = entries.map(it => it.source).join("\n")

  // This is before any "[opening removed]" is added, which has a model of its own.
  expect mended_reading(draft_of(source.replace("#", clause).replace("@", item)), alba)
      .map(plain_text)
    == expected.join("\n").replace("#", clause).replace("@", item)
}
