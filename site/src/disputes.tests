import ./helpers { Stroke, draft_of, paragraphs_of, strung, text_of }
import ./parser
import ./prose

fn listed(text: Str) -> List<Text> {
  ranked(draft_of(text)).map(dispute => {
    "{dispute.bracket} {dispute.obstacle.name}{dispute.holdups.map(summary_of).join("")}"
  })
}

fn summary_of(holdup: Holdup) -> Text {
  " {holdup.holdout.code}:{holdup.words}{if holdup.outcome == :deletion { " to delete" } else { "" }}"
}

test "lone objections are ranked by their words, and then by their place" {
  expect listed(`[a {-A +B +C}] [b, — c d {+A -B +C}] [e {+A +B -C}] [f {+A +B +C}]`)
    == ["1 one_objector B:3", "0 one_objector A:1", "2 one_objector C:1"]
}

test "an objector isn't alone while someone else is silent, and silence isn't an objection" {
  expect listed(`[a {-A +B}]`) == ["0 several"]
  expect listed(`[a {+B +C}]`) == ["0 one_silent A:1"]
}

test "a bracket with two ways out is listed once" {
  expect listed(`[a {-A +B +C} | b c {+A -B +C}]`) == ["0 one_objector B:2 A:1"]
}

test "the words at stake include settled inner brackets, but not open ones" {
  expect listed(`[a [b c {+A +B +C} | d] [e f g {+A}] {-A +B +C}]`)
    == ["0 one_objector A:3", "2 several"]
}

test "a settled rival to a phrase with a comma counts as words of its own" {
  expect listed(`[trawlers[, in winter | and seiners {+A +B +C}] {-A +B +C}]`)
    == ["0 one_objector A:3"]
}

test "whoever holds up the outer bracket holds up the inner one too" {
  expect listed(`[a [b {+A -B +C}] {-A +B +C}]`) == ["0 one_objector A:1", "1 several"]
  expect listed(`[a [b {-A +B +C}] {-A +B +C}]`) == ["0 one_objector A:1", "1 one_objector A:1"]
}

test "a bracket that's settled in itself isn't listed, since its words count with the outer one" {
  expect listed(`[a [b {+A +B +C} | c [d]] {*A -B +C}]`) == ["0 one_objector B:2"]
}

test "nobody is blamed for a tie" {
  expect listed(`[a [b {-A +B +C}] {+A +B +C} | c {+A +B +C} | d {-A +B +C}]`)
    == ["0 tie", "1 several"]
}

test "a rift counts each open bracket once, and only where one side opposes the other" {
  draft = draft_of(`[a {+A -B} | b {+B -A}] [c {*B -C}] [d {+C -B}] [e {+A +B +C} | f {+A -C}]`)
  expect rifts(draft, ranked(draft))
    == [Rift { one: 1, other: 2, count: 2 }, Rift { one: 0, other: 1, count: 1 }]
}

// Whether this alternative would be the agreed one, if a delegation withdrew an objection to it.
fn is_won_by_yielding(take draft: Draft, branch: Branch, code: Str) -> Bool {
  path = draft.brackets[branch.bracket].within + [branch]
  if not path.any(step => draft.alternative(step).stance(code) == :opposes) { return false }
  for step in path { draft.alternative(step).stances[code] = :supports }
  reading.is_reached(path, decide(draft, :everyone))
}

test "an objector is named exactly when its yielding would settle an open bracket" (
  strokes: List<Stroke>,
) {
  draft = draft_of(text_of(strokes))
  named = ranked(draft)
    .flat_map(it => it.holdups)
    .filter(it => it.is_objection and it.outcome == :agreement)
  for bracket, decision in decide(draft, :everyone) {
    for alternative in 0..draft.brackets[bracket].alternatives.size {
      branch = Branch { bracket, alternative }
      for seat in draft.delegations {
        is_named = named.any(it => it.branch == branch and it.holdout == seat)
        expect is_named == (decision == :undecided and is_won_by_yielding(draft, branch, seat.code))
      }
    }
  }
}

test "a lone backer is ranked by the longest wording that it accepts, or else hasn't opposed" {
  expect listed(`[a {+A -B -C} | b c {*A -B -C} | d e f {-B -C} | g h i j {-A -B -C}]`)
    == ["0 one_objector A:2 to delete"]
  expect listed(`[a {-A -C} | b c {-A -C} | d e f {-A -B -C}]`) == ["0 one_silent B:2 to delete"]
  expect listed(`[a b {-B -C} | {+A -B -C}]`) == ["0 one_objector A:0 to delete"]
  expect ranked(draft_of(`[a {+A -B -C} | b {+A -B -C}]`))[0].holdups[0].branch.alternative == 0
}

test "a backer is only alone once the others oppose it all, and accept the wording around it" {
  expect listed(each(`[a {+A -B}]`, `[a {+A -B -C} | b {-A -B}]`)) == ["0 several"]
  expect listed(`[Pots [and traps {+A -B -C}] are marked. {+A +B}]`)
    == ["0 one_silent C:3", "1 several"]
  expect listed(`[Pots [and traps {+A -B -C}] are marked. {+A +B +C}]`)
    == ["1 one_objector A:2 to delete"]
}

test "a delegation that backs nothing objects to deletion if it opposes the wording around it" {
  expect listed(`[a [b {-B -C}] {-A +B +C}]`)[1] == "1 one_objector A:1 to delete"
  expect listed(`[a [b {-B -C}] {+B +C}]`)[1] == "1 one_silent A:1 to delete"
}

test "no backer is named inside a tie, or in a room of one" {
  expect listed(`[a [b {+A -B -C}] {+A +B +C} | c {+A +B +C}]`) == ["0 tie", "1 several"]
  expect ranked(parser.parse("@A Alba\n[cod]")).flat_map(it => it.holdups).map(summary_of)
    == [" A:1"]
}

// Whether the bracket would be deleted, if a delegation gave it up and took the wording around it.
fn is_deleted_by_yielding(take draft: Draft, bracket: Int, code: Str) -> Bool {
  for step in copy draft.brackets[bracket].within {
    draft.alternative(step).stances[code] = :supports
  }

  for edit alternative in draft.brackets[bracket].alternatives {
    alternative.stances[code] = :opposes
  }

  standings(draft)[bracket] == :deleted
}

test "a backer is named exactly when its yielding would delete an open bracket" (
  strokes: List<Stroke>,
) {
  draft = draft_of(text_of(strokes))
  for dispute in ranked(draft) {
    expect dispute.holdups.filter(it => it.outcome == :deletion).map(it => it.holdout)
      == draft.delegations.filter(it => is_deleted_by_yielding(draft, dispute.bracket, it.code))
  }
}

test "a word counts once, even with a bracket or an escape inside it" {
  expect listed(`[fish[es {+A +B +C}] {-A +B +C}] [kor\@sea.org {-A +B +C}] [all nets {-A +B +C}]`)
    == ["3 one_objector A:2", "0 one_objector A:1", "2 one_objector A:1"]
}

const scraps: List<Text> = [
  "cod", "é", " ", "\n", `\@`, `[es {+A +B +C}]`, `[ es {+A +B +C}]`, `[es {+A +B +C} ]`,
  `[s {-A -B -C}]`, `[x | y z {+A +B +C}]`, `[, x | y {+A +B +C}]`, "[open]", "[ open ]",
]

test "a holdup has as many words as the agreed text gains when the objector yields" (
  picks: List<u8>,
) {
  wording = strung(scraps, picks)
  agreed = paragraphs_of("[{wording} \{+A +B +C}]", :everyone, marks: false)
  words =
    unicode.words(prose.plain_text(agreed)).count(word => not word.replace("@", "").is_empty())
  expect listed("[{wording} \{-A +B +C}]")[0] == "0 one_objector A:{words}"
}
