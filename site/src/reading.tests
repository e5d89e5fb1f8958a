import ./draft { Alternative, Bracket, Delegation, Problem, Span, Stance }

fn bracket_with(stance: Stance, within: [Branch]) -> Bracket {
  var alternative = Alternative {}
  alternative.stances["A"] = :supports
  alternative.stances["B"] = stance
  Bracket { alternatives: [alternative], within }
}

// This is "plain [outer [inner]]". Alba supports both brackets, and Brin's stances are given.
fn nested(on_outer: Stance, on_inner: Stance) -> Draft {
  outer = Branch { bracket: 0, alternative: 0 }
  inner = Branch { bracket: 1, alternative: 0 }
  Draft {
    delegations: [Delegation { code: "A", name: "Alba" }, Delegation { code: "B", name: "Brin" }],
    brackets: [bracket_with(on_outer, []), bracket_with(on_inner, [outer])],
    tokens: [
      Token { kind: :words, text: "plain" },
      Token { kind: :open(0), text: "[" },
      Token { kind: :words, text: "outer", within: [outer] },
      Token { kind: :open(1), text: "[", within: [outer] },
      Token { kind: :words, text: "inner", within: [outer, inner] },
    ],
  }
}

fn shown(draft: Draft, reader: Reader) -> Text? {
  parts = try chosen_parts(draft, reader)
  parts.map(part => if part.fate == :kept { part.token.text } else { "{part.fate.name}" }).join(" ")
}

test "wording that everyone accepts isn't agreed until the bracket around it is" {
  expect shown(nested(:supports, :supports), :everyone) == "plain [ outer [ inner"
  expect shown(nested(:silent, :supports), :everyone) == "plain undecided"
  expect shown(nested(:opposes, :supports), :everyone) == "plain undecided"
  expect shown(nested(:supports, :silent), :everyone) == "plain [ outer undecided"
}

test "a delegation reads what it backs, loses what it opposes, and sees where it's silent" {
  expect shown(nested(:opposes, :opposes), :delegation("A")) == "plain [ outer [ inner"
  expect shown(nested(:opposes, :supports), :delegation("B")) == "plain removed"
  expect shown(nested(:supports, :silent), :delegation("B")) == "plain [ outer undecided"
}

test "a draft with a mistake has no clean reading" {
  var broken = nested(:supports, :supports)
  broken.problems.push(Problem { span: Span { start: 0, end: 1 }, message: "Oops." })
  expect shown(broken, each(Reader.everyone, Reader.delegation("A"))) is none
}
