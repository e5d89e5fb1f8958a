import ./draft { Stance }

const pair: List<Delegation> = [
  Delegation { code: "A", name: "Alba" },
  Delegation { code: "B", name: "Brin" },
]

// Each row is an alternative, with Alba's stance and then Brin's.
fn bracket_of(rows: [(Stance, Stance)]) -> Bracket {
  Bracket {
    alternatives: rows.map(((alba, brin)) => {
      var alternative = Alternative {}
      alternative.stances["A"] = alba
      alternative.stances["B"] = brin
      alternative
    }),
  }
}

test "the room takes the one alternative that everyone accepts" {
  expect consensus(bracket_of([(:prefers, :opposes), (:supports, :prefers)]), pair) == :takes(1)
  expect consensus(bracket_of([(:supports, :supports), (:supports, :supports)]), pair) == :undecided
}

test "silence neither carries wording nor strikes it" {
  expect consensus(bracket_of([(:supports, :silent)]), pair) == :undecided
  expect consensus(bracket_of([(:opposes, :silent)]), pair) == :undecided
  expect consensus(bracket_of([(:opposes, :opposes)]), pair) == :drops
}

test "an empty room decides nothing" {
  expect consensus(bracket_of([(:supports, :supports)]), []) == :undecided
}

test "a delegation that accepts two alternatives is undecided until it prefers one" {
  expect preference(bracket_of([(:supports, :silent), (:supports, :silent)]), pair, "A")
    == :undecided
  expect preference(bracket_of([(:supports, :silent), (:prefers, :silent)]), pair, "A") == :takes(1)
  expect preference(bracket_of([(:prefers, :silent), (:prefers, :silent)]), pair, "A") == :undecided
}

test "a delegation gives up its first choice once the room has settled on its second" {
  expect preference(bracket_of([(:prefers, :opposes), (:supports, :supports)]), pair, "A")
    == :takes(1)
}

test "opposing one alternative isn't support for the other" {
  expect preference(bracket_of([(:opposes, :silent), (:silent, :supports)]), pair, "A")
    == :undecided
  expect preference(bracket_of([(:opposes, :silent), (:opposes, :supports)]), pair, "A") == :drops
}
