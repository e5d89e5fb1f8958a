import ./helpers { alba, draft_of }
import ./reading { decide }

// Each of Alba's lists at one level, as its items' numbers and endings.
fn lists_in(text: Str, level: Level = :letter) -> List<Text> {
  draft = draft_of(text)
  lists = Lists(draft, decide(draft, alba))
  lists.at_level(level, draft).map(items => {
    items
      .map(item => {
        ending = lists.ending(item.last)
        "{draft.provisions[item.first].number}{ending.punctuation.text}{ending.word?.text else ""}"
      })
      .join(" ")
  })
}

test "a list has its removed items, and their endings" {
  expect lists_in(`(a) [x {-A}]; / [(b) y, or {-A}] / (c) [z. {-A} | {+A}]`) == ["a; b,or c."]
  expect lists_in(`(a) [x; {-A}] [or {-A}] [and {+A}] / (b) y and / (c) z`) == ["a;and b c"]
}

test "an item in a rival to what was taken isn't in the list" {
  text = `[(a) p; / (b) q; or / (c) r. {-A} | (a) x; and / (b) y {+A} | (d) z],`
  expect lists_in(text) == ["a;and b,"]
}

test "lists are parted as the count parts them" {
  expect lists_in("1. (a) x; / (b) y. / Also: / (a) p. / 2. (b) q.") == ["a; b.", "a.", "b."]
}

test "an item ends where the list under it does" {
  text = "(a) x: / (i) p; or / (ii) q; and / (b) y: / (i) r: / – s; / – t, / unless lost."
  expect lists_in(text) == ["a;and b,"]
  expect lists_in(text, level: :roman) == ["i;or ii;and", "i,"]
}

test "a last item doesn't take in the next paragraph, or the list that it leads to" {
  after = each("(2) Nets;", "Also: / (i) p;", "unless / – lost;")
  expect lists_in("(a) x; / (b) y. / {after}") == ["a; b."]
}

test "a paragraph between two items only ends the first if it's punctuated so" {
  expect lists_in("(a) x / if lost; or / (b) y, / A note. / (c) z.") == ["a;or b, c."]
}
