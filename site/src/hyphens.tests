import ./helpers { draft_of, picked, roll, strung }

fn shown_for(text: Str) -> Text { draft_of(text).tokens.map(as_shown).join("") }

test "only a tag's hyphens are shown as non-breaking" {
  expect shown_for(`sub-sea [-5 {-A +B -C}]`) == "{roll}sub-sea [-5 \{\u{2011}A +B \u{2011}C}]"
}

const scraps: List<Text> = ["[", "]", ` {-A -B}]`, `{`, `}`, "-", "non\u{2011}Party", "é🐟", "\n"]

test "an edit to what's shown is the same edit to the source" (
  picks: List<u8>,
  from: u8,
  length: u8,
  key: u8,
) {
  text = strung(scraps, picks)
  (source, shown) = (roll + text, shown_for(text))
  start = roll.size + Int(from) % (text.char_count() + 1)
  inserted = picked(["", "x", "-", `}`, "é"], key)
  [expected, typed] = [source, shown].map(it => {
    "{it.first_chars(start)}{inserted}{it[it.first_chars(start + Int(length) % 4).size..]}"
  }) else panic("there are two")

  expect retyped(source, shown, typed) == expected
}

test "a tag that's moved as it was shown gets its plain hyphens back" {
  expect retyped("[a] ", "[a] ", "[a \{\u{2011}A}] non\u{2011}Party")
    == "[a \{-A}] non\u{2011}Party"
}
