import ./helpers { strung }

fn shapes(source: Str) -> Text {
  split(source).map(it => "{it.shape.name}<{it.text}>").join(" ")
}

test "the blanks inside a bracket go with its marks" {
  expect shapes(`a [ b {+X} | c ] d`)
    == `words<a > open<[ > words<b> tag< {+X}> bar< | > words<c> close< ]> words< d>`
}

test "a heading or a delegation has to begin its line" {
  expect shapes("## One\n  @A Alba")
    == "heading<## > words<One> line_break<\n  > roll_call<@A Alba>"
  expect shapes(" @A Alba") == "roll_call< @A Alba>"
  expect shapes("[# One") == "open<[> heading<# > words<One>"
  expect shapes("see [# 4] @noon") == "words<see > open<[> words<# 4> close<]> words< @noon>"
  expect shapes("#4") == "words<#4>"
}

test "a backslash escapes only the notation" {
  expect shapes(`\[é\é`) == `escape<\[> words<é> words<\é>`
}

test "a tag that's left open takes nothing with it" {
  expect shapes(`a {+X] b}`)
    == `words<a> words< > stray_brace<{> words<+X> close<]> words< b> stray_brace<}>`
}

const keys: List<Text> = [
  "[",
  "]",
  "|",
  `{`,
  `}`,
  `\`,
  "@",
  "#",
  " ",
  "\n",
  "é",
  "🐟",
  "a",
  "<",
  ">",
  "<Article",
]

test "the pieces join up to the source" (presses: List<u8>) {
  source = strung(keys, presses)
  var joined = ""
  for piece in split(source) {
    expect piece.start == joined.size and not piece.text.is_empty()
    joined.add(piece.text)
  }

  expect joined == source
}
