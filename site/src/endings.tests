fn wording(texts: [Text]) -> Paragraph {
  Paragraph { runs: texts.map(text => Run { role: :wording, text }) }
}

test "an ending is a last mark, and any conjunction after it" {
  word = each(Conjunction.all)
  for blank in ["", " ", "\u{a0}"] {
    expect typed_ending("nets{blank};{blank}{word.text} ")
      == Ending { punctuation: :semicolon, word }
    expect ending_of(wording(["spp.,{blank}", word.text])) == Ending { punctuation: :comma, word }
  }

  expect typed_ending("nets {word.text}") == Ending { word }
  expect ending_of(wording([word.capitalized])) == Ending { word }
}

test "no other word is a conjunction" {
  text = each("nets; nor", "a; band", "nets; AND", "nets; And", "nets; or/and", "nets; but", "")
  expect typed_ending(text) == Ending {}
}

test "a typed mark is found inside a quotation" {
  expect typed_ending(each("nets.", "“nets.”", "(see 'nets.')"))
    == Ending { punctuation: :full_stop }
}

fn reended(texts: [Text], punctuation: Punctuation, word: Conjunction? = none) -> Text {
  with_ending(wording(texts), Ending { punctuation, word }, none).plain_text()
}

test "a new ending takes the place of a conjunction, a semicolon or a comma" {
  expect reended(["nets;"], :semicolon, word: :both) == "nets; and"
  expect reended(["nets\u{a0}; or"], :semicolon) == "nets\u{a0};"
  expect reended(["nets\u{a0}; or"], :full_stop) == "nets."
  expect reended(["nets", ";", " ", "and", "/or"], :comma, word: :either) == "nets, or"
  expect reended(["vendor"], :full_stop) == "vendor."
}

test "a full stop stays, and isn't doubled" {
  expect reended(["spp., or"], :full_stop) == "spp."
  expect reended(["spp., or"], :question) == "spp.?"
  expect reended(["spp."], :semicolon, word: :both) == "spp.; and"
}
