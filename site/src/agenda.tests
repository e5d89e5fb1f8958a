import test_tabs { css, open_tab }
import ./helpers { hake, open_with, roll }

with test_tabs

test "the sample's lone objections are ranked by the words that they hold up" {
  tab = open_tab("/")
  expect tab.texts(css(".by-one_objector .reference")) == ["[8]", "[2]", "[12]", "[3]"]
  expect tab.texts(css(".by-one_objector strong"))
    == ["Korvath objects", "Skarholm objects", "Orsenne objects", "Korvath objects"]
  expect tab.texts(css(".by-one_objector small")) == ["10 words", "8 words", "7 words", "2 words"]
  expect tab.texts(css(".by-one_objector .excerpt"))[0]
    == "bottom trawling on the Widow Bank […][…]"
}

test "every other open bracket is listed too, and the settled ones are counted" {
  tab = open_tab("/")
  expect tab.texts(css(".by-one_silent strong")) == ["Skarholm is silent"]

  // Only Korvath opposes bracket 14, but Skarholm hasn't spoken.
  expect tab.texts(css(".by-several .reference")) == ["[5]", "[10]", "[11]", "[13]", "[14]", "[15]"]
  expect tab.texts(css(".group .badge")) == ["4", "1", "6"]
  expect tab.is_visible("3 of 15 brackets settled") and tab.is_visible("Bracket 9: waiting")
}

test "a click on a dispute selects its bracket in the source" {
  tab = open_with(`É [same {+A}] [same {+A +B -C}] end`)
  tab.click(css(".by-one_objector .dispute"))
  expect tab.is_focused("Source")
  expect tab.texts(css(".dispute[aria-current=true] .reference")) == ["[2]"]
  tab.press("x")
  expect tab.value("Source") == "{roll}É [same \{+A}] x end"
}

test "an empty list says why it's empty" {
  expect open_with("Plain.")
    .is_visible("Nothing is in brackets. Put disputed wording between [ and ].")
  expect open_with(`[Yes {+A +B +C}]`).is_visible("Every bracket is settled. It is so decided.")
  broken = open_with(`[Yes {+A +B +C}]]`)
  expect broken.is_visible(
    "The disputes can't be counted until the mistakes in the source are mended."
  )
  expect broken.count(css(".progress p")) == 0
}

test "the list still fits with eighteen delegations" {
  tab = open_with(List.filled_by(15, at => "@N{at}\n").join("") + `[Nets {+A -B}]`)
  expect tab.bounding_box(css(".dispute .excerpt")).width > 100.0
  expect not tab.overflows_horizontally(css(".dispute"))
}

test "an empty alternative is listed as no text, with or without a tag" {
  tab = open_with(`[Nets {-A} | {+A} | ]`)
  expect tab.texts(css(".dispute .excerpt")) == ["Nets", "(no text)", "(no text)"]
}

test "agreed, deleted and moot brackets count as settled, and open and waiting ones don't" {
  tab = open_with(`[a {+A +B +C} | b [c]] [d {-A -B -C}] [e [f {+A +B +C}] {+A}]`)
  for at, standing in ["agreed", "moot", "deleted", "open", "waiting"] {
    expect tab.is_visible("Bracket {at + 1}: {standing}")
  }

  expect tab.texts(css(".progress p")) == ["3 of 5 brackets settled"]
  expect tab.texts(css(".dispute .reference")) == ["[4]"]
}

test "a lone backer is ranked among the objectors, and one that's silent is waited for" {
  tab = open_with(
    `Nets [and all drifting gear {+A -B -C}] are [clearly marked {+A -B +C}] [at sea {-B -C}].`
  )

  expect tab.texts(css(".by-one_objector .reference")) == ["[1]", "[2]"]
  expect tab.texts(css(".by-one_objector strong")) == ["Alba objects to deletion", "Brin objects"]
  expect tab.texts(css(".by-one_objector small")) == ["4 words", "2 words"]
  expect tab.texts(css(".by-one_silent .reference")) == ["[3]"]
  expect tab.texts(css(".by-one_silent strong")) == ["Alba is silent"]
  expect tab.texts(css(".by-one_silent small")) == ["2 words"]
  expect tab.texts(css(".dispute .excerpt"))
    == ["and all drifting gear", "clearly marked", "at sea"]
  tab.click("Agreed text")
  expect tab.texts(css(".paper p")) == ["Nets […] are […] […]."]
}

test "in a room of two, one entry names both the objector and the backer" {
  tab = open_tab("/")
  tab.type("Source", "@A Alba\n@B Brin\n[cod \{+A -B}]")
  expect tab.texts(css(".dispute .reference")) == ["[1]"]
  expect tab.texts(css(".by-one_objector strong")) == ["Brin objects", "Alba objects to deletion"]
}

test "each dispute says where it is, unless it's under no number" {
  set_time_limit(120s)
  tab = open_with("[Whereas]\n{hake}")
  expect tab.texts(css(".dispute .reference")) == ["[3]", "[2]", "[5]", "[1]"]
  expect tab.texts(css(".dispute .address"))
    == ["Article 2", "Article 1, paragraph 1 bis", "Article 3, paragraph 2"]
}

test "a reference's words are shown and counted in its dispute" {
  tab = open_with(`1. Nets go [under <paragraph 1> {+A +B -C}].`)
  expect tab.texts(css(".dispute .excerpt")) == ["under paragraph 1"]
  expect tab.texts(css(".dispute small")) == ["3 words"]
}

test "an excerpt has no notation, and its words are counted across its lines" {
  tab = open_with(`[1. See \[sic\] <paragraph 1>.` + "\n" + `2. Nets [all {+A}] go. {+A +B -C}]`)
  expect tab.texts(css(".dispute strong"))[0] == "Cora objects"
  expect tab.texts(css(".dispute small"))[0] == "8 words"
  expect tab.texts(css(".dispute .excerpt"))[0] == "1. See [sic] paragraph 1. ¶ 2. Nets […] go."
}
