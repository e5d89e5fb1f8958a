import test_tabs { css, open_tab, role }

with test_tabs

test "the full draft shows every alternative, and who stands where on it" {
  tab = open_tab("/")

  // A row of flags reads as a space here.
  expect tab.texts(css(".paper .as-item"))[0]
    == "(a) drift nets longer than [two | three ] kilometres;"
  expect tab.count(css(".paper .tally")) == 22
  expect tab.is_visible(
    role(
      :img,
      "Belmarra is silent, Korvath opposes, Orsenne supports, Skarholm is silent, Tamarind Isles prefers",
    )
  )
}

test "the agreed text has only what all five have accepted" {
  tab = open_tab("/")
  tab.click("Agreed text")
  expect tab.texts(css(".paper .as-item")) == [
    "(a) drift nets longer than three kilometres;",
    "(b) […];",
    "(c) the transfer of a catch at sea[…].",
  ]
  tab.click("Mark the open brackets")
  expect tab.texts(css(".paper p")) == [
    "The Parties, noting the decline of the silver hake, have agreed as follows.",
    "This Convention applies to silver hake, blue ling and king prawn throughout the Halcyon Sea.",
    "1. Each Party keep its catch within the limit set by the Commission.",
    "2. The Commission shall err on the side of the fish.",
    "No Party shall permit:",
    "(a) drift nets longer than three kilometres;",
    "(c) the transfer of a catch at sea.",
    "An inspector of any Party may board a fishing vessel.",
  ]
}

test "each delegation has its own treaty" {
  tab = open_tab("/")
  tab.click("Clean reading")
  expect tab.texts(css(".paper .as-item"))[1]
    == "(b) bottom trawling on the Widow Bank from March to June, or within twelve miles of a coral reef;"
  expect tab.is_visible("An inspector of any Party may board a fishing vessel [undecided].")
  expect tab.count(css(".paper h3")) == 5
  tab.click("Korvath")
  expect tab.count(css(".paper .as-item")) == 2 and tab.count(css(".paper h3")) == 4
  expect tab.is_visible(
    "An inspector of any Party may board a fishing vessel with the consent of its flag State."
  )
}

test "wording that has lost is struck out in the full draft" {
  tab = open_tab("/")
  expect tab.texts(css(".struck"))
    == ["alarmed by", "other than farmed prawn", "two", "at any time"]
}
