import test_tabs { css, open_tab, role }
import ./helpers { open_with }

with test_tabs

test "each line counts the open brackets between its two delegations" {
  tab = open_tab("/")
  expect tab.texts(css(".count")).join(" ") == "7 6 5 5 5 3 3 3 2 2"
  expect tab.is_visible(role(:img, "Korvath and Orsenne: 7 disputes"))
  expect tab.is_visible(role(:img, "Belmarra and Tamarind Isles: 2 disputes"))
}

test "a line joins the seats of the two that are at odds" {
  tab = open_with(`[a {+B -C}]`)

  // Of three seats, the second is at the lower right and the third at the lower left.
  ends = ["x1", "y1", "x2", "y2"].map(
    name => (tab.attribute(css(".room line"), name) else "").trim_suffix("%").to_float()?.round()
  )
  expect ends == [85.0, 71.0, 15.0, 71.0]
}

test "picking delegations narrows the list to their disputes" {
  tab = open_tab("/")
  tab.click("Disputes of Skarholm")
  expect tab.texts(css(".reference")).join("") == "[8][2][12][3][5][10][13][15]"
  tab.click("Disputes of Korvath")
  expect tab.texts(css(".reference")).join("") == "[8][2][3]" and tab.texts(css(".count")) == ["3"]
  tab.click("Disputes of Belmarra")
  expect tab.is_visible("Belmarra and any other")
  tab.click("Show all")
  expect tab.count(css(".dispute")) == 11
}

test "a pick that finds nothing says so, and lapses when its delegation leaves" {
  tab = open_with(`[a {+A -B}]`)
  tab.click("Disputes of Cora")
  expect tab.is_visible("No open bracket divides them.")
  tab.type("Source", "@A\n@B\n[a \{+A -B}]")
  expect tab.count(css(".dispute")) == 1
}
