import test_tabs { css, open_tab, wait }
import ./helpers { open_with, roll }

with test_tabs

test "a click in the preview selects exactly that bracket, even after accents and emoji" {
  tab = open_with(`Pêche 🐟 [outer [île {+A}] {+B}] end`)
  tab.click(css(".paper .bracketed", text: "île"))
  expect tab.is_focused("Source")
  tab.press("x")
  expect tab.value("Source") == "{roll}Pêche 🐟 [outer x \{+B}] end"
}

test "the preview lights up the bracket around the caret" {
  tab = open_with("[one] [two [three]]")
  expect tab.count(css(".paper .selected")) == 0
  tab.press("left")
  expect tab.texts(css(".paper .selected")).join("") == "[two[three]]"
  tab.press("left")
  expect tab.texts(css(".paper .selected")).join("") == "[three]"
}

test "a click on a mistake selects it" {
  tab = open_with("one ] two")
  tab.click("Line 4: This ] was never opened.")
  tab.press("x")
  expect tab.value("Source") == "{roll}one x two"
}

test "after an undo, typing goes on from where the change was" {
  tab = open_with("one [two] three")
  wait(2s)
  tab.click(css(".dispute"))
  tab.press("x")
  tab.press("ctrl+z")
  tab.press("y")
  expect tab.value("Source") == "{roll}one [two]y three"
}

test "a click in the source lands on the letter that's drawn there" {
  tab = open_tab("/")
  tab.click(css(".dispute", showing: "[15]"))
  drawn = tab.bounding_box(css(".editor .as-words", text: "five"))
  field = tab.bounding_box("Source")
  tab.click(css(".dispute", showing: "[14]"))
  tab.point_at("Source", drawn.x - field.x + 1.0, drawn.y - field.y + 5.0)
  tab.pointer_down()
  tab.pointer_up()
  expect tab.is_visible("Bracket 15")
  tab.press("x")
  expect tab.value("Source").contains("| xfive ")
}
