import test_tabs { css }
import ./helpers { open_with, roll }

with test_tabs

test "a click in the preview selects exactly that bracket, even after accents and emoji" {
  tab = open_with(`Pêche 🐟 [outer [île {+A}] {+B}] end`)
  tab.click(css(".paper .bracketed", text: "île"))
  expect tab.is_focused("Source")
  tab.press("x")
  expect tab.value("Source") == "{roll}Pêche 🐟 [outer x \{+B}] end"
}

test "the preview lights up the bracket around the caret" {
  tab = open_with("[one] [two [three]]")
  expect tab.count(css(".paper .selected")) == 0
  tab.press("left")
  expect tab.texts(css(".paper .selected")).join("") == "[two[three]]"
  tab.press("left")
  expect tab.texts(css(".paper .selected")).join("") == "[three]"
}

test "a click on a mistake selects it" {
  tab = open_with("one ] two")
  tab.click("Line 4: This ] was never opened.")
  tab.press("x")
  expect tab.value("Source") == "{roll}one x two"
}
