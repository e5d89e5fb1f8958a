import test_tabs { css, open_tab, role }
import ./helpers { open_with, roll, source_in }

with test_tabs

test "when the lone objector yields, its bracket and the one waiting inside it are agreed" {
  tab = open_tab("/")
  tab.click("Agreed text")
  tab.click(css(".dispute", showing: "[8]"))
  tab.click("Korvath opposes: alternative 1")
  tab.click("Korvath supports")
  expect tab.texts(css(".paper .as-item"))[1]
    == "(b) bottom trawling on the Widow Bank from March to June[…];"
  expect tab.texts(css(".positions .badge")) == ["Agreed"]
  expect tab.is_visible("5 of 15 brackets settled")
  expect tab.texts(css(".by-one_objector .reference")) == ["[2]", "[12]", "[3]"]
  tab.click("Undo")
  expect source_in(tab) == desk.sample
}

test "an objector that only falls silent still holds its bracket up" {
  tab = open_with(`[Nets {+A +B -C}].`)
  tab.click(css(".dispute"))
  tab.click("Cora opposes: alternative 1")
  tab.click("Cora is silent")
  expect tab.value("Source") == "{roll}[Nets \{+A +B}]."
  expect tab.texts(css(".positions .badge")) == ["Open"]
  expect tab.texts(css(".by-one_silent strong")) == ["Cora is silent"]
}

test "the card stays with its bracket when a tag before the caret gets shorter" {
  tab = open_with(`[a {+A} | b]`)
  tab.press("left")
  tab.click("Alba supports: alternative 1")
  tab.click("Alba is silent")
  expect tab.texts(css(".positions .excerpt")) == ["a", "b"]
}

test "a selection is bracketed, and then given a rival" {
  tab = open_with("Île may")
  for _ in 0..3 { tab.press("shift+left") }
  tab.click("Bracket selection")
  tab.click("Add alternative")
  tab.press("x")
  tab.click("Brin is silent: alternative 2")
  tab.click("Brin prefers")
  expect tab.value("Source") == "{roll}Île [may | x \{*B}]"
}

test "a selection that crosses a bracket is refused, with a reason" {
  tab = open_with("[a] b")
  for _ in 0..3 { tab.press("shift+left") }
  tab.click("Bracket selection")
  expect tab.value("Source") == "{roll}[a] b"
  expect tab.is_visible("Select wording that doesn't cut across a bracket, a tag or a reference.")
}

test "an alternative that's added to a phrase with a comma reads as words of its own" {
  tab = open_tab("/")
  tab.click(css(".dispute", showing: "[12]"))
  tab.click("Add alternative")
  for letter in "without a permit".chars {
    tab.press(if letter == ' ' { "space" } else { "{letter}" })
  }

  tab.click("Orsenne is silent: alternative 2")
  tab.click("Orsenne supports")
  tab.click("Clean reading")
  tab.click(role(:button, "Orsenne"))
  expect tab.texts(css(".paper .as-item"))[2]
    == "(c) the transfer of a catch at sea without a permit."
}
