import test_tabs { css, open_tab }
import ./helpers { open_with, roll, source_in }

with test_tabs

test "a draft with work in it is only replaced after a yes, and Undo brings it back" {
  tab = open_with("Mine.")
  for answer in ["Cancel", "Replace"] {
    expect tab.value("Source") == "{roll}Mine."
    tab.click("Draft")
    tab.click("New draft")
    tab.click(answer)
  }

  expect tab.texts(css(".by-one_objector strong")) == ["Westmark objects"]
  tab.click("Undo")
  expect tab.value("Source") == "{roll}Mine."
}

test "loading the sample is undone and redone by keys" {
  tab = open_with("Mine.")
  tab.click("Draft")
  tab.click("Load the sample")
  tab.click("Replace")
  expect tab.is_visible("3 of 15 brackets settled")
  tab.press_in("Source", "ctrl+z")
  expect tab.value("Source") == "{roll}Mine."
  tab.press_in("Source", "ctrl+y")
  expect source_in(tab) == desk.sample
}

test "the source is downloaded as it was typed" {
  tab = open_with(`[Île {+A}]`)
  tab.click("Draft")
  tab.click("Download the source")
  expect tab.downloads().map(file => file.text()) == ["{roll}[Île \{+A}]"]
}

test "in a file from Windows, a dispute still selects its own bracket" {
  tab = open_tab("/")
  tab.add_file("draft.txt", "text/plain", "@A\r\n@B\r\nOne [two] three".bytes)
  tab.type("Open", "draft.txt")
  tab.click(css(".dispute"))
  tab.press("x")
  expect tab.value("Source") == "@A\n@B\nOne x three"
}

test "a file that isn't text leaves the draft alone" {
  tab = open_tab("/")
  tab.add_file("fish.png", "image/png", [0x89, 0xff, 0xfe])
  tab.type("Open", "fish.png")
  expect tab.is_visible("That file isn't plain text.") and source_in(tab) == desk.sample
}
