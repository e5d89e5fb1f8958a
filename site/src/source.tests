import test_tabs { css, open_tab, wait }
import ./helpers { open_with, roll }

with test_tabs

test "the preview follows the source, and so does the colored copy under it" {
  tab = open_with(`Nets [shall {+A -B}] go.`)
  expect tab.texts(css(".paper p")) == ["Nets [shall ] go."]
  expect tab.texts(css(".editor .against")) == [`-B}`]
  tab.type("Source", "")
  expect tab.is_visible("There's no text to show here yet.")
}

test "a mistake is pointed out, and holds back the agreed text until it's mended" {
  tab = open_with(`Nets never {-A}] go.`)
  tab.click("Agreed text")
  expect tab.texts(css(".problems li"))
    == ["Line 4: This tag isn't in a bracket.", "Line 4: This ] was never opened."]
  expect tab.texts(css(".wrong")) == [`{-A}`, "]"]
  expect tab.count(css(".paper")) == 0
  tab.type("Source", "{roll}Nets [never \{-A}] go.")
  expect tab.texts(css(".paper p")) == ["Nets […] go."]
}

test "a new delegation reopens what the others had agreed" {
  tab = open_with(`[Yes {+A +B +C}].`)
  tab.click("Agreed text")
  expect tab.texts(css(".paper p")) == ["Yes."]
  tab.type("Source", "{tab.value("Source")}\n@D Dune")
  expect tab.texts(css(".paper p")) == ["[…]."]
}

test "a burst of typing is undone as one step, by button or by keys" {
  tab = open_with("One")
  wait(2s)
  tab.type("Source", "Two")
  tab.press("ctrl+z")
  expect tab.value("Source") == "{roll}One"
  tab.click("Undo")
  expect tab.value("Source") == desk.sample and tab.is_disabled("Undo")
  tab.click("Redo")
  tab.press_in("Source", "ctrl+shift+z")
  expect tab.value("Source") == "Two" and tab.is_disabled("Redo")
}

test "the draft outlasts a reload, and two tabs share it without undoing each other" {
  first = open_with("One")
  second = open_tab("/")
  expect second.value("Source") == "{roll}One"
  second.type("Source", "Two")
  expect first.value("Source") == "Two" and first.is_disabled("Undo")
  first.reload()
  expect first.value("Source") == "Two"
}

test "typing goes on when the browser can't save" {
  tab = open_with("One")
  tab.set_storage_full(true)
  tab.type("Source", "This is rather longer than what was saved before it.")
  expect tab.texts(css(".paper p")) == ["This is rather longer than what was saved before it."]
}
