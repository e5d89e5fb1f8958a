import test_tabs { css, open_tab, wait }
import ./helpers { open_with, roll, source_in }

with test_tabs

test "the preview follows the source, and so does the colored copy under it" {
  tab = open_with(`Nets [shall {+A -B}] go.`)
  expect tab.texts(css(".paper p")) == ["Nets [shall ] go."]
  expect tab.texts(css(".editor .against")) == ["\u{2011}B}"]
  tab.type("Source", "")
  expect tab.is_visible("There's no text to show here yet.")
}

test "a mistake is pointed out, and holds back the agreed text until it's mended" {
  tab = open_with(`Nets never {-A}] go.`)
  tab.click("Agreed text")
  expect tab.texts(css(".problems li"))
    == ["Line 4: This tag isn't in a bracket.", "Line 4: This ] was never opened."]
  expect tab.texts(css(".wrong")) == [`{-A}`, "]"]
  expect tab.count(css(".paper")) == 0
  tab.type("Source", "{roll}Nets [never \{-A}] go.")
  expect tab.texts(css(".paper p")) == ["Nets […] go."]
}

test "a new delegation reopens what the others had agreed" {
  tab = open_with(`[Yes {+A +B +C}].`)
  tab.click("Agreed text")
  expect tab.texts(css(".paper p")) == ["Yes."]
  tab.type("Source", "{tab.value("Source")}\n@D Dune")
  expect tab.texts(css(".paper p")) == ["[…]."]
}

test "a burst of typing is undone as one step, by button or by keys" {
  tab = open_with("One")
  wait(2s)
  tab.type("Source", "Two")
  tab.press("ctrl+z")
  expect tab.value("Source") == "{roll}One"
  tab.click("Undo")
  expect source_in(tab) == desk.sample and tab.is_disabled("Undo")
  tab.click("Redo")
  tab.press_in("Source", "ctrl+shift+z")
  expect tab.value("Source") == "Two" and tab.is_disabled("Redo")
}

test "the draft outlasts a reload, and two tabs share it without undoing each other" {
  first = open_with("One")
  second = open_tab("/")
  expect second.value("Source") == "{roll}One"
  second.type("Source", "Two")
  expect first.value("Source") == "Two" and first.is_disabled("Undo")
  first.reload()
  expect first.value("Source") == "Two"
}

test "typing goes on when the browser can't save" {
  tab = open_with("One")
  tab.set_storage_full(true)
  tab.type("Source", "This is rather longer than what was saved before it.")
  expect tab.texts(css(".paper p")) == ["This is rather longer than what was saved before it."]
}

test "no line of the source ends between a tag's minus and its code" {
  set_time_limit(240s)

  // One of these lines is sure to reach the edge at its "-".
  tab = open_with(
    List.filled_by(16, at => "[{"x".repeat(at + 30)} \{+A -B}]\n").join("") + "[five]"
  )
  expect tab.bounding_boxes(css(".editor .against")).all(it => it.height < 22.0)

  // The textarea has wrapped in the same places, so a click lands on the letter that's drawn.
  tab.click(css(".dispute", showing: "[17]"))
  drawn = tab.bounding_box(css(".editor .as-words", text: "five"))
  field = tab.bounding_box("Source")
  tab.point_at("Source", drawn.x - field.x + 1.0, drawn.y - field.y + 5.0)
  tab.pointer_down()
  tab.pointer_up()
  tab.press("y")
  expect tab.value("Source").ends_with("\n[yfive]")
}

test "a minus can be typed in a tag, is kept as a plain one, and can be cut" {
  set_time_limit(120s)
  tab = open_with(`[Nets {+A}] go`)
  for key in ["left", "left", "left", "left", "left", "space", "-", "B"] { tab.press(key) }
  expect tab.value("Source") == "{roll}[Nets \{+A \u{2011}B}] go"
  tab.click("Draft")
  tab.click("Download the source")
  expect tab.downloads().map(file => file.text()) == ["{roll}[Nets \{+A -B}] go"]
  tab.click(css(".dispute"))
  tab.press("ctrl+x")
  expect tab.value("Source") == "{roll} go"
}
