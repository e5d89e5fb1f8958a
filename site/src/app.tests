import test_tabs { css, open_tab, role }

test "a draft of 450 brackets is counted, and can be edited at its far end" with test_tabs {
  set_time_limit(120s)
  tab = open_tab("/")
  (delegations, body) = desk.sample.cut('#')
  tab.add_file("long.txt", "text/plain", (delegations + "#{body else ""}".repeat(30)).bytes)
  tab.type("Open", "long.txt")
  expect tab.texts(css(".progress p")) == ["90 of 450 brackets settled"]
  tab.click(css(".dispute", showing: "[450]"))
  tab.press("x")
  expect tab.texts(css(".progress p")) == ["90 of 449 brackets settled"]
}

const readme: Str = embed "../../README.md"

test "README.md's first draft reads as README.md says" with test_tabs {
  [_, source, _, agreed, _, korvaths, _] =
    readme.split_text("```") else panic("it shows a draft and two readings")
  lines = css(".paper > h3, .paper > p")
  tab = open_tab("/")
  tab.type("Source", source.trim())
  tab.click("Agreed text")
  expect tab.texts(lines).join("\n") == agreed.trim()
  tab.click("Clean reading")
  tab.click(role(:button, "Korvath"))
  expect tab.texts(lines).join("\n") == korvaths.trim()
  tab.click("Renumber")
  expect tab.is_visible("2. Paragraph 1 applies to: was 3")
}
