import test_tabs { css, open_tab }

test "a draft of 450 brackets is counted, and can be edited at its far end" with test_tabs {
  set_time_limit(120s)
  tab = open_tab("/")
  (delegations, body) = desk.sample.cut('#')
  tab.add_file("long.txt", "text/plain", (delegations + "#{body else ""}".repeat(30)).bytes)
  tab.type("Open", "long.txt")
  expect tab.texts(css(".progress p")) == ["90 of 450 brackets settled"]
  tab.click(css(".dispute", showing: "[450]"))
  tab.press("x")
  expect tab.texts(css(".progress p")) == ["90 of 449 brackets settled"]
}
