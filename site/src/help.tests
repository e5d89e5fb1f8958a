import test_tabs { open_tab }

test "the rules open and close" with test_tabs {
  tab = open_tab("/")
  tab.click("Rules")
  expect tab.is_visible("Text outside brackets is common ground.")
  expect tab.is_visible("<Article 5, paragraph 2(b)(ii)>")
  tab.press("escape")
  expect not tab.is_visible("Text outside brackets is common ground.")
}
