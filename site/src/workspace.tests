import test_tabs { css, open_tab, role }

with test_tabs

test "on a phone, a dispute brings the source to the front with its bracket selected" {
  tab = open_tab("/")
  tab.resize(360, 740)
  expect tab.is_visible(css(".paper")) and not tab.is_visible(css(".editor"))
  expect not tab.overflows_horizontally(css("html"))
  tab.click(role(:tab, "Disputes"))
  tab.click(css(".dispute", showing: "lantern squid"))
  expect tab.is_visible(css(".editor")) and tab.is_visible("Bracket 3")
  tab.press("x")
  expect tab.value("Source").contains("silver hake, x, blue ling")
}

test "random use breaks nothing" {
  set_time_limit(120s)
  open_tab("/").run_random_steps(80)
}

test "a small laptop has room for all of the preview's tabs" {
  tab = open_tab("/")
  tab.resize(1024, 768)
  tab.click("Agreed text")
  expect tab.is_visible(css(".editor")) and tab.bounding_box(css(".preview")).width > 400.0
}
