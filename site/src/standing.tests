import ./helpers { draft_of }

// How "[outer [inner] | rival]" stands, outer bracket first, with these three tags.
fn with_tags(outer: Str, inner: Str, rival: Str) -> Text {
  text = "[outer [inner \{{inner}}] \{{outer}} | rival \{{rival}}]"
  standings(draft_of(text)).map(it => it.name).join(" ")
}

test "an inner bracket is only agreed or deleted along with the outer one" {
  expect with_tags("+A +B +C", "+A +B +C", "") == "agreed agreed"
  expect with_tags("+A +B +C", "-A -B -C", "") == "agreed deleted"
  expect with_tags("+A +B +C", "+A +B", "") == "agreed open"
  expect with_tags("+A +B", each("+A +B +C", "-A -B -C"), "") == "open waiting"
}

test "a bracket in wording that has lost is moot" {
  expect with_tags("+A", each("+A -B", "+A +B +C"), "+A +B +C") == "agreed moot"
  expect with_tags("-A -B -C", "+A -B", "+A") == "open moot"
}

test "nothing is called agreed while the source has a mistake" {
  expect standings(draft_of(`lost [inner {+A +B +C}] {-A}]`)) == [:open]
}
