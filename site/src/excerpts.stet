// Short forms of the alternatives, for the list of disputes and a bracket's card.
import ./draft { Branch, Draft }

// Each alternative that has text, on one line. A bracket inside it is cut down to "[…]".
pub fn excerpts_in(draft: Draft) -> Map<Branch, Text> {
  var found = Map<Branch, Text>()
  for token in draft.tokens {
    if token.kind is :tag(_) { continue }
    edit excerpt = found.get_or_insert(token.within.last() else continue, "")
    match token.kind {
      :line_break => excerpt.add(" ¶ ")
      :open(_) => excerpt.add("[…]")
      else => if token.is_wording() { excerpt.add(token.wording()) }
    }
  }

  found
}
