// Checks the readings of drawn drafts against a model that works on their source alone.
import ./helpers { Stroke, read, text_of }

// This model shares nothing with the real code. It rewrites the innermost bracket until none is
// left.
fn model(text: Str, choose: fn([Str]) -> Text) -> Text {
  (before, some(rest)) = text.cut_last('[') else return text.words().list().join(" ")
  (inside, after) = rest.cut(']')
  chosen = choose(inside.split_text("|"))
  model("{before}{chosen.cut('{').0}{after else ""}", choose)
}

fn model_choice(offered: [Str], code: Str?) -> Text {
  agreed = offered.filter(it => it.count("+") + it.count("*") == 3)
  if agreed is [only] { return only }
  me = code else return if offered.all(it => it.count("-") == 3) { "" } else { "?" }
  if offered.filter(it => it.contains("*{me}")) is [only] { return only }
  if offered.filter(it => it.contains("*{me}") or it.contains("+{me}")) is [only] { return only }
  if offered.all(it => it.contains("-{me}")) { "" } else { "?" }
}

test "every reading matches a plain model" (strokes: List<Stroke>) {
  text = text_of(strokes)
  expect read(text, :everyone).replace("[…]", "?") == model(text, it => model_choice(it, none))
  for code in ["A", "B", "C"] {
    expect read(text, :delegation(code)).replace("[undecided]", "?")
      == model(text, it => model_choice(it, code))
  }
}
