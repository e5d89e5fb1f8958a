// A textarea may wrap after any hyphen, and no style stops it. So the editor shows a tag's "-" as a
// non-breaking hyphen, which the browser counts as one unit too. The source keeps its plain one.
import ./draft { Token }
import ./lexer

pub const unbreaking = "\u{2011}"

pub fn as_shown(token: Token) -> Text {
  if token.kind is :tag(_) { token.text.replace("-", unbreaking) } else { token.text }
}

// The source once the editor's text has been changed from `shown` to `typed`.
pub fn retyped(source: Str, shown: Str, typed: Str) -> Text {
  before = shown.common_prefix(typed)
  after = shown[before.size..].common_suffix(typed[before.size..])
  head = source.first_chars(before.char_count())
  tail = source[source.first_chars(shown.char_count() - after.char_count()).size..]
  inserted = typed[before.size..typed.size - after.size]
  text = "{head}{inserted}{tail}"

  // A tag that's dragged brings its hyphens as they were shown.
  if not inserted.contains(unbreaking) { return text }
  lexer.split(text)
    .map(piece => if piece.shape == :tag {
      piece.text.replace(unbreaking, "-")
    } else {
      piece.text
    })
    .join("")
}
