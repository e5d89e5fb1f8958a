// Cuts the source into pieces that join up to exactly the source again.
import unicode

pub type Shape =
  | words
  | escape
  | line_break
  | heading
  | roll_call
  | open
  | bar
  | close
  | tag
  | stray_brace

pub data Piece { shape: Shape, text: Text, start: Int }

const blank = ascii_set(" \t\n")
const heading_marks = ascii_set("#")
const notation = ascii_set(`[]|{}`)
const escapable = ascii_set(`[]|{}\@#`)

pub fn split(source: Str) -> List<Piece> {
  var pieces = List<Piece>(), start = 0
  while start < source.size {
    (shape, end) = next_piece(source, start)
    pieces.push(Piece { shape, text: source[start..end], start })
    start = end
  }

  pieces
}

// The blanks that lay a bracket out belong to its marks, and so aren't part of any alternative.
fn next_piece(source: Str, at: Int) -> (Shape, Int) {
  mark = source.bytes.skip(at, blank)
  match source.get(mark) {
    some('|') => return (:bar, source.bytes.skip(mark + 1, blank))
    some(']') => return (:close, mark + 1)
    some('{') if end_of_tag(source, mark) is some(end) => return (:tag, end)
    else => {}
  }

  match source[at] {
    '[' => (:open, source.bytes.skip(at + 1, blank))
    '\n' => (:line_break, mark)
    '{' | '}' => (:stray_brace, at + 1)
    '\\' if source.get(at + 1) is some(next) and escapable.has(next) => (:escape, at + 2)
    else => line_opener(source, at) else (:words, end_of_words(source, at))
  }
}

// A heading or a delegation begins a line, or else begins an alternative that does.
fn line_opener(source: Str, at: Int) -> (Shape, Int)? {
  if not begins_line(source, at) { return none }
  line = source[at..].cut('\n').0
  if names_delegation(line) { return (:roll_call, at + line.size) }
  mark = source.bytes.skip(at, ascii_set(" \t"))
  end = source.bytes.skip(mark, heading_marks)
  if end > mark and source.get(end) == ' ' { (:heading, end + 1) } else { none }
}

// Pasted text can have a no-break space or a direction mark before the "@". If that made the line a
// paragraph, wording would be agreed without its delegation.
fn names_delegation(line: Str) -> Bool {
  (indent, some(_)) = line.trim_start().cut('@') else return false
  indent.char_list().all(it => it.is_space() or unicode.is_default_ignorable(it))
}

fn begins_line(source: Str, at: Int) -> Bool {
  before = source[..at].trim_end_chars(ascii_set(" \t[|"))
  before.is_empty() or before.ends_with("\n")
}

// A tag stays on one line, so that one that's being typed doesn't swallow the rest of the draft.
fn end_of_tag(source: Str, brace: Int) -> Int? {
  for at in brace + 1..source.size {
    if source[at] == '}' { return at + 1 }
    if source[at] == '\n' or notation.has(source[at]) { return none }
  }

  none
}

fn end_of_words(source: Str, start: Int) -> Int {
  var end = start + 1
  while source.get(end) is some(byte) and byte is not '\n' | '\\' and not notation.has(byte) {
    end += 1
  }

  if source.get(end) is not some('|' | ']' | '{') { return end }
  trimmed = source[start..end].trim_end_chars(blank)
  if trimmed.is_empty() { end } else { start + trimmed.size }
}
