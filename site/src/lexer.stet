// Cuts the source into pieces that join up to exactly the source again.
import unicode
import ./citations { split_division }

pub type Shape =
  | words
  | escape
  | line_break
  | heading
  | roll_call
  | open
  | bar
  | close
  | tag
  | stray_brace
  | reference
  | stray_angle

pub data Piece { shape: Shape, text: Text, start: Int }

const blank = ascii_set(" \t\n")
const hashes = ascii_set("#")
const delimiters = ascii_set(`[]|{}`)
const escapable = ascii_set(`[]|{}\@#<`)

// These spell out their bytes, so that the claims share no set with the code.
spec fn is_blank(byte: u8) -> Bool { byte is ' ' | '\t' | '\n' }
pub spec fn is_delimiter(byte: u8) -> Bool { byte is '[' | ']' | '|' | '{' | '}' }

spec fn is_just(text: [u8], delimiter: u8) -> Bool {
  any at in 0..text.size {
    text[at] == delimiter and every other in 0..text.size { other == at or is_blank(text[other]) }
  }
}

// A delimiter is a piece of its own, unless it's escaped or on a delegation's line. No delimiter,
// line break or heading takes any wording with it.
pub spec fn is_spelt_as(text: [u8], shape: Shape) -> Bool {
  match shape {
    :words => every byte in text { not is_delimiter(byte) }
    :line_break => text.has('\n') and every byte in text { is_blank(byte) }
    :heading => every byte in text { byte is '#' | ' ' | '\t' }
    :escape => text.size == 2 and text[0] == '\\'
    :roll_call => text.has('@') and not text.has('\n')
    :open => is_just(text, '[')
    :bar => is_just(text, '|')
    :close => is_just(text, ']')
    :tag => any brace in 0..text.size - 1 {
      text[brace] == '{'
        and text[text.size - 1] == '}'
        and (every at in 0..brace { is_blank(text[at]) })
        and every at in brace + 1..text.size - 1 { not is_delimiter(text[at]) }
    }
    :stray_brace => text.size == 1 and text[0] is '{' | '}'
    :reference => text.size >= 2
      and text[0] == '<'
      and text[text.size - 1] == '>'
      and every byte in text { not is_delimiter(byte) }
    :stray_angle => text.size == 1 and text[0] == '<'
  }
}

// Whether the line that begins at `line` has only spaces and tabs before an "@" at `sign`.
pub spec fn is_roll_line(source: [u8], line: Int, sign: Int) -> Bool {
  0 <= line <= sign < source.size
    and (line == 0 or source[line - 1] == '\n')
    and source[sign] == '@'
    and every at in line..sign { source[at] is ' ' | '\t' }
}

pub fn split(source: Str) -> List<Piece> {
  claim result.flat_map(piece => piece.text.bytes) == source.bytes
  claim every at, piece in result { piece.start == result[..at].sum(it => it.text.size) }
  claim every piece in result { is_spelt_as(piece.text, piece.shape) }

  // No line that begins with "@" is taken for anything but a delegation's.
  claim every sign in 0..source.size {
    every line in 0..=sign {
      if is_roll_line(source, line, sign) {
        any piece in result {
          piece.shape == :roll_call and piece.start <= sign < piece.start + piece.text.size
        }
      }
    }
  }

  var pieces = List<Piece>(), start = 0

  // Whether each open bracket has had an alternative that began a line, and whether an alternative
  // of such a bracket begins here.
  var leading = List<Bool>(), is_leading = false
  while start < source.size {
    invariant start == pieces.sum(it => it.text.size)

    (shape, end) = next_piece(source, start, is_leading)
    if shape is :bar | :close { is_leading = leading.pop() == true }
    is_leading = shape is :open | :bar and (is_leading or begins_line(source, end))
    if shape is :open | :bar { leading.push(is_leading) }
    pieces.push(Piece { shape, text: source[start..end], start })
    start = end
  }

  pieces
}

// The blanks that lay a bracket out belong to its delimiters, and so aren't part of any
// alternative.
fn next_piece(source: Str, at: Int, is_leading: Bool) -> (Shape, Int) {
  proved require 0 <= at < source.size
  claim at < result.1 <= source.size
  claim is_spelt_as(source.bytes[at..result.1], result.0)
  claim every sign in at..result.1 {
    every line in 0..=sign {
      if is_roll_line(source, line, sign) { result.0 == :roll_call }
    }
  }

  first = source.bytes.skip(at, blank)
  match source.get(first) {
    some('|') => return (:bar, source.bytes.skip(first + 1, blank))
    some(']') => return (:close, first + 1)
    some('{') if end_of_tag(source, first) is some(end) => return (:tag, end)
    else => {}
  }

  match source[at] {
    '[' => (:open, source.bytes.skip(at + 1, blank))
    '\n' => (:line_break, first)
    '{' | '}' => (:stray_brace, at + 1)
    '<' if begins_reference(source, at) => if end_of_reference(source, at) is some(end) {
      (:reference, end)
    } else {
      (:stray_angle, at + 1)
    }
    '\\' if source.get(at + 1) is some(next) and escapable.has(next) => (:escape, at + 2)
    else => line_opener(source, at, is_leading) else (:words, end_of_words(source, at))
  }
}

// A heading or a delegation begins a line, or else begins an alternative that does. A heading can
// also begin any later alternative of that bracket.
fn line_opener(source: Str, at: Int, is_leading: Bool) -> (Shape, Int)? {
  proved require 0 <= at < source.size
  claim if result is some((shape, end)) {
    shape is :roll_call | :heading
      and at < end <= source.size
      and is_spelt_as(source.bytes[at..end], shape)
  }

  claim if result is some((:heading, end)) {
    every i in at..end { source[i] != '@' }
  }

  claim every sign in at..source.size {
    every line in 0..=at {
      if is_roll_line(source, line, sign) { result is some((:roll_call, _)) }
    }
  }

  if begins_line(source, at) {
    line = source[at..].cut('\n').0
    if names_delegation(line) { return (:roll_call, at + line.size) }
  } else if not is_leading {
    return none
  }

  first = source.bytes.skip(at, ascii_set(" \t"))
  end = source.bytes.skip(first, hashes)
  if end > first and source.get(end) == ' ' { (:heading, end + 1) } else { none }
}

// Pasted text can have a no-break space or a direction mark before the "@". If that made the line a
// paragraph, wording would be agreed without its delegation.
fn names_delegation(line: Str) -> Bool {
  claim if result { line.has('@') }
  claim every sign in 0..line.size {
    if is_roll_line(line, 0, sign) { result }
  }

  (indent, some(_)) = line.trim_start().cut('@') else return false
  indent.char_list().all(it => it.is_space() or unicode.is_default_ignorable(it))
}

fn begins_line(source: Str, at: Int) -> Bool {
  claim every sign in at..source.size {
    every line in 0..=at {
      if is_roll_line(source, line, sign) { result }
    }
  }

  before = source[..at].trim_end_chars(ascii_set(" \t[|"))
  before.is_empty() or before.ends_with("\n")
}

// A tag stays on one line, so that one that's being typed doesn't swallow the rest of the draft.
fn end_of_tag(source: Str, brace: Int) -> Int? {
  proved require 0 <= brace
  claim if result is some(end) {
    brace + 1 < end <= source.size
      and source[end - 1] == '}'
      and every at in brace + 1..end - 1 { not is_delimiter(source[at]) and source[at] != '\n' }
  }

  for at in brace + 1..source.size {
    if source[at] == '}' { return at + 1 }
    if source[at] == '\n' or delimiters.has(source[at]) { return none }
  }

  none
}

fn begins_reference(source: Str, at: Int) -> Bool {
  source[at] == '<' and split_division(source[at + 1..]) is not none
}

fn end_of_reference(source: Str, angle: Int) -> Int? {
  proved require 0 <= angle
  claim if result is some(end) {
    angle + 1 < end <= source.size
      and source[end - 1] == '>'
      and every at in angle + 1..end - 1 { not is_delimiter(source[at]) and source[at] != '\n' }
  }

  for at in angle + 1..source.size {
    if source[at] == '>' { return at + 1 }
    if source[at] is '\n' | '<' or delimiters.has(source[at]) { return none }
  }

  none
}

fn end_of_words(source: Str, start: Int) -> Int {
  proved require 0 <= start < source.size
  claim start < result <= source.size
  claim every at in start + 1..result { not is_delimiter(source[at]) and source[at] != '\n' }

  var end = start + 1
  while source.get(end) is some(byte) and byte is not '\n' | '\\' and not delimiters.has(byte) {
    if byte == '<' and begins_reference(source, end) { break }
    end += 1
  }

  if source.get(end) is not some('|' | ']' | '{') { return end }
  trimmed = source[start..end].trim_end_chars(blank)
  if trimmed.is_empty() { end } else { start + trimmed.size }
}

// The code and the name on a delegation's line.
pub fn roll_words(line: Str) -> List<Str> { unicode.words(line.cut('@').1 else "") }

pub fn code_in(line: Str) -> Text { unicode.upper(roll_words(line).first() else "") }

// The entries of a tag, such as "+KOR".
pub fn entries_in(tag: Str) -> List<Text> {
  unicode.words(tag.trim().trim_prefix(`{`).trim_suffix(`}`).replace(",", " ")).map(it => "{it}")
}
