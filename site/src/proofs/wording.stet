// How words follow a text as it's cut, joined and spaced.
part of wording

proof fn chars_join(words: [Int], one: [Int], other: [Int]) {
  claim with_chars(words, one + other) == with_chars(with_chars(words, one), other)

  if other.size > 0 { chars_join(words, one, other[..other.size - 1]) }
}

proof fn separators_end(words: [Int], chars: [Int]) {
  require every char in chars { is_separator(char) }
  claim with_chars(words, chars) == if chars.size == 0 { words } else { ended(words) }

  if chars.size > 0 { separators_end(words, chars[..chars.size - 1]) }
}

pub proof fn text_cut(words: [Int], text: [u8], at: Int) {
  require is_utf8(text), text.is_boundary(at)
  claim is_utf8(text[..at]) and is_utf8(text[at..])
  claim with_text(words, text) == with_text(with_text(words, text[..at]), text[at..])

  utf8_chars_cut(text, at)
  chars_join(words, utf8_chars(text[..at]), utf8_chars(text[at..]))
}

pub proof fn text_join(words: [Int], one: [u8], other: [u8]) {
  require is_utf8(one)
  claim with_text(words, one + other) == with_text(with_text(words, one), other)
}

pub proof fn wordless_ends(words: [Int], text: [u8]) {
  require is_wordless(text)
  claim with_text(words, text) == if text.size == 0 { words } else { ended(words) }

  separators_end(words, utf8_chars(text))
}

pub proof fn wordless_join(one: [u8], other: [u8]) {
  require is_wordless(one), is_wordless(other)
  claim is_wordless(one + other)
}

pub proof fn spaces_are_wordless(text: [u8]) {
  require every byte in text { byte.is_space() }
  claim is_wordless(text)

  if text.size > 0 { spaces_are_wordless(text[1..]) }
}

pub spec fn begins_with_separator(text: [u8]) -> Bool {
  text.size > 0 and utf8_whole(text, 0) and is_separator(utf8_point(text, 0))
}

// Before a separator, it doesn't matter whether the last word has ended.
pub proof fn separator_comes_first(words: [Int], text: [u8]) {
  require begins_with_separator(text)
  claim with_text(words, text) == with_text(ended(words), text)

  first = [utf8_point(text, 0)]
  rest = utf8_chars(text)[1..]
  chars_join(words, first, rest)
  chars_join(ended(words), first, rest)
}

// Ends the last word if the text ends with a space.
pub spec fn spaced_as(text: [u8], words: [Int]) -> [Int] {
  if text.last() is some(byte) and byte.is_space() { ended(words) } else { words }
}

// Closing up the spaces in a text keeps its words, from any point in the first of them.
pub proof fn spaces_close_up(words: [Int], text: [u8], from: Int) {
  require is_utf8(text), text.size > 0, not text[0].is_space()
  require 0 <= from <= text.word_end(1), text.is_boundary(from)

  spec closed = text.word_list().join(" ")
  spec first = text.word_end(1)
  claim is_utf8(closed) and closed.size >= first and closed[..first] == text[..first]
  claim closed.size == first or closed[first] == ' '
  claim with_text(words, text[from..]) == spaced_as(text, with_text(words, closed[from..]))

  decreases text.size

  next = text.word_start(first)
  word = text[from..first]
  spaces = text[first..next]
  rest = text[next..]
  utf8_part(text, 0, first)
  spaces_are_wordless(spaces)
  after = with_text(words, word)
  text_join(words, word, spaces + rest)
  text_join(after, spaces, rest)
  wordless_ends(after, spaces)
  prove text.word_list() == [text[..first]] + rest.word_list()
  if rest.size > 0 {
    spaces_close_up(ended(after), rest, 0)
    tail = rest.word_list().join(" ")
    join_from_front(text[..first], rest.word_list())
    prove closed == text[..first] + (" ".bytes + tail)
    prove closed[from..] == word + (" ".bytes + tail)
    wordless_ends(after, " ")
    text_join(words, word, " ".bytes + tail)
    text_join(after, " ", tail)
  }
}

proof fn join_from_front(first: [u8], rest: [[u8]]) {
  require rest.size > 0
  claim ([first] + rest).join(" ") == first + " ".bytes + rest.join(" ")

  if rest.size > 1 { join_from_front(first, rest[..rest.size - 1]) }
}

// Whether the text's last character begins at `at`, and is a separator.
pub spec fn has_last_separator(text: [u8], at: Int) -> Bool {
  0 <= at < text.size
    and utf8_whole(text, at)
    and at + utf8_width(text[at]) == text.size
    and is_separator(utf8_point(text, at))
}

pub proof fn first_is_wordless(text: [u8]) {
  require is_utf8(text), begins_with_separator(text)

  spec width = utf8_width(text[0])
  claim width <= text.size and text.is_boundary(width) and is_wordless(text[..width])
}

pub proof fn last_is_wordless(text: [u8], at: Int) {
  require is_utf8(text), has_last_separator(text, at)
  claim text.is_boundary(at) and is_wordless(text[at..])
}

// Separators can be cut off the end of a text.
pub proof fn tail_is_cut(words: [Int], text: [u8], at: Int) {
  require is_utf8(text), text.is_boundary(at), is_wordless(text[at..])
  claim with_text(words, text)
    == if at == text.size {
      with_text(words, text[..at])
    } else {
      ended(with_text(words, text[..at]))
    }

  text_cut(words, text, at)
  wordless_ends(with_text(words, text[..at]), text[at..])
}

pub proof fn one_char_has_no_space(text: [u8]) {
  require text.size > 0, text.is_boundary(0)
  claim text.char_count() >= 1
  claim if text.char_count() == 1 {
    every at in 1..text.size { not text[at].is_space() }
  }

  if text.size > 1 { one_char_has_no_space(text[..text.size - 1]) }
}

pub proof fn blanks_are_wordless(text: Str) {
  require text.is_blank()
  claim is_wordless(text)
}

// Whether `rest` is the text without some of the separators that it begins with.
pub spec fn is_stripped(text: [u8], rest: [u8]) -> Bool {
  rest.size <= text.size
    and text[text.size - rest.size..] == rest
    and is_wordless(text[..text.size - rest.size])
}

pub proof fn stripped_again(text: [u8], rest: [u8], left: [u8]) {
  require is_stripped(text, rest), is_stripped(rest, left)
  claim is_stripped(text, left)

  wordless_join(text[..text.size - rest.size], rest[..rest.size - left.size])
}

// Whether the text is `word`, then one separator or more, and then `after`.
pub spec fn is_cut_into(text: [u8], word: [u8], after: [u8]) -> Bool {
  word.size + after.size < text.size
    and text[..word.size] == word
    and is_stripped(text[word.size..], after)
}

// One space parts words just as those separators do.
proof fn space_parts_words(words: [Int], text: Str, word: Str, after: Str) {
  require is_cut_into(text, word, after)
  claim with_text(words, text) == with_text(with_text(words, word.bytes + " ".bytes), after)

  gap = text.bytes[word.size..text.size - after.size]
  text_join(words, word, gap + after.bytes)
  text_join(with_text(words, word), gap, after)
  wordless_ends(with_text(words, word), " ")
}

pub proof fn cut_keeps_words(text: Str, word: Str, after: Str) {
  require is_cut_into(text.trim_start(), word, after)
  claim with_text([], text) == with_text(with_text([], word.bytes + " ".bytes), after)

  indent = text.bytes[..text.size - text.trim_start().size]
  spaces_are_wordless(indent)
  wordless_ends([], indent)
  text_join([], indent, text.trim_start())
  space_parts_words([], text.trim_start(), word, after)
}

pub proof fn second_cut_keeps_words(first: Str, rest: Str, second: Str, after: Str) {
  require is_cut_into(rest, second, after)

  spec led = first.bytes + " ".bytes
  claim with_text(with_text([], led), rest)
    == with_text(with_text([], led + second.bytes + " ".bytes), after)

  space_parts_words(with_text([], led), rest, second, after)
  text_join([], led, second.bytes + " ".bytes)
}

// A run's words are added, though it has lost its first separators and had its spaces closed up.
pub proof fn closed_up_adds_words(before: [Int], typed: Str, rest: Str, closed: [u8]) {
  require is_stripped(typed, rest), rest.size > 0, not rest[0].is_space()
  require closed == rest.word_list().join(" ")

  spec led = if rest.size == typed.size { before } else { ended(before) }
  claim closed.size > 0 and begins_with_separator(closed) == begins_with_separator(rest)
  claim adds_words(before, typed, spaced_as(rest, with_text(led, closed)))

  cut = typed.size - rest.size
  wordless_ends(before, typed.bytes[..cut])
  text_join(before, typed.bytes[..cut], rest)
  spaces_close_up(led, rest, 0)
}

// They're added too if its `first` character is then made a capital.
pub proof fn capital_adds_words(
  before: [Int],
  typed: Str,
  rest: Str,
  closed: [u8],
  first: Str,
  capital: Str,
) {
  require is_stripped(typed, rest), rest.size > 0, not rest[0].is_space()
  require closed == rest.word_list().join(" ")
  require closed.starts_with(first), closed.is_boundary(first.size), first.char_count() == 1
  require capital == unicode.upper(first)

  spec led = if rest.size == typed.size { before } else { ended(before) }
  spec after = spaced_as(rest, with_text(led, capital.bytes + closed[first.size..]))
  claim adds_words(before, typed, after)

  cut = typed.size - rest.size
  wordless_ends(before, typed.bytes[..cut])
  spaces_close_up(led, rest, 0)
  one_char_has_no_space(first)
  prove first.size <= rest.word_end(1)
  prove rest.is_boundary(first.size)
  spaces_close_up(with_text(led, capital), rest, first.size)
  text_join(led, capital, closed[first.size..])
  prove typed.bytes[cut..cut + first.size] == first
  prove typed.bytes[cut + first.size..] == rest.bytes[first.size..]
  prove adds_with_capital(before, typed, cut, cut + first.size, after)
}

proof fn earlier_chars_stay(earlier: [Int], words: [Int], chars: [Int]) {
  require ended(earlier) == earlier
  claim with_chars(earlier + words, chars) == earlier + with_chars(words, chars)

  if chars.size > 0 { earlier_chars_stay(earlier, words, chars[..chars.size - 1]) }
}

// Words that have ended don't affect how a text is read.
pub proof fn earlier_words_stay(earlier: [Int], words: [Int], text: [u8]) {
  require ended(earlier) == earlier
  claim with_text(earlier + words, text) == earlier + with_text(words, text)

  earlier_chars_stay(earlier, words, utf8_chars(text))
}
