// How a paragraph's number is spelt. A bullet counts as a number. Where one can stand is
// labels.stet's concern.
import unicode
import ./characters { past_blanks }
import ./prose { Style }
import ./wording { with_text }

pub data Numbered { number: Text, style: Style, wording: Text }

pub spec fn has_words_of(found: Numbered, text: [u8]) -> Bool {
  with_text([], text) == with_text(with_text([], found.number.bytes + " ".bytes), found.wording)
}

// "quater" comes before "ter", which it ends with.
pub const insertions: List<Text> = ["bis", "quater", "ter"]

// `text` begins a paragraph, and `following` is the next wording in the source.
pub fn split_number(text: Str, following: Str) -> Numbered? {
  claim if result is some(found) { has_words_of(found, text) }

  (first, rest) = try cut_word(text.trim_start())
  proof wording.cut_keeps_words(text, first, rest)
  if not is_dotted(first) { return split_undotted(text) }

  // It takes a capital to tell "3.1 Nets" from "2.5 km".
  next = past_item(if past_item(rest).is_blank() { following } else { rest })
  if begins_with_capital(next) {
    Numbered { number: first, style: :clause, wording: rest }
  } else {
    none
  }
}

// An item's number may also come straight after a clause's, as in "1. (a)".
pub fn split_item(text: Str) -> Numbered? {
  claim if result is some(found) { has_words_of(found, text) }

  found = try split_undotted(text)
  if found.style == :item { found } else { none }
}

fn past_item(text: Str) -> Text { split_item(text)?.wording else text }

// Whether the whole of a text is an item's number, as "(b)" and "(ii bis)" are.
pub fn is_item_number(text: Str) -> Bool {
  (first, second) = cut_word(text) else return one_word_style(text) == :item
  inserted_style(first, second) == :item
}

// What can stand between a number and its title, as in "Article 5 – Scope".
pub fn sets_off_a_number(char: Char) -> Bool {
  char.is_space() or char is '.' | ',' | ':' | '-' | '–' | '—'
}

fn split_undotted(text: Str) -> Numbered? {
  claim if result is some(found) { has_words_of(found, text) }

  (first, rest) = try cut_word(text.trim_start())
  proof wording.cut_keeps_words(text, first, rest)
  if cut_word(rest) is some((second, after)) and inserted_style(first, second) is some(style) {
    proof wording.second_cut_keeps_words(first, rest, second, after)
    return Numbered { number: "{first} {second}", style, wording: after }
  }

  style = try one_word_style(first)
  Numbered { number: first, style, wording: rest }
}

// What comes before and after the first blanks. In pasted text those may be tabs or no-break
// spaces.
fn cut_word(text: Str) -> (Str, Str)? {
  claim if result is some((word, after)) { wording.is_cut_into(text, word, after) }

  (word, rest) = unicode.split_prefix_where(text, it => not it.is_space())
  after = past_blanks(rest)
  if after.size == rest.size { none } else { (word, after) }
}

fn one_word_style(number: Str) -> Style? { simple_style(number) else joined_style(number) }

// A paragraph that begins "2." is a clause, and one that begins "(b)", "(iii)" or "a)" is an item.
fn simple_style(number: Str) -> Style? {
  if number is "–" | "—" | "-" | "•" { return :bullet }
  if number.strip_suffix(".") is some(digits) and is_digits(digits) { return :clause }
  inside = try number.strip_suffix(")")
  is_item = if inside.strip_prefix("(") is some(enclosed) {
    counts_items(enclosed)
  } else {
    is_one_letter(inside)
  }

  if is_item { :item } else { none }
}

// A number can be lost with its paragraph, so "cod", "50%" and "1982" mustn't pass for one.
fn counts_items(text: Str) -> Bool {
  (digits, rest) = unicode.split_prefix_where(text, it => it.is_digit())
  if digits.is_empty() { return is_letter_numeral(text) }
  digits.size <= 3 and (rest.is_empty() or is_one_letter(rest))
}

// For a number in two words, as in "2 bis." or "(b bis)".
fn inserted_style(base: Str, ending: Str) -> Style? {
  closer = try insertions.filter_map(it => ending.strip_prefix(it)).first()
  if closer != if base.starts_with("(") { ")" } else { "." } { return none }
  simple_style("{base}{closer}")
}

// For "2ter." or "(bbis)".
fn joined_style(number: Str) -> Style? {
  stem = number.trim_end_chars(ascii_set(".)"))
  base = try insertions.filter_map(it => stem.strip_suffix(it)).first()
  inserted_style(base, number[base.size..])
}

// A letter, which may be repeated, or a Roman numeral.
fn is_letter_numeral(text: Str) -> Bool {
  first = text.first_chars(1)
  is_roman = text.trim_chars(ascii_set("ivxIVX")).is_empty()
  is_one_letter(first) and (is_roman or text.replace(first, "").is_empty())
}

fn is_dotted(number: Str) -> Bool {
  parts = number.trim_suffix(".").split_text(".")
  parts.size > 1 and parts.all(is_digits)
}

fn is_digits(text: Str) -> Bool { not text.is_empty() and text.bytes.all(it => it.is_digit()) }

fn is_one_letter(text: Str) -> Bool { text.char_list() is [only] and unicode.is_letter(only) }

fn begins_with_capital(text: Str) -> Bool {
  var rest = past_blanks(text)
  rest.next_char() is some(first) and unicode.is_upper(first)
}
