// Reads and writes the numerals of articles, clauses and items.
import unicode
import ./characters { past_blanks, split_word }
import ./numbering { insertions }

// A number however it's spaced or punctuated, so "2ter." is "2 ter", and "(b)" is "b".
pub fn plain_number(typed: Str) -> Text {
  inside = typed.trim().trim_chars(ascii_set("()."))
  for insertion in insertions {
    if inside.strip_suffix(insertion) is some(base) { return "{unicode.trim(base)} {insertion}" }
  }

  inside
}

// A plain number without its bis, ter or quater.
pub fn base_of(number: Str) -> Str { number.cut(' ').0 }

// What follows the number, such as "5", "5 bis" or "3.1", that `text` begins with.
pub fn past_figures(text: Str) -> Str? {
  var rest = past_digits(text)
  if rest.size == text.size { return none }
  while rest.starts_with(".") and rest.get(1) is some('0'..='9') { rest = past_digits(rest[1..]) }
  (word, after) = split_word(past_blanks(rest))
  if insertions.has(word) { return after }
  if split_word(rest).0.is_empty() { rest } else { none }
}

fn past_digits(text: Str) -> Str { text.trim_start_chars(ascii_set("0123456789")) }

// The number in a heading such as "Article 5 bis. Scope", and all that follows it.
pub fn split_article(heading: Str) -> (Str, Str)? {
  (word, rest) = split_word(heading.trim_start())
  figures = past_blanks(rest)
  if word.lower_ascii() != "article" or figures.size == rest.size { return none }
  after = try past_figures(figures)
  number = figures[..figures.size - after.size]
  is_compound = number.has('.') or (after.starts_with("-") and after.get(1) is some('0'..='9'))
  if is_compound { none } else { (number, after) }
}

pub fn with_article_number(heading: Str, number: Str) -> Text {
  (typed, after) = split_article(heading) else panic("the heading is an article's")
  "{heading[..heading.size - after.size - typed.size]}{number}{after}"
}

// Puts another number in a label such as "2 bis. " or "(b) ".
pub fn with_label_number(label: Str, number: Str) -> Text {
  opening = if label.starts_with("(") { "(" } else { "" }
  "{opening}{number}{label[label.trim_end_chars(ascii_set(".) ")).size..]}"
}

// The first is "a", and "aa" follows "z".
pub fn letters(position: Int) -> Text {
  letter = (position - 1) % 26
  "abcdefghijklmnopqrstuvwxyz"[letter..letter + 1].repeat((position - 1) / 26 + 1)
}

pub fn position_of_letters(numeral: Str) -> Int? {
  first = try numeral.get(0)
  if first is not 'a'..='z' or numeral.bytes.any(it => it != first) { return none }
  (numeral.size - 1) * 26 + Int(first - 'a') + 1
}

const roman_units: List<Text> = ["", "i", "ii", "iii", "iv", "v", "vi", "vii", "viii", "ix"]
const roman_tens: List<Text> = ["", "x", "xx", "xxx", "xl", "l", "lx", "lxx", "lxxx", "xc"]

pub fn roman(position: Int) -> Text {
  "c".repeat(position / 100) + roman_tens[position / 10 % 10] + roman_units[position % 10]
}

// One that's typed has only i, v and x.
pub fn position_of_roman(numeral: Str) -> Int? {
  units = numeral.trim_start_chars(ascii_set("x"))
  (numeral.size - units.size) * 10 + (try roman_units.find(units))
}
