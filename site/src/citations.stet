// Reads the words of a reference, such as "Article 3, paragraph 2" or "paragraph 2 of Article 3".
import unicode
import ./characters { past_blanks, split_word }
import ./draft { Span }
import ./numbering { is_item_number }
import ./numerals { base_of, past_figures, plain_number, position_of_letters, position_of_roman }
import ./provisions { Level }

pub table Division | level: Level {
  article          | :article
  paragraph        | :clause
  subparagraph     | :letter
}

pub data Step { division: Division, number: Text }

// One number in a reference. Its path has the steps that lead to it, and then its own.
pub data Cited { span: Span, path: List<Step> }

type Cursor { words: Str, rest: Str, found: List<Cited> = [] }

// The division that `text` begins by naming, whether that's plural, and what follows the word.
pub fn split_division(text: Str) -> (Division, Bool, Str)? {
  (word, rest) = split_word(text)
  first = word.first_chars(1)
  name = "{first.lower_ascii()}{word[first.size..]}"
  (try Division.from_name(name.trim_suffix("s")), name.ends_with("s"), rest)
}

// These are in the order that they were typed. It's none if the reference is malformed.
pub fn cited_in(words: Str) -> List<Cited>? {
  (part, whole) = split_at_of(words) else return read_parts(words, words, [])
  [article] = (try read_parts(words, whole, [])) else return none
  if article.path[0].division != :article { return none }
  (try read_parts(part, part, article.path)) + [article]
}

// The two sides of "paragraph 2 of Article 5".
fn split_at_of(words: Str) -> (Str, Str)? {
  (before, some(after)) = words.cut_text("of") else return none
  whole = past_blanks(after)
  has_blanks = unicode.trim(before).size < before.size and whole.size < after.size
  if has_blanks { (before, whole) } else { none }
}

// Reads `rest`, which is the end of `words`, from the outermost part in.
fn read_parts(words: Str, rest: Str, above: [Step]) -> List<Cited>? {
  var cursor = Cursor { words, rest }, path = above.list()
  loop {
    (division, is_plural, after) = try split_division(cursor.rest)
    cursor.rest = past_blanks(after)
    if cursor.rest.size == after.size { return none }
    if path.last() is some(last) and Int(last.division) >= Int(division) { return none }
    if is_plural {
      return if cursor.read_list(division, path) { cursor.found } else { none }
    }

    path = try cursor.read_numbers(division, path)
    if cursor.rest.is_empty() { return cursor.found }
    if not cursor.skip(",") { return none }
  }
}

// Reads "2, 3 and 5" or "2 to 4", up to the reference's end.
fn Cursor.read_list(edit self, division: Division, above: [Step]) -> Bool {
  var previous = @read_numbers(division, above) else return false
  var ends_range = false
  loop {
    if not ends_range and @skip("to") {
      ends_range = true
    } else {
      has_comma = @skip(",")
      if not @skip("and") and not has_comma { return false }
      ends_range = false
    }

    shared = shared_steps(previous, @rest)
    next = if shared.size > above.size {
      @read_numbers(:subparagraph, shared)
    } else {
      @read_numbers(division, above)
    }

    previous = next else return false
    if @rest.is_empty() { return true }
  }
}

// In "1(a) and (b)" or "(a)(i) and (ii)", the steps that the second takes over from the first.
fn shared_steps(previous: [Step], rest: Str) -> List<Step> {
  (next, _) = split_enclosed(rest) else return []
  items = previous.count(it => it.division == :subparagraph)
  if items == 0 { return [] }
  is_later_roman = position_of_roman(base_of(previous[previous.size - 1].number)) is some(last)
    and position_of_roman(base_of(plain_number(next))) is some(position)
    and (position > last or plain_number(next).has(' '))
  previous[..previous.size - if items == 2 and is_later_roman { 1 } else { items }]
}

// Reads "5", "2(b)(ii)" or "(b)", and returns the path to its last number.
fn Cursor.read_numbers(edit self, division: Division, above: [Step]) -> List<Step>? {
  var path = above.list()
  if division != :subparagraph {
    after = try past_figures(@rest)
    @note(edit path, division, 0, @rest.size - after.size)
    @rest = past_blanks(after)
  }

  while division != :article and split_enclosed(@rest) is some((numeral, after)) {
    @note(edit path, :subparagraph, 1, numeral.size)
    @rest = past_blanks(after)
  }

  if path.size > above.size { path } else { none }
}

// The item's number in "(b)" or "(ii bis)", and what follows the ")".
fn split_enclosed(text: Str) -> (Str, Str)? {
  (numeral, some(after)) = (try text.strip_prefix("(")).cut(')') else return none
  number = plain_number(numeral)
  is_numeral = position_of_letters(base_of(number)) is not none
    or position_of_roman(base_of(number)) is some(1..)
  if is_numeral and is_item_number("({numeral})") { (numeral, after) } else { none }
}

fn Cursor.note(edit self, edit path: List<Step>, division: Division, offset: Int, size: Int) {
  start = @words.size - @rest.size + offset
  path.push(Step { division, number: plain_number(@words[start..start + size]) })
  @found.push(Cited { span: Span { start, end: start + size }, path })
}

fn Cursor.skip(edit self, word: Str) -> Bool {
  @rest = past_blanks(@rest.strip_prefix(word) else return false)
  true
}
