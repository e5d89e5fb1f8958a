// Finds the blanks, punctuation and words in a text. A blank may be a tab or a no-break space.
//
// The loops here take off one character at a time, so that the prover can follow each step. It
// can't show that a text has no word from `chars.all` or `unicode.split_prefix_where`.
import unicode
import ./wording { is_wordless }

pub fn has_words(text: Str) -> Bool { text.chars.any(unicode.is_word_char) }

// The letters that a text begins with, and the rest.
pub fn split_word(text: Str) -> (Str, Str) { unicode.split_prefix_where(text, unicode.is_letter) }

// The punctuation that tidying may drop, and blanks. A hyphen or a "%" is part of its word.
pub fn parts_words(char: Char) -> Bool {
  char.is_space()
    or char is '(' | ')' | '“' | '”' | '‘' | '’' | '"' | '\'' | '«' | '»'
    or char is ',' | '—' | '–' | ';' | ':' | '.' | '?' | '!'
}

pub fn is_only_separators(text: Str) -> Bool {
  claim if result { is_wordless(text) }

  var rest = text
  loop {
    var after = rest
    char = after.next_char() else return true
    if not parts_words(char) { return false }
    proof wording.stripped_again(text, rest, after)
    rest = after
  }
}

pub fn past_blanks(text: Str) -> Str {
  claim wording.is_stripped(text, result)

  var rest = text
  loop {
    var after = rest
    char = after.next_char() else return rest
    if not char.is_space() { return rest }
    proof wording.stripped_again(text, rest, after)
    rest = after
  }
}

pub fn before_blanks(text: Str) -> Str {
  claim text.starts_with(result) and is_wordless(text.bytes[result.size..])

  var rest = text
  loop {
    var before = rest
    char = before.next_back() else return rest
    if not char.is_space() { return rest }
    rest = before
  }
}
