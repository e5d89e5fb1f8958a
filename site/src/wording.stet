// What a text's words are, for the claims that typesetting keeps them. None of this runs.
import unicode
import ./prose { Run }

part proofs/wording

// Blanks, and the punctuation that tidying may drop. Every other character is part of a word, so
// that includes digits, hyphens, "%" and the square brackets of an undecided bracket's mark.
pub spec fn is_separator(char: Int) -> Bool {
  opaque

  is_blank_char(char)
    or char is '(' | ')' | '“' | '”' | '‘' | '’' | '"' | '\'' | '«' | '»'
    or char is ',' | '—' | '–' | ';' | ':' | '.' | '?' | '!'
}

// Words are written out as characters, with one space after each word that has ended.
pub spec fn ended(words: [Int]) -> [Int] {
  if words.size == 0 or words[words.size - 1] == ' ' { words } else { words + [32] }
}

spec fn with_chars(words: [Int], chars: [Int]) -> [Int] {
  char = chars.last() else return words
  before = with_chars(words, chars[..chars.size - 1])
  if is_separator(char) { ended(before) } else { before + [char] }
}

// The words so far, once this text has been read too. It may go on with a word that hasn't ended.
pub spec fn with_text(words: [Int], text: [u8]) -> [Int] {
  opaque

  claim if text.size == 0 { result == words }

  with_chars(words, utf8_chars(text))
}

pub spec fn words_in(runs: [Run]) -> [Int] {
  run = runs.last() else return []
  with_text(words_in(runs[..runs.size - 1]), run.text)
}

// Whether a text has no word, or any part of one.
pub spec fn is_wordless(text: [u8]) -> Bool {
  opaque

  claim if result { is_utf8(text) }
  claim if text.size == 0 { result }

  is_utf8(text) and every char in utf8_chars(text) { is_separator(char) }
}

// Whether `after` is `before` with this text read, but with a capital for the one character from
// `start` to `end`, which only separators come before.
pub spec fn adds_with_capital(
  before: [Int],
  text: Str,
  start: Int,
  end: Int,
  after: [Int],
) -> Bool {
  0 <= start < end <= text.size
    and text.is_boundary(start)
    and text.is_boundary(end)
    and is_wordless(text.bytes[..start])
    and text.bytes[start..end].char_count() == 1
    and after == with_text(
      with_text(with_text(before, text.bytes[..start]), unicode.upper(text[start..end])),
      text.bytes[end..],
    )
}

pub spec fn adds_words(before: [Int], text: Str, after: [Int]) -> Bool {
  opaque

  after == with_text(before, text) or any start in 0..text.size {
    any end in 0..=text.size { adds_with_capital(before, text, start, end, after) }
  }
}

// The words that have been read before each run, and after the last.
pub spec data Progress { words: [[Int]] }

// A gap's text is what was removed, so it adds nothing.
pub spec fn follows(progress: [[Int]], runs: [Run]) -> Bool {
  progress.size == runs.size + 1 and progress[0].size == 0 and every at, run in runs {
    if run.role == :gap {
      progress[at + 1] == progress[at]
    } else {
      adds_words(progress[at], run.text, progress[at + 1])
    }
  }
}

// Whether `tidied` has just the words of `runs`, in order, with none joined, split or changed, but
// for a capital at the start of a run.
pub spec fn keeps_words(tidied: [Run], runs: [Run]) -> Bool {
  any progress: Progress {
    follows(progress.words, runs) and ended(progress.words[runs.size]) == ended(words_in(tidied))
  }
}
