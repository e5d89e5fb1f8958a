// Reads and rewrites how an item of a list ends, as in "; and".
import unicode
import ./prose { Paragraph, Run }

pub table Mark | text: Str {
  unmarked     | ""
  comma        | ","
  semicolon    | ";"
  colon        | ":"
  full_stop    | "."
  question     | "?"
  exclamation  | "!"
}

// Tidying can pass a capital on to one, as in "(b) And".
pub table Conjunction | text: Str | capitalized: Str {
  both                | "and"     | "And"
  either              | "or"      | "Or"
  both_or_either      | "and/or"  | "And/or"
}

pub data Ending { mark: Mark = :unmarked, word: Conjunction? = none }

pub fn Mark.parts_items(self) -> Bool { self is :comma | :semicolon }
pub fn Mark.is_stop(self) -> Bool { self is :full_stop | :question | :exclamation }

// How some wording of the source ends. Its last mark may be inside a quotation or parentheses.
pub fn typed_ending(text: Str) -> Ending {
  trimmed = before_blanks(text)
  if split_word(trimmed) is some((before, word)) and trimmed.ends_with(word.text) {
    return Ending { mark: last_mark(before), word }
  }

  (inside, _) = unicode.split_suffix_where(trimmed, it => it is ')' | '”' | '’' | '"' | '\'' | '»')
  Ending { mark: last_mark(inside) }
}

// How a tidied paragraph ends.
pub fn ending_of(paragraph: Paragraph) -> Ending {
  text = " {paragraph.plain_text()}"
  (before, word) = split_word(text) else return Ending { mark: last_mark(text) }
  Ending { mark: last_mark(before), word }
}

// Whether removals have left a paragraph with only its numbers, punctuation and a conjunction.
pub fn has_only_conjunction(paragraph: Paragraph) -> Bool {
  body = paragraph.runs.filter(run => run.role != :label)
  if not paragraph.has_removal or body.any(run => run.role != :wording) { return false }
  text = " {last_wording(body)}"
  split_word(text) is some((before, _)) and before.chars.all(is_punctuation)
}

fn is_punctuation(char: Char) -> Bool {
  char.is_space()
    or char is '(' | ')' | '“' | '”' | '‘' | '’' | '"' | '\'' | '«' | '»'
    or char is ',' | '—' | '–' | ';' | ':' | '.' | '?' | '!'
}

// The conjunction that a text ends with, and what comes before the blanks that set it off.
fn split_word(text: Str) -> (Str, Conjunction)? {
  for word in Conjunction.all {
    rest = text.strip_suffix(word.text) else text.strip_suffix(word.capitalized) else continue
    before = before_blanks(rest)
    if before.size < rest.size or last_mark(rest).parts_items() { return (before, word) }
  }

  none
}

fn last_mark(text: Str) -> Mark {
  Mark.all.last_where(it => text.ends_with(it.text)) else :unmarked
}

fn before_blanks(text: Str) -> Str {
  var rest = text
  loop {
    var before = rest
    char = before.next_back() else return rest
    if not char.is_space() { return rest }
    rest = before
  }
}

// Gives a paragraph another ending, in place of its own conjunction, semicolon or comma. `bracket`
// is the one that the new conjunction was typed in.
pub fn with_ending(paragraph: Paragraph, ending: Ending, bracket: Int?) -> Paragraph {
  wording = last_wording(paragraph.runs)
  var stem: Str = if split_word(wording) is some((before, _)) { before } else { wording }
  var mark = Mark.unmarked
  if last_mark(stem) != ending.mark {
    if last_mark(stem).parts_items() { stem = before_blanks(stem[..stem.size - 1]) }

    // The full stop of "spp." can end the sentence too.
    if ending.mark != :full_stop or not last_mark(stem).is_stop() { mark = ending.mark }
  }

  added = Run {
    role: :wording,
    text: mark.text,
    provision: paragraph.runs.last()?.provision else 0,
  }

  var runs = shortened(paragraph.runs, wording.size - stem.size)
  if mark != :unmarked { runs.push(added) }
  if ending.word is some(word) {
    runs.push(Run { ..added, text: " " })
    runs.push(Run { ..added, text: word.text, bracket })
  }

  Paragraph { ..paragraph, runs }
}

// The wording after a paragraph's last number, reference or undecided mark.
fn last_wording(runs: [Run]) -> Text {
  last = runs.last() else return ""
  if last.role == :wording { last_wording(runs[..runs.size - 1]) + last.text } else { "" }
}

// A cut can go through several runs, as in "and[/or]".
fn shortened(runs: [Run], bytes: Int) -> List<Run> {
  if bytes == 0 { return runs }
  (earlier, last) = (runs[..runs.size - 1], runs[runs.size - 1])
  if bytes >= last.text.size { return shortened(earlier, bytes - last.text.size) }
  earlier + [Run { ..last, text: last.text[..last.text.size - bytes] }]
}
