// Reads and rewrites how an item of a list ends, as in "; and".
import unicode
import ./characters { before_blanks, is_only_separators, parts_words }
import ./layout { ends_in, fixed_in, text_in }
import ./prose { Paragraph, Run, marks_in }
import ./wording { is_wordless }

part proofs/endings

pub table Punctuation | text: Str {
  absent              | ""
  comma               | ","
  semicolon           | ";"
  colon               | ":"
  full_stop           | "."
  question            | "?"
  exclamation         | "!"
}

// Tidying can pass a capital on to one, as in "(b) And".
pub table Conjunction | text: Str | capitalized: Str {
  both                | "and"     | "And"
  either              | "or"      | "Or"
  both_or_either      | "and/or"  | "And/or"
}

pub data Ending { punctuation: Punctuation = :absent, word: Conjunction? = none }

pub fn Punctuation.parts_items(self) -> Bool { self is :comma | :semicolon }
pub fn Punctuation.is_stop(self) -> Bool { self is :full_stop | :question | :exclamation }

// How some wording of the source ends. Its punctuation may be inside a quotation or parentheses.
pub fn typed_ending(text: Str) -> Ending {
  trimmed = before_blanks(text)
  if split_conjunction(trimmed) is some((before, word)) and trimmed.ends_with(word.text) {
    return Ending { punctuation: last_punctuation(before), word }
  }

  (inside, _) = unicode.split_suffix_where(trimmed, it => it is ')' | '”' | '’' | '"' | '\'' | '»')
  Ending { punctuation: last_punctuation(inside) }
}

// How a tidied paragraph ends.
pub fn ending_of(paragraph: Paragraph) -> Ending {
  claim if result.word is some(word) { layout.has_last_word(paragraph, word.text) }

  text = " {text_of(paragraph.runs)}"
  (before, word) = split_conjunction(text)
    else return Ending { punctuation: last_punctuation(text) }
  Ending { punctuation: last_punctuation(before), word }
}

// Whether removals have left a paragraph with only its numbers, punctuation and a conjunction.
pub fn has_only_conjunction(paragraph: Paragraph) -> Bool {
  claim if result {
    layout.is_left_dangling(paragraph) and marks_in(paragraph.runs).size == 0
  }

  body = paragraph.runs.filter(run => run.role != :label)
  if not paragraph.has_removal or body.any(run => run.role != :wording) { return false }
  text = " {text_of(body)}"
  (before, word) = split_conjunction(text) else return false
  if not is_only_separators(before) { return false }
  proof ending_begins_earlier(text, 0, before.size, word.text)
  true
}

// Whether some wording of the source is more than conjunctions and punctuation, as "/or" isn't.
pub fn has_other_words(text: Str) -> Bool {
  unicode
    .split_where(text, it => it == '/' or parts_words(it))
    .any(
      word => not word.is_empty()
        and not Conjunction.all.any(it => word.equals_no_case_ascii(it.text))
    )
}

// The conjunction that a text ends with, and what comes before the blanks that set it off.
fn split_conjunction(text: Str) -> (Str, Conjunction)? {
  claim if result is some((before, word)) {
    text.starts_with(before) and ends_in(text, before.size, word.text)
  }

  for word in Conjunction.all {
    rest = text.strip_suffix(word.text) else text.strip_suffix(word.capitalized) else continue
    before = before_blanks(rest)
    if before.size < rest.size or last_punctuation(rest).parts_items() { return (before, word) }
  }

  none
}

fn last_punctuation(text: Str) -> Punctuation {
  Punctuation.all.last_where(it => text.ends_with(it.text)) else :absent
}

// Gives a paragraph another ending, in place of its own conjunction, semicolon or comma. `bracket`
// is the one that the new conjunction was typed in.
pub fn with_ending(paragraph: Paragraph, ending: Ending, bracket: Int?) -> Paragraph {
  claim marks_in(result.runs) == marks_in(paragraph.runs)
  claim any kept in 0..=text_in(result.runs).size {
    layout.keeps_stem(result.runs, paragraph.runs, kept) and match ending.word {
      some(word) => ends_in(text_in(result.runs), kept, word.text)
      none => is_wordless(text_in(result.runs)[kept..])
    }
  }

  first = (paragraph.runs.find_last_where(run => run.role != :wording) else -1) + 1
  tail = text_of(paragraph.runs[first..])
  stem = stem_of(tail, ending.punctuation)
  var runs = paragraph.runs[..first] + shortened(paragraph.runs[first..], tail.size - stem.size)

  // The full stop of "spp." can end the sentence too.
  has_it_already = last_punctuation(stem) == ending.punctuation
    or (ending.punctuation == :full_stop and last_punctuation(stem).is_stop())
  added = Ending {
    ..ending,
    punctuation: if has_it_already { :absent } else { ending.punctuation },
  }

  more = runs_of(added, paragraph.runs.last()?.provision else 0, bracket)
  runs.extend(more)
  spec head = text_in(paragraph.runs[..first]) + stem.bytes
  prove paragraph.runs == paragraph.runs[..first] + paragraph.runs[first..]
  prove text_in(runs) == head + text_in(more)
  proof stem_is_kept(runs, paragraph.runs[..first], paragraph.runs[first..], stem, text_in(more))
  proof if ending.word is some(word) { ending_stays_last(head, text_in(more), 0, word.text) }
  prove layout.keeps_stem(runs, paragraph.runs, head.size)
    and text_in(runs)[head.size..] == text_in(more)
  Paragraph { ..paragraph, runs }
}

// Takes off a last conjunction, and a semicolon or a comma too unless it's the one that's `wanted`.
fn stem_of(text: Str, wanted: Punctuation) -> Str {
  claim text.starts_with(result)
  claim is_wordless(text.bytes[result.size..]) or layout.ends_in_conjunction(text, result.size)

  before: Str = if split_conjunction(text) is some((found, _)) { found } else { text }
  if last_punctuation(before) == wanted or not last_punctuation(before).parts_items() {
    return before
  }

  stem = before_blanks(before[..before.size - 1])
  proof wording.wordless_join(
    before.bytes[stem.size..before.size - 1],
    before.bytes[before.size - 1..],
  )
  proof if split_conjunction(text) is some((_, word)) {
    ending_begins_earlier(text, stem.size, before.size, word.text)
  }

  stem
}

fn runs_of(ending: Ending, provision: Int, bracket: Int?) -> List<Run> {
  claim every run in result { run.role == :wording }
  claim match ending.word {
    some(word) => ends_in(text_in(result), 0, word.text)
    none => is_wordless(text_in(result))
  }

  first = Run { role: :wording, text: ending.punctuation.text, provision }
  word = ending.word else return if first.text.is_empty() { [] } else { [first] }
  [Run { ..first, text: "{first.text} " }, Run { ..first, text: word.text, bracket }]
}

fn text_of(runs: [Run]) -> Text {
  claim result.bytes == text_in(runs)

  var text = ""
  for run in runs { text.add(run.text) }
  text
}

// A cut can go through several runs, as in "and[/or]".
fn shortened(runs: [Run], bytes: Int) -> List<Run> {
  proved require 0 <= bytes <= text_in(runs).size
  proved require every run in runs { run.role == :wording }
  claim text_in(result) == text_in(runs)[..text_in(runs).size - bytes]
  claim every run in result { run.role == :wording }

  if bytes == 0 { return runs }
  (earlier, last) = (runs[..runs.size - 1], runs[runs.size - 1])
  if bytes >= last.text.size { return shortened(earlier, bytes - last.text.size) }
  earlier + [Run { ..last, text: last.text[..last.text.size - bytes] }]
}
