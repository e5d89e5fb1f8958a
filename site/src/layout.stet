// What a typeset reading has to say, for typeset.stet's claims. None of this runs.
import ./prose { Paragraph, Run }
import ./reading { Part }
import ./wording { ended, keeps_words, with_text, words_in }

// The words so far, once this part has been read too. A blank just inside "[" or "]" parts words.
pub spec fn with_part(words: [Int], part: Part, mark: [u8]) -> [Int] {
  text = part.token.text.bytes
  spaced = if text.size > 1 or text.has('\n') { ended(words) } else { words }
  match part.token.kind {
    :words | :mistake => with_text(words, text)
    :escape => if text.size > 0 { with_text(words, text[1..]) } else { words }
    :reference => if text.size > 1 { with_text(words, text[1..text.size - 1]) } else { words }
    :line_break => ended(words)
    :open(_) => if part.fate == :undecided { with_text(spaced, mark) } else { spaced }
    :close(_) => spaced
    :heading | :roll_call | :bar(_) | :tag(_) => words
  }
}

// The words that were chosen for a reading, with `mark` for each undecided bracket.
pub spec fn chosen_words(parts: [Part], mark: [u8]) -> [Int] {
  part = parts.last() else return []
  with_part(chosen_words(parts[..parts.size - 1], mark), part, mark)
}

pub spec fn without_gaps(runs: [Run]) -> [Run] { runs.filter(run => run.role != :gap) }

pub spec fn all_words(paragraphs: [Paragraph]) -> [Int] {
  claim ended(result) == result

  last = paragraphs.last() else return []
  all_words(paragraphs[..paragraphs.size - 1]) + ended(words_in(without_gaps(last.runs)))
}

pub spec fn shows_nothing(runs: [Run]) -> Bool {
  every run in runs { run.role == :gap or run.text.is_blank() }
}

// Whether no wording can be seen before a paragraph's numbers, so that they can be set apart.
pub spec fn has_number_first(runs: [Run]) -> Bool {
  every at, run in runs {
    if run.role == :label { shows_nothing(body_in(runs[..at])) }
  }
}

pub spec fn number_in(runs: [Run]) -> [Run] { runs.filter(run => run.role == :label) }
pub spec fn body_in(runs: [Run]) -> [Run] { runs.filter(run => run.role != :label) }

// Whether a paragraph has kept its number, and then its words.
pub spec fn is_tidied(kept: Paragraph, paragraph: Paragraph) -> Bool {
  number = number_in(paragraph.runs)
  kept.runs.size >= number.size
    and kept.runs[..number.size] == number
    and keeps_words(kept.runs[number.size..], body_in(paragraph.runs))
}

// Whether something was removed from a paragraph, and it has no word left but for its number.
pub spec fn is_emptied(paragraph: Paragraph) -> Bool {
  keeps_words([], body_in(paragraph.runs)) and any run in paragraph.runs { run.role == :gap }
}

// Whether an emptied paragraph has left just its first number.
pub spec fn is_bare_number(kept: Paragraph, paragraph: Paragraph) -> Bool {
  is_emptied(paragraph)
    and number_in(paragraph.runs).first() is some(number)
    and kept.runs.size == 1
    and kept.runs[0].text == number.text.trim_end()
}

pub spec fn are_tidied(kept: [Paragraph], paragraphs: [Paragraph]) -> Bool {
  last = paragraphs.last() else return kept.size == 0
  earlier = paragraphs[..paragraphs.size - 1]
  (is_emptied(last) and are_tidied(kept, earlier))
    or (kept.size > 0
      and (is_tidied(kept[kept.size - 1], last) or is_bare_number(kept[kept.size - 1], last))
      and are_tidied(kept[..kept.size - 1], earlier))
}

// Whether the paragraphs, before they're tidied, have just the chosen words, in order.
pub spec fn lays_out(paragraphs: [Paragraph], parts: [Part], mark: [u8]) -> Bool {
  all_words(paragraphs) == ended(chosen_words(parts, mark))
    and every paragraph in paragraphs { has_number_first(paragraph.runs) }
}

// Whether a tidied paragraph has a number, and after it only blanks and the marks that set it off.
pub spec fn has_only_number(paragraph: Paragraph) -> Bool {
  paragraph.runs.size > 0
    and paragraph.runs[0].role is :label | :article
    and every run in paragraph.runs[1..] { run.role == :wording and wording.is_wordless(run.text) }
}

// Whether such a paragraph has left just its number.
pub spec fn is_cut_to_number(kept: Paragraph, paragraph: Paragraph) -> Bool {
  has_only_number(paragraph)
    and kept.runs.size == 1
    and kept.runs[0].role == paragraph.runs[0].role
    and paragraph.runs[0].text.starts_with(kept.runs[0].text)
}

// Whether the only paragraphs that have gone or changed had nothing but a number.
pub spec fn are_pruned(kept: [Paragraph], paragraphs: [Paragraph]) -> Bool {
  last = paragraphs.last() else return kept.size == 0
  earlier = paragraphs[..paragraphs.size - 1]
  (has_only_number(last) and are_pruned(kept, earlier))
    or (kept.size > 0
      and (kept[kept.size - 1] == last or is_cut_to_number(kept[kept.size - 1], last))
      and are_pruned(kept[..kept.size - 1], earlier))
}

// Whether `fair` is `typeset` but for its numbers and references, which have stayed where they
// were.
pub spec fn has_same_wording(fair: Paragraph, typeset: Paragraph) -> Bool {
  fair.style == typeset.style
    and fair.runs.size == typeset.runs.size
    and every at, run in typeset.runs { has_same_role(fair.runs[at], run) }
}

pub spec fn has_same_role(fair: Run, run: Run) -> Bool {
  match run.role {
    :label | :article => fair.role == run.role
    :reference(token) => fair.role == run.role or fair.role == :marked(token)
    else => fair == run
  }
}
