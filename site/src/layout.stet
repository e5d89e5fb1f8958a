// What a reading has to say after each of pipeline.stet's steps, for their claims. None of this
// runs.
import ./draft { Draft }
import ./prose { Paragraph, Run }
import ./reading { Part }
import ./wording { ended, keeps_words, with_text, words_in }

// The words so far, once this part has been read too. A blank just inside "[" or "]" parts words.
pub spec fn with_part(words: [Int], part: Part, mark: [u8]) -> [Int] {
  text = part.token.text.bytes
  spaced = if text.size > 1 or text.has('\n') { ended(words) } else { words }
  match part.token.kind {
    :words | :mistake => with_text(words, text)
    :escape => if text.size > 0 { with_text(words, text[1..]) } else { words }
    :reference => if text.size > 1 { with_text(words, text[1..text.size - 1]) } else { words }
    :line_break => ended(words)
    :open(_) => if part.fate == :undecided { with_text(spaced, mark) } else { spaced }
    :close(_) => spaced
    :heading | :roll_call | :bar(_) | :tag(_) => words
  }
}

// The words that were chosen for a reading, with `mark` for each undecided bracket. An
// alternative with a lead begins a new word.
pub spec fn chosen_words(parts: [Part], draft: Draft, mark: [u8]) -> [Int] {
  part = parts.last() else return []
  before = chosen_words(parts[..parts.size - 1], draft, mark)
  with_part(if draft.leads.has(part.token.start) { ended(before) } else { before }, part, mark)
}

// The brackets that a reading gets as far as, and leaves undecided.
pub spec fn open_points(parts: [Part]) -> [Int?] {
  parts
    .filter(part => part.token.kind is :open(_) and part.fate == :undecided)
    .map(part => part.token.delimited_bracket())
}

pub spec fn without_gaps(runs: [Run]) -> [Run] { runs.filter(run => run.role != :gap) }

pub spec fn all_words(paragraphs: [Paragraph]) -> [Int] {
  claim ended(result) == result

  last = paragraphs.last() else return []
  all_words(paragraphs[..paragraphs.size - 1]) + ended(words_in(without_gaps(last.runs)))
}

pub spec fn shows_nothing(runs: [Run]) -> Bool {
  every run in runs { run.role == :gap or run.text.is_blank() }
}

// Whether no wording can be seen before a paragraph's numbers, so that they can be set apart.
pub spec fn has_number_first(runs: [Run]) -> Bool {
  every at, run in runs {
    if run.role == :label { shows_nothing(body_in(runs[..at])) }
  }
}

pub spec fn number_in(runs: [Run]) -> [Run] { runs.filter(run => run.role == :label) }
pub spec fn body_in(runs: [Run]) -> [Run] { runs.filter(run => run.role != :label) }

// Whether a paragraph has kept its number, and then its words.
pub spec fn is_tidied(kept: Paragraph, paragraph: Paragraph) -> Bool {
  number = number_in(paragraph.runs)
  kept.runs.size >= number.size
    and kept.runs[..number.size] == number
    and keeps_words(kept.runs[number.size..], body_in(paragraph.runs))
}

// Whether something was removed from a paragraph, and it has no word left but for its number.
pub spec fn is_emptied(paragraph: Paragraph) -> Bool {
  keeps_words([], body_in(paragraph.runs)) and any run in paragraph.runs { run.role == :gap }
}

// Whether an emptied paragraph has left just its first number.
pub spec fn is_bare_number(kept: Paragraph, paragraph: Paragraph) -> Bool {
  is_emptied(paragraph) and keeps_first_number(kept, paragraph)
}

pub spec fn are_tidied(kept: [Paragraph], paragraphs: [Paragraph]) -> Bool {
  last = paragraphs.last() else return kept.size == 0
  earlier = paragraphs[..paragraphs.size - 1]
  (is_emptied(last) and are_tidied(kept, earlier))
    or (kept.size > 0
      and (is_tidied(kept[kept.size - 1], last) or is_bare_number(kept[kept.size - 1], last))
      and are_tidied(kept[..kept.size - 1], earlier))
}

// Whether the paragraphs, before they're tidied, have just the chosen words, in order.
pub spec fn lays_out(paragraphs: [Paragraph], parts: [Part], draft: Draft, mark: [u8]) -> Bool {
  all_words(paragraphs) == ended(chosen_words(parts, draft, mark))
    and every paragraph in paragraphs { has_number_first(paragraph.runs) }
}

pub spec fn text_in(runs: [Run]) -> [u8] { runs.flat_map(run => run.text.bytes) }

// A paragraph's numbers, references and undecided marks.
pub spec fn fixed_in(runs: [Run]) -> [Run] { runs.filter(run => run.role != :wording) }

pub spec fn is_spelling(text: [u8], word: [u8]) -> Bool {
  (word == "and" and (text == "and" or text == "And"))
    or (word == "or" and (text == "or" or text == "Or"))
    or (word == "and/or" and (text == "and/or" or text == "And/or"))
}

// Whether from `at` on, a text has only blanks and punctuation, and then `word`, as a whole word.
pub spec fn ends_in(text: [u8], at: Int, word: [u8]) -> Bool {
  cut = text.size - word.size
  0 <= at <= cut
    and wording.is_wordless(text[at..cut])
    and is_spelling(text[cut..], word)
    and (at < cut or (cut > 0 and text[cut - 1] is ';' | ','))
}

pub spec fn ends_in_conjunction(text: [u8], at: Int) -> Bool {
  ends_in(text, at, "and") or ends_in(text, at, "or") or ends_in(text, at, "and/or")
}

pub spec fn has_last_word(paragraph: Paragraph, word: [u8]) -> Bool {
  any at: Int { ends_in(" ".bytes + text_in(paragraph.runs), at, word) }
}

// Whether a paragraph has kept all its text up to `stem`, and lost no word but a last conjunction.
pub spec fn keeps_stem(kept: [Run], runs: [Run], stem: Int) -> Bool {
  (was, now) = (text_in(runs), text_in(kept))
  0 <= stem <= min(was.size, now.size)
    and now[..stem] == was[..stem]
    and (wording.is_wordless(was[stem..]) or ends_in_conjunction(was, stem))
    and fixed_in(kept) == fixed_in(runs)
}

// Whether it has also gained no word, but for a conjunction that ends a paragraph of the `reading`.
pub spec fn is_reended(kept: Paragraph, paragraph: Paragraph, reading: [Paragraph]) -> Bool {
  now = text_in(kept.runs)
  any stem in 0..=now.size {
    keeps_stem(kept.runs, paragraph.runs, stem)
      and (wording.is_wordless(now[stem..]) or any word: Text {
        ends_in(now, stem, word) and any other in reading { has_last_word(other, word) }
      })
  }
}

// Whether removals have left a paragraph with only its numbers, punctuation and a conjunction.
pub spec fn is_left_dangling(paragraph: Paragraph) -> Bool {
  body = body_in(paragraph.runs)
  paragraph.has_removal
    and (every run in body { run.role == :wording })
    and ends_in_conjunction(" ".bytes + text_in(body), 0)
}

pub spec fn keeps_first_number(kept: Paragraph, paragraph: Paragraph) -> Bool {
  number_in(paragraph.runs).first() is some(number)
    and kept.runs.size == 1
    and kept.runs[0].text == number.text.trim_end()
}

pub spec fn is_closed_up(kept: Paragraph, paragraph: Paragraph, reading: [Paragraph]) -> Bool {
  kept == paragraph
    or is_reended(kept, paragraph, reading)
    or (is_left_dangling(paragraph) and keeps_first_number(kept, paragraph))
}

// Whether the only words that have gone or come are last conjunctions, and the numbers of
// paragraphs that had nothing else. `paragraphs` are the first of the `reading`.
pub spec fn are_closed_up(
  kept: [Paragraph],
  paragraphs: [Paragraph],
  reading: [Paragraph],
) -> Bool {
  last = paragraphs.last() else return kept.size == 0
  earlier = paragraphs[..paragraphs.size - 1]
  (is_left_dangling(last) and are_closed_up(kept, earlier, reading))
    or (kept.size > 0
      and is_closed_up(kept[kept.size - 1], last, reading)
      and are_closed_up(kept[..kept.size - 1], earlier, reading))
}

// Whether a tidied paragraph has a number, and after it only blanks and the punctuation that sets
// it off.
pub spec fn has_only_number(paragraph: Paragraph) -> Bool {
  paragraph.runs.size > 0
    and paragraph.runs[0].role is :label | :article
    and every run in paragraph.runs[1..] { run.role == :wording and wording.is_wordless(run.text) }
}

// Whether such a paragraph has left just its number.
pub spec fn is_cut_to_number(kept: Paragraph, paragraph: Paragraph) -> Bool {
  has_only_number(paragraph)
    and kept.runs.size == 1
    and kept.runs[0].role == paragraph.runs[0].role
    and paragraph.runs[0].text.starts_with(kept.runs[0].text)
}

// Whether the only paragraphs that have gone or changed had nothing but a number.
pub spec fn are_pruned(kept: [Paragraph], paragraphs: [Paragraph]) -> Bool {
  last = paragraphs.last() else return kept.size == 0
  earlier = paragraphs[..paragraphs.size - 1]
  (has_only_number(last) and are_pruned(kept, earlier))
    or (kept.size > 0
      and (kept[kept.size - 1] == last or is_cut_to_number(kept[kept.size - 1], last))
      and are_pruned(kept[..kept.size - 1], earlier))
}

// Whether `counted` is `mended` but for its numbers and references, which have stayed where they
// were.
pub spec fn has_same_wording(counted: Paragraph, mended: Paragraph) -> Bool {
  counted.style == mended.style
    and counted.runs.size == mended.runs.size
    and every at, run in mended.runs { has_same_role(counted.runs[at], run) }
}

pub spec fn has_same_role(counted: Run, run: Run) -> Bool {
  match run.role {
    :label | :article => counted.role == run.role
    :reference(token) => counted.role == run.role or counted.role == :flawed(token)
    else => counted == run
  }
}

// Whether `parted` is `paragraphs`, with nothing added but lines that say "[opening removed]".
pub spec fn adds_only_openings(parted: [Paragraph], paragraphs: [Paragraph]) -> Bool {
  claim if parted == paragraphs { result }

  last = parted.last() else return paragraphs.size == 0
  earlier = parted[..parted.size - 1]
  (paragraphs.last() == last and adds_only_openings(earlier, paragraphs[..paragraphs.size - 1]))
    or (last.runs is [only]
      and only.text == "[opening removed]"
      and adds_only_openings(earlier, paragraphs))
}
