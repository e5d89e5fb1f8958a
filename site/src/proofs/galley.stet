// What holds of a Galley between one token and the next.
part of galley

pub spec fn Galley.marks(self) -> [Run] { all_marks(@done) + marks_in(@current.runs) }

pub spec fn Galley.is_legible(self) -> Bool {
  are_legible(@current.runs) and every paragraph in @done { are_legible(paragraph.runs) }
}

spec fn Galley.keeps_marks(self, was: Galley) -> Bool {
  if was.is_legible() { @is_legible() and @marks() == was.marks() }
}

pub spec fn Galley.words(self) -> [Int] {
  layout.all_words(@done) + words_in(layout.without_gaps(@current.runs))
}

// Only the full draft has runs for "[" and "|", which may come before a number.
pub spec fn Galley.is_in_order(self) -> Bool {
  layout.has_number_first(@current.runs)
    and are_numbers_spaced(@current.runs)
    and (every run in @current.runs { run.role is not :open | :bar })
    and every paragraph in @done { layout.has_number_first(paragraph.runs) }
}

spec fn are_numbers_spaced(runs: [Run]) -> Bool {
  every run in runs {
    if run.role == :label { run.text.size > 0 and run.text[run.text.size - 1] == ' ' }
  }
}

spec fn Galley.awaits_number(self) -> Bool {
  @is_in_order() and layout.shows_nothing(layout.body_in(@current.runs))
}

spec fn Galley.keeps_order(self, was: Galley) -> Bool {
  if was.is_in_order() { @is_in_order() }
}

proof fn blanks_have_no_words(runs: [Run]) {
  claim if layout.shows_nothing(runs) { words_in(layout.without_gaps(runs)).size == 0 }

  if runs.last() is some(last) {
    blanks_have_no_words(runs[..runs.size - 1])
    if last.text.is_blank() { wording.wordless_ends([], last.text) }
  }
}

proof fn numbers_have_ended(runs: [Run]) {
  require are_numbers_spaced(runs)
  require every run in runs { run.role is :label | :gap or run.text.is_blank() }

  spec words = words_in(layout.without_gaps(runs))
  claim ended(words) == words

  if runs.last() is some(last) {
    earlier = words_in(layout.without_gaps(runs[..runs.size - 1]))
    numbers_have_ended(runs[..runs.size - 1])
    if last.role == :label { wording.tail_is_cut(earlier, last.text, last.text.size - 1) }
  }
}

proof fn number_keeps_words(words: [Int], text: Str, found: Numbered) {
  require ended(words) == words, numbering.has_words_of(found, text)

  spec label = found.number.bytes + " ".bytes
  claim with_text(words, text) == with_text(with_text(words, label), found.wording)

  wording.earlier_words_stay(words, [], text)
  wording.earlier_words_stay(words, [], label)
  wording.earlier_words_stay(words, with_text([], label), found.wording)
}
