// What holds of a Galley between one token and the next.
part of typeset

spec fn Galley.marks(self) -> [Run] { all_marks(@done) + marks_in(@current.runs) }

spec fn Galley.is_legible(self) -> Bool {
  are_legible(@current.runs) and every paragraph in @done { are_legible(paragraph.runs) }
}

spec fn Galley.keeps_marks(self, was: Galley) -> Bool {
  if was.is_legible() { @is_legible() and @marks() == was.marks() }
}

proof fn labels_are_not_marks(runs: [Run]) {
  claim marks_in(runs.filter(run => run.role == :label)).size == 0
  claim marks_in(runs.filter(run => run.role != :label)) == marks_in(runs)

  if runs.size > 0 { labels_are_not_marks(runs[..runs.size - 1]) }
}

spec fn Galley.words(self) -> [Int] {
  layout.all_words(@done) + words_in(layout.without_gaps(@current.runs))
}

// Only the full draft has runs for "[" and "|", which may come before a number.
spec fn Galley.is_in_order(self) -> Bool {
  layout.has_number_first(@current.runs)
    and (every run in @current.runs { run.role is not :open | :bar })
    and every paragraph in @done { layout.has_number_first(paragraph.runs) }
}

spec fn Galley.keeps_order(self, was: Galley) -> Bool {
  if was.is_in_order() { @is_in_order() }
}

proof fn blanks_have_no_words(runs: [Run]) {
  claim if layout.shows_nothing(runs) { words_in(layout.without_gaps(runs)).size == 0 }

  if runs.last() is some(last) {
    blanks_have_no_words(runs[..runs.size - 1])
    if last.text.is_blank() { wording.wordless_ends([], last.text) }
  }
}

proof fn number_keeps_words(words: [Int], text: Str, found: Numbered) {
  require ended(words) == words, numbering.has_words_of(found, text)

  spec label = found.number.bytes + " ".bytes
  claim with_text(words, text) == with_text(with_text(words, label), found.wording)

  wording.earlier_words_stay(words, [], text)
  wording.earlier_words_stay(words, [], label)
  wording.earlier_words_stay(words, with_text([], label), found.wording)
}
