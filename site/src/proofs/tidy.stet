// What holds of a Mender between one run and the next.
part of tidy

spec fn Mender.words(self) -> [Int] {
  if @is_space_due { ended(words_in(@runs)) } else { words_in(@runs) }
}

spec fn has_ended(words: [Int]) -> Bool { ended(words) == words }

spec fn Mender.is_sound(self) -> Bool {
  are_legible(@runs) and if @runs.last() is some(run) { run.text.size > 0 }
}

spec fn Mender.ends_with_separator(self) -> Bool {
  @runs.last() is some(run)
    and any at in 0..run.text.size { wording.has_last_separator(run.text, at) }
}

// Whether only separators have been taken off `text` to leave `rest`, and the words that the mender
// had `before` are still there. If the last seems not to have ended, `rest` is about to end it.
spec fn Mender.has_mended(self, before: [Int], text: [u8], rest: [u8]) -> Bool {
  due = if rest.size == text.size { before } else { ended(before) }
  wording.is_stripped(text, rest)
    and (@words() == due or (ended(@words()) == due and begins_with_separator(rest)))
}

proof fn separator_ends_words(runs: [Run], at: Int) {
  require runs.size > 0

  spec text = runs[runs.size - 1].text

  require wording.has_last_separator(text, at)

  claim text.is_boundary(at)
  claim words_in(runs) == ended(with_text(words_in(runs[..runs.size - 1]), text.bytes[..at]))

  wording.tail_is_cut(words_in(runs[..runs.size - 1]), text, at)
}

// What `mend` has left of a run still has that run's words, once its spaces are closed up.
proof fn what_is_left_adds_words(mender: Mender, before: [Int], typed: Str, rest: Str) {
  require mender.has_mended(before, typed, rest), rest.size == 0 or not rest[0].is_space()

  spec closed = rest.word_list().join(" ")
  claim if rest.size == 0 {
    wording.adds_words(before, typed, mender.words())
  } else {
    closed.size > 0
      and wording.adds_words(
        before,
        typed,
        wording.spaced_as(rest, with_text(mender.words(), closed)),
      )
  }

  if rest.size == 0 {
    wording.wordless_ends(before, typed)
  } else {
    wording.closed_up_adds_words(before, typed, rest, closed)
    if begins_with_separator(closed) { wording.separator_comes_first(mender.words(), closed) }
  }
}

proof fn labels_are_not_marks(runs: [Run]) {
  claim marks_in(runs.filter(run => run.role == :label)).size == 0
  claim marks_in(runs.filter(run => run.role != :label)) == marks_in(runs)

  if runs.size > 0 { labels_are_not_marks(runs[..runs.size - 1]) }
}
