// What holds of a Galley between one token and the next.
part of typeset

spec fn Galley.marks(self) -> [Run] { all_marks(@done) + marks_in(@current.runs) }

spec fn Galley.is_legible(self) -> Bool {
  are_legible(@current.runs) and every paragraph in @done { are_legible(paragraph.runs) }
}

spec fn Galley.keeps_marks(self, was: Galley) -> Bool {
  if was.is_legible() { @is_legible() and @marks() == was.marks() }
}

proof fn labels_are_not_marks(runs: [Run]) {
  claim marks_in(runs.filter(run => run.role == :label)).size == 0
  claim marks_in(runs.filter(run => run.role != :label)) == marks_in(runs)

  if runs.size > 0 { labels_are_not_marks(runs[..runs.size - 1]) }
}
