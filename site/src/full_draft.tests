import ./helpers { Stroke, alba, draft_of, nets, read, strung, styled, text_of, words_of }
import ./pipeline { mended_reading }
import ./prose { plain_text }

test "the full draft keeps every alternative, even with a mistake" {
  expect plain_text(full_draft(draft_of(nets)))
    == "Nets [shall | may] be marked[, if [over 2 km] long,] at sea."
  expect plain_text(full_draft(draft_of("a ] b [c"))) == "a ] b [c"
}

test "headings, clauses and items are recognized, and escapes are read" {
  paragraphs = full_draft(draft_of("# T\n\n## H\n1. C\n(iii) I\n2.5 km \\[sic\\]"))
  expect styled(paragraphs)
    == ["title: T", "heading: H", "clause: 1. C", "item: (iii) I", "plain: 2.5 km [sic]"]
}

fn struck_words(text: Str) -> List<Text> {
  runs = full_draft(draft_of(text)).flat_map(it => it.runs)
  runs.filter(run => run.is_struck).flat_map(run => words_of(run.text))
}

test "wording is only struck out of a sound draft, and only if no reading has it" (
  strokes: List<Stroke>,
) {
  text = text_of(strokes)
  wanted = ["A", "B", "C"].flat_map(code => words_of(read(text, :delegation(code))))
  expect not struck_words(text).any(word => wanted.has(word))
  for mistake in ["[", "]", "|", `{`, `[{+Z}]`, "@A Again"] {
    expect struck_words("{mistake}\n{text}").is_empty()
  }
}

const scraps: List<Text> = [
  "[",
  "]",
  "|",
  `{+A}`,
  `{-A -B -C}`,
  `{`,
  `\`,
  "# ",
  "(a) ",
  "\n",
  " ",
  ",",
  "é",
  "@",
  "<",
  "<subparagraph (a)>",
  "## Article 1",
]

test "whatever is typed can be shown, and reads cleanly unless it has a mistake" (picks: List<u8>) {
  draft = draft_of(strung(scraps, picks))
  expect full_draft(draft).sum(it => it.runs.count(run => run.role == :open)) == draft.brackets.size
  expect (mended_reading(draft, alba) is not none) == draft.problems.is_empty()
}
