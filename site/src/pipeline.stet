// The steps from a draft to its agreed text or a delegation's clean reading, which are both called
// readings. `reading_for_page` takes them all, and `mended_reading` the first five:
//
// 1. reading.stet chooses the tokens.
// 2. typeset.stet lays them out as paragraphs.
// 3. tidy.stet mends the spaces, punctuation and capitals.
// 4. closing.stet closes up the lists that have lost items.
// 5. pruning.stet drops the numbers that head nothing.
// 6. count.stet renumbers, if that's wanted, and makes each reference true or says why it can't.
// 7. openings.stet puts a notice between two lists that have lost the line between them.
import ./closing { closed_up }
import ./count { Count }
import ./draft { Draft }
import ./layout { open_points }
import ./openings { bracketed_openings, lost_openings, with_notices }
import ./presence { presences_in }
import ./prose { Paragraph, all_marks, is_mark }
import ./pruning { pruned }
import ./reading { Reader, chosen_parts, decide }
import ./tidy { all_tidied }
import ./typeset { laid_out }

// A reading as the page shows, copies, prints and compares it. It's none if the draft has a
// mistake.
pub fn reading_for_page(
  draft: Draft,
  reader: Reader,
  marks_open_points: Bool = true,
  renumbers: Bool = false,
) -> List<Paragraph>? {
  claim (result is none) == (draft.problems.size > 0)

  // Whatever the switch says, no wording or mark of the mended reading is lost or moved, and all
  // that's added is lines that say "[opening removed]".
  claim if result is some(shown) {
    mended_reading(draft, reader, marks_open_points) is some(mended)
      and any counted: List<Paragraph> {
        layout.adds_only_openings(shown, counted)
          and counted.size == mended.size
          and every at, paragraph in mended { layout.has_same_wording(counted[at], paragraph) }
      }
  }

  paragraphs = try mended_reading(draft, reader, marks_open_points)
  openings = bracketed_openings(draft)
  has_references = draft.tokens.any(it => it.kind == :reference)
  if not renumbers and not has_references and openings.is_empty() { return paragraphs }
  presences = presences_in(paragraphs, draft, reader)
  lost = lost_openings(openings, paragraphs, presences, draft, decide(draft, reader))
  count = Count(draft, presences, lost, renumbers)
  counted =
    paragraphs.map(it => Paragraph { ..it, runs: it.runs.map(run => count.applied_to(run, draft)) })
  with_notices(counted, lost.filter(it => it.needs_notice).map(it => it.opening), draft)
}

// A reading's finished wording, with its numbers and references still as they were typed. It's
// none if the draft has a mistake.
pub fn mended_reading(
  draft: Draft,
  reader: Reader,
  marks_open_points: Bool = true,
) -> List<Paragraph>? {
  claim (result is none) == (draft.problems.size > 0)

  // Each undecided bracket has one mark, in order, and no other bracket has one.
  claim if result is some(paragraphs) and (marks_open_points or reader != :everyone) {
    chosen_parts(draft, reader) is some(parts)
      and all_marks(paragraphs).map(it => it.bracket) == open_points(parts)
  }

  claim if result is some(paragraphs) {
    every run in all_marks(paragraphs) { is_mark(run.text) }
  }

  // The reading has the chosen words and no others. Only a number that's left alone is lost, and
  // only a paragraph's last conjunction is moved or dropped.
  spec mark = if reader != :everyone {
    "[undecided]"
  } else if marks_open_points {
    "[…]"
  } else {
    ""
  }

  claim if result is some(paragraphs) {
    chosen_parts(draft, reader) is some(parts) and any untidied: List<Paragraph> {
      layout.lays_out(untidied, parts, draft, mark) and any open_ended: List<Paragraph> {
        layout.are_tidied(open_ended, untidied) and any unpruned: List<Paragraph> {
          layout.are_closed_up(unpruned, open_ended, open_ended)
            and layout.are_pruned(paragraphs, unpruned)
        }
      }
    }
  }

  // Only the agreed text can go without its marks.
  marker = match reader {
    :delegation(_) => some("[undecided]")
    :everyone => if marks_open_points { some("[…]") } else { none }
  }

  parts = try chosen_parts(draft, reader)
  typeset = laid_out(parts, draft, marker)
  tidied = all_tidied(typeset)
  closed = closed_up(tidied, draft, reader)
  pruned(closed, draft, reader, marker is not none)
}
