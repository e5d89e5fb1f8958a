// Lays tokens out as paragraphs, as a clean reading.
import unicode
import ./closing { Plan, plans_for }
import ./draft { Draft }
import ./endings { Ending, ending_of, has_only_conjunction, with_ending }
import ./galley { Galley }
import ./layout
import ./numbering { past_item, split_number }
import ./presence { vacant_numbers }
import ./prose {
  Paragraph, Run, all_marks, are_legible, is_mark, is_number_alone, marks_in, sets_off_a_number,
}
import ./provisions { wording_after }
import ./reading { Part, Reader, clean_reading }
import ./tidy { tidy }

// The brackets that a reading gets as far as, and leaves undecided.
pub spec fn open_points(parts: [Part]) -> [Int?] {
  parts
    .filter(part => part.token.kind is :open(_) and part.fate == :undecided)
    .map(part => part.token.marked_bracket())
}

// This is none if the draft has a mistake.
pub fn clean(draft: Draft, reader: Reader, marks_open_points: Bool = true) -> List<Paragraph>? {
  claim (result is none) == (draft.problems.size > 0)

  // Each undecided bracket has one mark, in order, and no other bracket has one.
  claim if result is some(paragraphs) and (marks_open_points or reader != :everyone) {
    clean_reading(draft, reader) is some(parts)
      and all_marks(paragraphs).map(it => it.bracket) == open_points(parts)
  }

  claim if result is some(paragraphs) {
    every run in all_marks(paragraphs) { is_mark(run.text) }
  }

  // The reading has the chosen words and no others. Only a number that's left alone is lost, and
  // only a paragraph's last conjunction is moved or dropped.
  spec mark = if reader != :everyone {
    "[undecided]"
  } else if marks_open_points {
    "[…]"
  } else {
    ""
  }

  claim if result is some(paragraphs) {
    clean_reading(draft, reader) is some(parts) and any untidied: List<Paragraph> {
      layout.lays_out(untidied, parts, draft, mark) and any open_ended: List<Paragraph> {
        layout.are_tidied(open_ended, untidied) and any unpruned: List<Paragraph> {
          layout.are_closed_up(unpruned, open_ended, open_ended)
            and layout.are_pruned(paragraphs, unpruned)
        }
      }
    }
  }

  // Only the agreed text can go without its marks.
  marker = match reader {
    :delegation(_) => some("[undecided]")
    :everyone => if marks_open_points { some("[…]") } else { none }
  }

  parts = try clean_reading(draft, reader)
  unclosed = all_tidied(laid_out(parts, draft, marker))
  paragraphs = closed_up(unclosed, plans_for(unclosed, draft, reader))
  pruned(paragraphs, vacant_numbers(paragraphs, draft, reader, marker is not none))
}

fn closed_up(paragraphs: [Paragraph], plans: Map<Int, Plan>) -> List<Paragraph> {
  claim all_marks(result) == all_marks(paragraphs)
  claim layout.are_closed_up(result, paragraphs, paragraphs)

  var kept = List<Paragraph>()
  for at, paragraph in paragraphs {
    invariant all_marks(kept) == all_marks(paragraphs[..at])
    invariant layout.are_closed_up(kept, paragraphs[..at], paragraphs)

    match plans.get(at) {
      none => kept.push(paragraph)
      some(plan) if plan.word_from is not none or not has_only_conjunction(paragraph) =>
        kept.push(as_planned(paragraph, plan, paragraphs))
      some(_) => if paragraph.style == :clause { kept.push(bare_number(paragraph)) }
    }
  }

  kept
}

fn as_planned(paragraph: Paragraph, plan: Plan, paragraphs: [Paragraph]) -> Paragraph {
  claim marks_in(result.runs) == marks_in(paragraph.runs)
  claim layout.is_reended(result, paragraph, paragraphs)

  from = plan.word_from else return with_ending(paragraph, Ending { mark: plan.mark }, none)
  ending = Ending { mark: plan.mark, word: ending_of(paragraphs[from]).word }
  with_ending(paragraph, ending, paragraphs[from].runs.last()?.bracket)
}

fn pruned(paragraphs: [Paragraph], vacant: Set<Int>) -> List<Paragraph> {
  proved require every at in vacant {
    0 <= at < paragraphs.size and layout.has_only_number(paragraphs[at])
  }

  claim all_marks(result) == all_marks(paragraphs)
  claim layout.are_pruned(result, paragraphs)

  var kept = List<Paragraph>()
  for at, paragraph in paragraphs {
    invariant all_marks(kept) == all_marks(paragraphs[..at])

    if vacant.has(at) { continue }
    is_bared = paragraph.has_removal and is_number_alone(paragraph)
    kept.push(if is_bared { without_loose_marks(paragraph) } else { paragraph })
  }

  kept
}

// The dash in "Article 5 –" has nothing left to lead to.
fn without_loose_marks(paragraph: Paragraph) -> Paragraph {
  proved require layout.has_only_number(paragraph)
  claim layout.is_cut_to_number(result, paragraph)

  number = paragraph.runs[0]
  (text, _) = unicode.split_suffix_where(number.text, it => it != '.' and sets_off_a_number(it))
  Paragraph { ..paragraph, runs: [Run { ..number, text }] }
}

fn laid_out(parts: [Part], draft: Draft, marker: Str?) -> List<Paragraph> {
  proved require if marker is some(text) { is_mark(text) }
  claim every paragraph in result { are_legible(paragraph.runs) }
  claim layout.lays_out(result, parts, draft, marker else "")
  claim if marker is not none {
    all_marks(result).map(it => it.bracket) == open_points(parts)
  }

  openings = opening_words(draft)
  worded = worded_brackets(parts)
  var galley = Galley()
  for at, part in parts {
    invariant galley.is_legible() and galley.is_in_order()
    invariant galley.words() == layout.chosen_words(parts[..at], draft, marker else "")
    invariant if marker is not none {
      galley.marks().map(it => it.bracket) == open_points(parts[..at])
    }

    if draft.leads.get(part.token.start) is some(lead) { galley.add_lead(lead) }
    if part.token.kind is :open(_) | :close(_) { galley.add_padding(part.token) }
    if stand_in(part, marker, openings, worded) is some(run) { galley.add(run) }
    galley.add_text(part.token, draft, provision: draft.outline.provision_at(part.token, draft))
  }

  galley.finish()
}

// What takes the place of a bracket from which no wording was taken.
fn stand_in(part: Part, marker: Str?, openings: Map<Int, Text>, worded: Set<Int>) -> Run? {
  :open(bracket) = part.token.kind else return none
  match part.fate {
    :kept if worded.has(bracket) => none
    :undecided if marker is some(text) => Run { role: :undecided, text, bracket }
    else => Run { role: :gap, text: openings.get(bracket) else "", bracket }
  }
}

// The brackets from which something was taken. The "no text" alternative has only its tag.
fn worded_brackets(parts: [Part]) -> Set<Int> {
  var worded = Set<Int>()
  for part in parts {
    if part.token.kind is not :tag(_) and part.token.within.last() is some(branch) {
      worded.add(branch.bracket)
    }
  }

  worded
}

// How each bracket's wording begins, from after any number to at least its first word.
fn opening_words(draft: Draft) -> Map<Int, Text> {
  var openings = Map<Int, Text>(), is_line_empty = true
  for token in draft.tokens {
    if token.breaks_line() { is_line_empty = true }

    // An escape is passed over, so that "\[Sic\]" begins with its capital.
    if not token.is_wording() or token.kind == :escape { continue }
    opens_line = is_line_empty
    is_line_empty = opens_line and token.text.is_blank()
    if token.within.is_empty() { continue }
    words = match split_number(token.text, wording_after(token, draft)) {
      some(found) if found.style == :clause => past_item(found.wording)
      some(found) if found.style != :bullet or opens_line => found.wording
      else => token.wording()
    }

    for branch in token.within {
      edit opening = openings.get_or_insert(branch.bracket, "")
      if not opening.chars.any(unicode.is_word_char) { opening.add(words.trim_start()) }
    }
  }

  openings
}

fn all_tidied(paragraphs: [Paragraph]) -> List<Paragraph> {
  proved require every paragraph in paragraphs { are_legible(paragraph.runs) }
  claim all_marks(result) == all_marks(paragraphs)
  claim layout.are_tidied(result, paragraphs)

  var kept = List<Paragraph>()
  for at, paragraph in paragraphs {
    invariant all_marks(kept) == all_marks(paragraphs[..at])

    if tidied(paragraph) is some(found) {
      kept.push(found)
    } else if paragraph.style == :clause {
      kept.push(bare_number(paragraph))
    }
  }

  kept
}

// A clause's number on a line of its own, to head whatever is left under it.
fn bare_number(clause: Paragraph) -> Paragraph {
  number = clause.runs.filter(run => run.role == :label)[0]
  Paragraph { ..clause, has_removal: true, runs: [Run { ..number, text: number.text.trim_end() }] }
}

// A paragraph that has lost all its wording goes, and takes its number with it.
fn tidied(paragraph: Paragraph) -> Paragraph? {
  proved require are_legible(paragraph.runs)
  claim marks_in(result?.runs else []) == marks_in(paragraph.runs)
  claim if result is some(kept) {
    layout.is_tidied(kept, paragraph)
  } else {
    layout.is_emptied(paragraph)
  }

  label = paragraph.runs.filter(run => run.role == :label)
  body = tidy(paragraph.runs.filter(run => run.role != :label))
  proof labels_are_not_marks(paragraph.runs)
  has_removal = paragraph.runs.any(run => run.role == :gap)
  if body.is_empty() and has_removal { return none }
  Paragraph { ..paragraph, has_removal, runs: label + body }
}

proof fn labels_are_not_marks(runs: [Run]) {
  claim marks_in(runs.filter(run => run.role == :label)).size == 0
  claim marks_in(runs.filter(run => run.role != :label)) == marks_in(runs)

  if runs.size > 0 { labels_are_not_marks(runs[..runs.size - 1]) }
}
