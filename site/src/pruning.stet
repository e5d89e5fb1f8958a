// Drops the clauses and articles that a reading has left with only a number, unless that still
// heads something.
import unicode
import ./characters { is_only_separators }
import ./draft { Draft }
import ./labels { numbered_by }
import ./layout
import ./numbering { sets_off_a_number }
import ./presence { absences_in, add_owners }
import ./prose { Paragraph, Run, all_marks }
import ./reading { Reader }

pub fn pruned(
  paragraphs: [Paragraph],
  draft: Draft,
  reader: Reader,
  shows_marks: Bool,
) -> List<Paragraph> {
  claim all_marks(result) == all_marks(paragraphs)
  claim layout.are_pruned(result, paragraphs)

  vacant = vacant_numbers(paragraphs, draft, reader, shows_marks)
  var kept = List<Paragraph>()
  for at, paragraph in paragraphs {
    invariant all_marks(kept) == all_marks(paragraphs[..at])

    if vacant.has(at) { continue }
    is_bared = paragraph.has_removal and is_number_alone(paragraph)
    kept.push(if is_bared { without_loose_punctuation(paragraph) } else { paragraph })
  }

  kept
}

// The dash in "Article 5 –" has nothing left to lead to.
fn without_loose_punctuation(paragraph: Paragraph) -> Paragraph {
  proved require layout.has_only_number(paragraph)
  claim layout.is_cut_to_number(result, paragraph)

  number = paragraph.runs[0]
  (text, _) = unicode.split_suffix_where(number.text, it => it != '.' and sets_off_a_number(it))
  Paragraph { ..paragraph, runs: [Run { ..number, text }] }
}

// The positions of the paragraphs that removals have left with only a number, and with nothing of
// their own under them.
fn vacant_numbers(
  paragraphs: [Paragraph],
  draft: Draft,
  reader: Reader,
  shows_marks: Bool,
) -> Set<Int> {
  claim every at in result {
    0 <= at < paragraphs.size and layout.has_only_number(paragraphs[at])
  }

  var vacant = Set<Int>(), occupied = Set<Int>()
  if not paragraphs.any(is_number_alone) { return vacant }
  absences = absences_in(draft, reader)
  for at, paragraph in reverse paragraphs {
    if is_number_alone(paragraph) and numbered_by(paragraph.runs[0], draft) is some(provision) {
      place = draft.outline.place(provision)
      is_open = absences.undecided.has(place)
      has_lost = paragraph.has_removal or is_open or absences.removed.has(place)
      if has_lost and not occupied.has(place) and not (is_open and shows_marks) {
        vacant.add(at)
        continue
      }
    }

    for run in paragraph.runs { add_owners(edit occupied, draft, run.provision) }
  }

  vacant
}

// Whether a tidied paragraph is just a clause's or an article's number, and its punctuation.
fn is_number_alone(paragraph: Paragraph) -> Bool {
  claim if result { layout.has_only_number(paragraph) }

  first = paragraph.runs.first() else return false
  (first.role == :article or (first.role == :label and paragraph.style == :clause))
    and paragraph.runs[1..].all(run => {
      run.role == :wording
        and is_only_separators(run.text)
        and run.text.chars.all(sets_off_a_number)
    })
}
