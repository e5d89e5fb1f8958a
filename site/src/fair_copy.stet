// A reading as it's shown, copied and compared, with its numbers made consecutive if that's wanted.
import ./draft { Draft }
import ./numerals { with_article_number, with_label_number }
import ./outline { Outline, outline_of }
import ./presence { Presence, numbered_by, presences_in }
import ./prose { Paragraph, Run }
import ./reading { Reader }
import ./typeset

// The provisions that have a place in one reading.
type Count { presences: List<Presence>, typed: Outline, shown: Outline }

// This is none if the draft has a mistake.
pub fn fair_copy(
  draft: Draft,
  reader: Reader,
  marks_open_points: Bool = true,
  renumbers: Bool = false,
) -> List<Paragraph>? {
  paragraphs = try typeset.clean(draft, reader, marks_open_points)
  if not renumbers { return paragraphs }
  count = Count(draft, presences_in(paragraphs, draft, reader), renumbers)
  paragraphs.map(it => Paragraph { ..it, runs: it.runs.map(run => count.applied_to(run, draft)) })
}

fn Count.new(draft: Draft, take presences: List<Presence>, renumbers: Bool) -> Count {
  typed = outline_of(draft.provisions, at => presences[at] != :removed)
  Count { presences, shown: if renumbers { typed.renumbered() } else { typed }, typed }
}

fn Count.applied_to(self, run: Run, draft: Draft) -> Run {
  place = @typed.place(numbered_by(run, draft) else return run)
  (was, number) = (@typed.places[place].number, @shown.places[place].number)
  if number == was { return run }
  text = if run.role == :article {
    with_article_number(run.text, number)
  } else {
    with_label_number(run.text, number)
  }

  is_item = @typed.places[place].level is :letter | :roman
  Run { ..run, text, was: if is_item { "({was})" } else { was } }
}
