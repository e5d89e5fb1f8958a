// A reading as it's shown, copied and compared. Its references are made true or else marked, its
// lists are kept apart, and its numbers are made consecutive if that's wanted.
import ./count { Count }
import ./draft { Draft }
import ./layout
import ./numerals { with_article_number, with_label_number }
import ./openings { bracketed_openings, lost_openings, with_marks }
import ./presence { numbered_by, presences_in }
import ./prose { Paragraph, Run }
import ./reading { Reader, decide }
import ./typeset

// This is none if the draft has a mistake.
pub fn fair_copy(
  draft: Draft,
  reader: Reader,
  marks_open_points: Bool = true,
  renumbers: Bool = false,
) -> List<Paragraph>? {
  claim (result is none) == (draft.problems.size > 0)

  // Whatever the switch says, no wording or mark of the typeset reading is lost or moved, and all
  // that's added is lines that say "[opening removed]".
  claim if result is some(marked) {
    typeset.clean(draft, reader, marks_open_points) is some(typeset_reading)
      and any fair: List<Paragraph> {
        layout.adds_only_openings(marked, fair)
          and fair.size == typeset_reading.size
          and every at, paragraph in typeset_reading {
            layout.has_same_wording(fair[at], paragraph)
          }
      }
  }

  paragraphs = try typeset.clean(draft, reader, marks_open_points)
  openings = bracketed_openings(draft)
  has_references = draft.tokens.any(it => it.kind == :reference)
  if not renumbers and not has_references and openings.is_empty() { return paragraphs }
  presences = presences_in(paragraphs, draft, reader)
  lost = lost_openings(openings, paragraphs, presences, draft, decide(draft, reader))
  count = Count(draft, presences, Set.of(lost.map(it => it.item)), renumbers)
  fair =
    paragraphs.map(it => Paragraph { ..it, runs: it.runs.map(run => counted(run, count, draft)) })
  with_marks(fair, lost.filter(it => it.is_marked).map(it => it.opening), draft)
}

fn counted(run: Run, count: Count, draft: Draft) -> Run {
  claim layout.has_same_role(result, run)

  match run.role {
    :label | :article => renumbered(run, count, draft)
    :reference(at) => match count.follow(draft.tokens[at], run.text, draft) {
      :reads(text) => Run { ..run, text }
      :marked(flaw) => {
        typed = draft.tokens[at].wording().words().list().join(" ")
        Run { ..run, role: :marked(at), text: "[{flaw.name}: {typed}]" }
      }
    }
    else => run
  }
}

fn renumbered(run: Run, count: Count, draft: Draft) -> Run {
  place = count.typed.place(numbered_by(run, draft) else return run)
  (was, number) = (count.typed.places[place].number, count.shown.places[place].number)
  if number == was { return run }
  text = if run.role == :article {
    with_article_number(run.text, number)
  } else {
    with_label_number(run.text, number)
  }

  is_item = count.typed.places[place].level is :letter | :roman
  Run { ..run, text, was: if is_item { "({was})" } else { was } }
}

// A marked reference as it reads, with its token and its place in the source.
pub data Marked { key token: Int, text: Text, address: Text }

pub fn marked_in(paragraphs: [Paragraph], draft: Draft) -> List<Marked> {
  var found = List<Marked>()
  for paragraph in paragraphs {
    for run in paragraph.runs {
      :marked(token) = run.role else continue
      address = draft.outline.address(draft.outline.place(run.provision))
      found.push(Marked { token, text: run.text, address })
    }
  }

  found
}
