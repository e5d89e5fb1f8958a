// A reading as it's shown, copied and compared. Its references are made true or else marked, and
// its numbers are made consecutive if that's wanted.
import ./count { Count }
import ./draft { Draft }
import ./layout
import ./numerals { with_article_number, with_label_number }
import ./presence { numbered_by, presences_in }
import ./prose { Paragraph, Run }
import ./reading { Reader }
import ./typeset

// This is none if the draft has a mistake.
pub fn fair_copy(
  draft: Draft,
  reader: Reader,
  marks_open_points: Bool = true,
  renumbers: Bool = false,
) -> List<Paragraph>? {
  claim (result is none) == (draft.problems.size > 0)

  // Whatever the switch says, no wording or mark of the typeset reading is lost, added or moved.
  claim if result is some(fair) {
    typeset.clean(draft, reader, marks_open_points) is some(typeset_reading)
      and fair.size == typeset_reading.size
      and every at, paragraph in typeset_reading { layout.has_same_wording(fair[at], paragraph) }
  }

  paragraphs = try typeset.clean(draft, reader, marks_open_points)
  if not renumbers and not draft.tokens.any(it => it.kind == :reference) { return paragraphs }
  count = Count(draft, presences_in(paragraphs, draft, reader), renumbers)
  paragraphs.map(it => Paragraph { ..it, runs: it.runs.map(run => counted(run, count, draft)) })
}

fn counted(run: Run, count: Count, draft: Draft) -> Run {
  claim layout.has_same_role(result, run)

  match run.role {
    :label | :article => renumbered(run, count, draft)
    :reference(at) => match count.follow(draft.tokens[at], run.text, draft) {
      :reads(text) => Run { ..run, text }
      :marked(flaw) => {
        typed = draft.tokens[at].wording().words().list().join(" ")
        Run { ..run, role: :marked(at), text: "[{flaw.name}: {typed}]" }
      }
    }
    else => run
  }
}

fn renumbered(run: Run, count: Count, draft: Draft) -> Run {
  place = count.typed.place(numbered_by(run, draft) else return run)
  (was, number) = (count.typed.places[place].number, count.shown.places[place].number)
  if number == was { return run }
  text = if run.role == :article {
    with_article_number(run.text, number)
  } else {
    with_label_number(run.text, number)
  }

  is_item = count.typed.places[place].level is :letter | :roman
  Run { ..run, text, was: if is_item { "({was})" } else { was } }
}

// A marked reference as it reads, with its token and its place in the source.
pub data Marked { key token: Int, text: Text, address: Text }

pub fn marked_in(paragraphs: [Paragraph], draft: Draft) -> List<Marked> {
  var found = List<Marked>()
  for paragraph in paragraphs {
    for run in paragraph.runs {
      :marked(token) = run.role else continue
      address = draft.outline.address(draft.outline.place(run.provision))
      found.push(Marked { token, text: run.text, address })
    }
  }

  found
}
