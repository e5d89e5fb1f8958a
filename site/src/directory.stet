// Finds the places in an outline that a reference's numbers lead to.
import ./citations { Division, Step, cited_in }
import ./draft { Draft, Problem }
import ./outline { Outline }
import ./provisions { Level }
import ./sequel { is_of_another }

// The places are listed by their parent and their number. Articles are also listed under no parent.
pub type Directory { places: Map<(Int?, Step), List<Int>> = Map() }

table division_of(level: Level) -> Division? {
  :article                  => :article
  :clause or :dotted_clause => :paragraph
  :letter or :roman         => :subparagraph
  else                      => none
}

pub fn Directory.new(outline: Outline) -> Directory {
  var directory = Directory {}
  for at, place in outline.places {
    step = Step { division: division_of(place.level) else continue, number: place.number }
    directory.places.get_or_insert((place.parent, step), []).push(at)
    if place.level == :article { directory.places.get_or_insert((none, step), []).push(at) }
  }

  directory
}

// Every place that `path` could mean to someone who reads it at the place `from`.
pub fn Directory.find(self, outline: Outline, from: Int, path: [Step]) -> List<Int> {
  first = path[0]
  var found = @under(outline.above(from, first.division.level), first)
  if found.is_empty() and first.division == :article { found = @under(none, first) }
  for step in path[1..] { found = found.flat_map(parent => @under(parent, step)) }
  found
}

fn Directory.under(self, parent: Int?, step: Step) -> List<Int> {
  @places.get((parent, step)) else []
}

// The references that are malformed or in two parts, or that name something which the source lacks.
pub fn faulty_references(draft: Draft) -> List<Problem> {
  var problems = List<Problem>()
  if not draft.tokens.any(it => it.kind == :reference) { return problems }
  directory = Directory(draft.outline)
  for at, token in draft.tokens {
    if token.kind != :reference { continue }
    from = draft.outline.place_at(token, draft)
    message = match cited_in(token.wording()) {
      none => `Write a reference as in <Article 5, paragraph 2(b)>, or type \< for a plain <.`
      some(cited) if cited[0].path[0].division != :article and is_of_another(draft, at) =>
        "Write it as one reference, as in <paragraph 2 of Article 2> or <paragraph 2(b)>."
      some(cited) if cited.any(it => directory.find(draft.outline, from, it.path).is_empty()) =>
        "This reference names something that the source lacks."
      else => continue
    }

    problems.push(Problem { span: token.span(), message })
  }

  problems
}
