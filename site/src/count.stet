// The count of one reading's provisions, and where its references lead.
import ./citations { Cited, cited_in }
import ./directory { Directory }
import ./draft { Draft, Token }
import ./labels { numbered_by }
import ./layout
import ./numerals { with_article_number, with_label_number }
import ./openings { LostOpening, with_restarts }
import ./outline { Outline, outline_of }
import ./presence { Presence }
import ./prose { Paragraph, Run }

type Flaw = removed | ambiguous | undecided

// What a reference says in a reading, or else why it can't be followed.
type Followed = reads(Text) | flawed(Flaw)

// The two outlines have the same places, under the source's numbers and under the reading's.
pub type Count {
  typed: Outline,
  shown: Outline,
  presences: List<Presence>,
  in_source: Directory,
  as_typed: Directory,
  as_shown: Directory,
}

pub fn Count.new(
  draft: Draft,
  take presences: List<Presence>,
  lost: [LostOpening],
  renumbers: Bool,
) -> Count {
  typed = outline_of(with_restarts(draft.provisions, lost), at => presences[at] != :removed)
  shown = if renumbers { typed.renumbered() } else { typed }
  Count {
    in_source: Directory(draft.outline),
    as_typed: Directory(typed),
    as_shown: Directory(shown),
    typed,
    shown,
    presences,
  }
}

// Gives a number or a reference the text that it has in this count.
pub fn Count.applied_to(self, run: Run, draft: Draft) -> Run {
  claim layout.has_same_role(result, run)

  match run.role {
    :label | :article => @renumbered(run, draft)
    :reference(at) => match @follow(draft.tokens[at], run.text, draft) {
      :reads(text) => Run { ..run, text }
      :flawed(flaw) => {
        typed = draft.tokens[at].wording().words().list().join(" ")
        Run { ..run, role: :flawed(at), text: "[{flaw.name}: {typed}]" }
      }
    }
    else => run
  }
}

fn Count.renumbered(self, run: Run, draft: Draft) -> Run {
  place = @typed.place(numbered_by(run, draft) else return run)
  (was, number) = (@typed.places[place].number, @shown.places[place].number)
  if number == was { return run }
  text = if run.role == :article {
    with_article_number(run.text, number)
  } else {
    with_label_number(run.text, number)
  }

  is_item = @typed.places[place].level is :letter | :roman
  Run { ..run, text, was: if is_item { "({was})" } else { was } }
}

// `words` are the reference's, once they've been tidied.
fn Count.follow(self, reference: Token, words: Str, draft: Draft) -> Followed {
  // Each number that's shown leads to one place, which can be seen, and is the one that was named.
  claim if result is :reads(text) {
    cited_in(words) is some(typed_numbers)
      and cited_in(text) is some(shown_numbers)
      and shown_numbers.size == typed_numbers.size
      and every at, number in shown_numbers {
        found = @as_shown.find(@shown, @typed.place_at(reference, draft), number.path)
        found.size == 1
          and found == @named_by(typed_numbers[at], reference, draft)
          and any provision in @typed.places[found[0]].provisions {
            @presences.get(provision) is some(:shown)
          }
      }
  }

  cited = cited_in(words) else panic("a malformed reference is a mistake")
  named = cited.map(it => @named_by(it, reference, draft))
  if named.any(it => it.is_empty()) { return :flawed(:removed) }
  from = @typed.place_at(reference, draft)
  if named.any(it => it.size > 1) or found_by(cited, @as_typed, @typed, from) != named {
    return :flawed(:ambiguous)
  }

  if named.any(it => not @is_shown(it[0])) { return :flawed(:undecided) }

  // Two numbers that were typed apart can become one, as under two titles.
  rewritten = @rewritten(words, cited, named)
  recited = cited_in(rewritten) else return :flawed(:ambiguous)
  if found_by(recited, @as_shown, @shown, from) != named { return :flawed(:ambiguous) }

  :reads(rewritten)
}

// The places that this reading has for the provisions that a number named in the source. Two are
// enough to make it ambiguous.
fn Count.named_by(self, cited: Cited, reference: Token, draft: Draft) -> List<Int> {
  var places = List<Int>()
  from = draft.outline.place_at(reference, draft)
  for in_source in @in_source.find(draft.outline, from, cited.path) {
    for provision in draft.outline.places[in_source].provisions {
      if @typed.place_of[provision] is some(place) and not places.has(place) { places.push(place) }
      if places.size > 1 { return places }
    }
  }

  places
}

fn found_by(cited: [Cited], directory: Directory, outline: Outline, from: Int) -> List<List<Int>> {
  cited.map(it => directory.find(outline, from, it.path))
}

fn Count.is_shown(self, place: Int) -> Bool {
  @typed.places[place].provisions.any(it => @presences[it] == :shown)
}

fn Count.rewritten(self, words: Str, cited: [Cited], named: [List<Int>]) -> Text {
  var text = "", copied = 0
  for at, number in cited {
    place = named[at][0]
    if @shown.places[place].number == @typed.places[place].number { continue }
    text.add(words[copied..number.span.start])
    text.add(@shown.places[place].number)
    copied = number.span.end
  }

  text + words[copied..]
}

// A flawed reference as it reads, with its token and its place in the source.
pub data FlawedReference { key token: Int, text: Text, address: Text }

pub fn flawed_references(paragraphs: [Paragraph], draft: Draft) -> List<FlawedReference> {
  var found = List<FlawedReference>()
  for paragraph in paragraphs {
    for run in paragraph.runs {
      :flawed(token) = run.role else continue
      address = draft.outline.address(draft.outline.place(run.provision))
      found.push(FlawedReference { token, text: run.text, address })
    }
  }

  found
}
