// Lays tokens out as paragraphs, either with all their brackets or as a clean reading.
import unicode
import ./closing { Plan, plans_for }
import ./draft { Branch, Draft, Lead, Token }
import ./endings { Ending, ending_of, has_only_conjunction, with_ending }
import ./layout
import ./numbering { Numbered, past_item, split_item, split_number }
import ./numerals { split_article }
import ./presence { vacant_numbers }
import ./prose {
  Paragraph, Run, all_marks, are_legible, is_mark, is_number_alone, marks_in, sets_off_a_number,
}
import ./provisions { Provision, follows_a_bracket, wording_after }
import ./reading { Part, Reader, clean_reading, decide }
import ./standing { has_lost }
import ./tidy { tidy }
import ./wording { ended, with_text, words_in }

part proofs/typeset

type Galley { done: List<Paragraph> = [], current: Paragraph = Paragraph {} }

pub fn full_draft(draft: Draft) -> List<Paragraph> {
  decided = decide(draft, :everyone)
  var galley = Galley {}
  for token in draft.tokens {
    if token.kind is :open(_) | :bar(_) and token.breaks_line() { galley.end_paragraph() }
    if token.kind == :heading and galley.has_body_text() { galley.end_paragraph() }
    match token.kind {
      :open(bracket) => galley.add(Run { role: :open, text: "[", bracket })
      :bar(bracket) => galley.add(Run { role: :bar, text: " | ", bracket })
      :close(bracket) => galley.add(Run { role: :close, text: "]", bracket })
      :tag(branch) => galley.add(Run { role: :tag(branch), text: "", bracket: branch.bracket })
      else => {
        is_struck =
          draft.problems.is_empty() and token.within.any(it => has_lost(draft, decided, it))
        galley.add_text(token, draft, is_struck: is_struck)
      }
    }
  }

  galley.finish()
}

// The brackets that a reading gets as far as, and leaves undecided.
pub spec fn open_points(parts: [Part]) -> [Int?] {
  parts
    .filter(part => part.token.kind is :open(_) and part.fate == :undecided)
    .map(part => part.token.marked_bracket())
}

// This is none if the draft has a mistake.
pub fn clean(draft: Draft, reader: Reader, marks_open_points: Bool = true) -> List<Paragraph>? {
  claim (result is none) == (draft.problems.size > 0)

  // Each undecided bracket has one mark, in order, and no other bracket has one.
  claim if result is some(paragraphs) and (marks_open_points or reader != :everyone) {
    clean_reading(draft, reader) is some(parts)
      and all_marks(paragraphs).map(it => it.bracket) == open_points(parts)
  }

  claim if result is some(paragraphs) {
    every run in all_marks(paragraphs) { is_mark(run.text) }
  }

  // The reading has the chosen words and no others. Only a number that's left alone is lost, and
  // only a paragraph's last conjunction is moved or dropped.
  spec mark = if reader != :everyone {
    "[undecided]"
  } else if marks_open_points {
    "[…]"
  } else {
    ""
  }

  claim if result is some(paragraphs) {
    clean_reading(draft, reader) is some(parts) and any untidied: List<Paragraph> {
      layout.lays_out(untidied, parts, draft, mark) and any open_ended: List<Paragraph> {
        layout.are_tidied(open_ended, untidied) and any unpruned: List<Paragraph> {
          layout.are_closed_up(unpruned, open_ended, open_ended)
            and layout.are_pruned(paragraphs, unpruned)
        }
      }
    }
  }

  // Only the agreed text can go without its marks.
  marker = match reader {
    :delegation(_) => some("[undecided]")
    :everyone => if marks_open_points { some("[…]") } else { none }
  }

  parts = try clean_reading(draft, reader)
  unclosed = all_tidied(laid_out(parts, draft, marker))
  paragraphs = closed_up(unclosed, plans_for(unclosed, draft, reader))
  pruned(paragraphs, vacant_numbers(paragraphs, draft, reader, marker is not none))
}

fn closed_up(paragraphs: [Paragraph], plans: Map<Int, Plan>) -> List<Paragraph> {
  claim all_marks(result) == all_marks(paragraphs)
  claim layout.are_closed_up(result, paragraphs, paragraphs)

  var kept = List<Paragraph>()
  for at, paragraph in paragraphs {
    invariant all_marks(kept) == all_marks(paragraphs[..at])
    invariant layout.are_closed_up(kept, paragraphs[..at], paragraphs)

    match plans.get(at) {
      none => kept.push(paragraph)
      some(plan) if plan.word_from is not none or not has_only_conjunction(paragraph) =>
        kept.push(as_planned(paragraph, plan, paragraphs))
      some(_) => if paragraph.style == :clause { kept.push(bare_number(paragraph)) }
    }
  }

  kept
}

fn as_planned(paragraph: Paragraph, plan: Plan, paragraphs: [Paragraph]) -> Paragraph {
  claim marks_in(result.runs) == marks_in(paragraph.runs)
  claim layout.is_reended(result, paragraph, paragraphs)

  from = plan.word_from else return with_ending(paragraph, Ending { mark: plan.mark }, none)
  ending = Ending { mark: plan.mark, word: ending_of(paragraphs[from]).word }
  with_ending(paragraph, ending, paragraphs[from].runs.last()?.bracket)
}

fn pruned(paragraphs: [Paragraph], vacant: Set<Int>) -> List<Paragraph> {
  proved require every at in vacant {
    0 <= at < paragraphs.size and layout.has_only_number(paragraphs[at])
  }

  claim all_marks(result) == all_marks(paragraphs)
  claim layout.are_pruned(result, paragraphs)

  var kept = List<Paragraph>()
  for at, paragraph in paragraphs {
    invariant all_marks(kept) == all_marks(paragraphs[..at])

    if vacant.has(at) { continue }
    is_bared = paragraph.has_removal and is_number_alone(paragraph)
    kept.push(if is_bared { without_loose_marks(paragraph) } else { paragraph })
  }

  kept
}

// The dash in "Article 5 –" has nothing left to lead to.
fn without_loose_marks(paragraph: Paragraph) -> Paragraph {
  proved require layout.has_only_number(paragraph)
  claim layout.is_cut_to_number(result, paragraph)

  number = paragraph.runs[0]
  (text, _) = unicode.split_suffix_where(number.text, it => it != '.' and sets_off_a_number(it))
  Paragraph { ..paragraph, runs: [Run { ..number, text }] }
}

fn laid_out(parts: [Part], draft: Draft, marker: Str?) -> List<Paragraph> {
  proved require if marker is some(text) { is_mark(text) }
  claim every paragraph in result { are_legible(paragraph.runs) }
  claim layout.lays_out(result, parts, draft, marker else "")
  claim if marker is not none {
    all_marks(result).map(it => it.bracket) == open_points(parts)
  }

  openings = opening_words(draft)
  worded = worded_brackets(parts)
  var galley = Galley {}
  for at, part in parts {
    invariant galley.is_legible() and galley.is_in_order()
    invariant galley.words() == layout.chosen_words(parts[..at], draft, marker else "")
    invariant if marker is not none {
      galley.marks().map(it => it.bracket) == open_points(parts[..at])
    }

    if draft.leads.get(part.token.start) is some(lead) { galley.add_lead(lead) }
    if part.token.kind is :open(_) | :close(_) { galley.add_padding(part.token) }
    if stand_in(part, marker, openings, worded) is some(run) { galley.add(run) }
    galley.add_text(part.token, draft, provision: draft.outline.provision_at(part.token, draft))
  }

  galley.finish()
}

// What takes the place of a bracket from which no wording was taken.
fn stand_in(part: Part, marker: Str?, openings: Map<Int, Text>, worded: Set<Int>) -> Run? {
  :open(bracket) = part.token.kind else return none
  match part.fate {
    :kept if worded.has(bracket) => none
    :undecided if marker is some(text) => Run { role: :undecided, text, bracket }
    else => Run { role: :gap, text: openings.get(bracket) else "", bracket }
  }
}

// The brackets from which something was taken. The "no text" alternative has only its tag.
fn worded_brackets(parts: [Part]) -> Set<Int> {
  var worded = Set<Int>()
  for part in parts {
    if part.token.kind is not :tag(_) and part.token.within.last() is some(branch) {
      worded.add(branch.bracket)
    }
  }

  worded
}

// How each bracket's wording begins, from after any number to at least its first word.
fn opening_words(draft: Draft) -> Map<Int, Text> {
  var openings = Map<Int, Text>(), is_line_empty = true
  for token in draft.tokens {
    if token.breaks_line() { is_line_empty = true }

    // An escape is passed over, so that "\[Sic\]" begins with its capital.
    if not token.is_wording() or token.kind == :escape { continue }
    opens_line = is_line_empty
    is_line_empty = opens_line and token.text.is_blank()
    if token.within.is_empty() { continue }
    words = match split_number(token.text, wording_after(token, draft)) {
      some(found) if found.style == :clause => past_item(found.wording)
      some(found) if found.style != :bullet or opens_line => found.wording
      else => token.wording()
    }

    for branch in token.within {
      edit opening = openings.get_or_insert(branch.bracket, "")
      if not opening.chars.any(unicode.is_word_char) { opening.add(words.trim_start()) }
    }
  }

  openings
}

fn all_tidied(paragraphs: [Paragraph]) -> List<Paragraph> {
  proved require every paragraph in paragraphs { are_legible(paragraph.runs) }
  claim all_marks(result) == all_marks(paragraphs)
  claim layout.are_tidied(result, paragraphs)

  var kept = List<Paragraph>()
  for at, paragraph in paragraphs {
    invariant all_marks(kept) == all_marks(paragraphs[..at])

    if tidied(paragraph) is some(found) {
      kept.push(found)
    } else if paragraph.style == :clause {
      kept.push(bare_number(paragraph))
    }
  }

  kept
}

// A clause's number on a line of its own, to head whatever is left under it.
fn bare_number(clause: Paragraph) -> Paragraph {
  number = clause.runs.filter(run => run.role == :label)[0]
  Paragraph { ..clause, has_removal: true, runs: [Run { ..number, text: number.text.trim_end() }] }
}

// A paragraph that has lost all its wording goes, and takes its number with it.
fn tidied(paragraph: Paragraph) -> Paragraph? {
  proved require are_legible(paragraph.runs)
  claim marks_in(result?.runs else []) == marks_in(paragraph.runs)
  claim if result is some(kept) {
    layout.is_tidied(kept, paragraph)
  } else {
    layout.is_emptied(paragraph)
  }

  label = paragraph.runs.filter(run => run.role == :label)
  body = tidy(paragraph.runs.filter(run => run.role != :label))
  proof labels_are_not_marks(paragraph.runs)
  has_removal = paragraph.runs.any(run => run.role == :gap)
  if body.is_empty() and has_removal { return none }
  Paragraph { ..paragraph, has_removal, runs: label + body }
}

fn Galley.add(edit self, take run: Run) {
  claim @marks() == (old self).marks() + marks_in([old run])
  claim if (old self).is_legible() and are_legible([old run]) { @is_legible() }
  claim @words()
    == if (old run).role == :gap {
      (old self).words()
    } else {
      with_text((old self).words(), (old run).text)
    }

  claim identical(@done, old @done) and identical(@current.runs, old @current.runs + [old run])

  proof wording.earlier_words_stay(
    layout.all_words(@done),
    words_in(layout.without_gaps(@current.runs)),
    run.text,
  )
  @current.runs.push(run)
}

fn Galley.add_lead(edit self, lead: Lead) {
  claim @keeps_marks(old self)
  claim @keeps_order(old self)
  claim @words() == ended((old self).words())

  proof wording.wordless_ends(@words(), " ")
  match lead {
    :space => @add(Run { role: :wording, text: " " })
    :new_paragraph => {
      // The paragraph before has lost the bracket, and may be left with only its number.
      @add(Run { role: :gap, text: "" })
      @end_paragraph()
    }
  }
}

// A blank just inside "[" or "]" counts as outside it, so it parts the words whichever is taken.
fn Galley.add_padding(edit self, token: Token) {
  proved require token.kind is :open(_) | :close(_)
  claim @keeps_marks(old self)
  claim @keeps_order(old self)
  claim @words()
    == if token.text.size > 1 or token.text.has('\n') {
      ended((old self).words())
    } else {
      (old self).words()
    }

  proof wording.wordless_ends(@words(), " ")
  if token.breaks_line() {
    @end_paragraph()
  } else if token.is_padded() {
    @add(Run { role: :wording, text: " " })
  }
}

fn Galley.add_text(
  edit self,
  token: Token,
  draft: Draft,
  is_struck: Bool = false,
  provision: Int = 0,
) {
  claim @keeps_marks(old self)
  claim @keeps_order(old self)
  claim if (old self).is_in_order() and token.kind is not :open(_) | :close(_) {
    @words() == layout.with_part((old self).words(), Part { token, fate: :kept }, "")
  }

  claim if token.kind is :open(_) | :close(_) { identical(self, old self) }

  run = Run {
    role: :wording,
    text: token.wording(),
    bracket: token.within.last()?.bracket,
    is_struck,
    provision,
  }

  match token.kind {
    :words if @is_at_start() and not follows_a_bracket(token, draft) =>
      @add_first_words(run, wording_after(token, draft))
    :words if @begins_article(token, draft.provisions[provision]) => @add_article(run)
    :words | :escape | :mistake => @add(run)
    :reference => {
      at = draft.tokens.partition_point(it => it.start < token.start)
      @add(Run { ..run, role: :reference(at) })
    }
    :line_break => @end_paragraph()
    :heading => {
      @current.style = if token.text.trim() == "#" { :title } else { :heading }
      @current.heading = provision
    }
    :roll_call | :open(_) | :bar(_) | :close(_) | :tag(_) => {}
  }
}

// Whether the paragraph has nothing yet, or only a clause's number.
fn Galley.is_at_start(self) -> Bool {
  @current.style is :plain | :clause
    and @current.runs.all(run => run.role is :open | :bar | :gap | :label or run.text.is_blank())
    and @current.runs.count(run => run.role == :label) < 2
}

fn Galley.begins_article(self, token: Token, provision: Provision) -> Bool {
  provision.level == :article
    and provision.start == token.start
    and @current.runs.all(run => run.role == :gap or run.text.is_blank())
}

// The marks after the number go with it, so that tidying finds no seam before them.
fn Galley.add_article(edit self, words: Run) {
  proved require words.role == :wording
  claim @keeps_marks(old self)
  claim @keeps_order(old self)
  claim @words() == with_text((old self).words(), words.text)

  (_, after) = split_article(words.text) else panic("the source has an article here")
  (_, title) = unicode.split_prefix_where(after, sets_off_a_number)
  cut = words.text.size - title.size
  number = words.text[..cut]
  proof wording.text_cut(@words(), words.text, cut)
  @add(Run { ..words, role: :article, text: number })
  @add(Run { ..words, text: words.text[cut..] })
}

fn Galley.has_body_text(self) -> Bool {
  @current.style is not :title | :heading
    and @current.runs.any(run => run.role == :wording and not run.text.is_blank())
}

fn Galley.add_first_words(edit self, words: Run, following: Str) {
  proved require words.role == :wording
  claim @keeps_marks(old self)
  claim if (old self).awaits_number() {
    @is_in_order() and @words() == with_text((old self).words(), words.text)
  }

  var rest = words
  if @current.style == :plain and split_number(rest.text, following) is some(found) {
    @current.style = found.style
    rest = @add_number(rest, found)
  }

  if @current.style == :clause and split_item(rest.text) is some(found) {
    rest = @add_number(rest, found)
  }

  @add(rest)
}

// Returns what's left of the run.
fn Galley.add_number(edit self, words: Run, found: Numbered) -> Run {
  proved require words.role == :wording and numbering.has_words_of(found, words.text)
  claim @keeps_marks(old self) and result.role == :wording
  claim if (old self).awaits_number() {
    @awaits_number()
      and with_text(@words(), result.text) == with_text((old self).words(), words.text)
  }

  proof if @awaits_number() {
    numbers_have_ended(@current.runs)
    number_keeps_words(@words(), words.text, found)
  }

  @add(Run { ..words, role: :label, text: "{found.number} " })
  Run { ..words, text: found.wording }
}

fn Galley.end_paragraph(edit self) {
  claim @keeps_marks(old self)
  claim @keeps_order(old self)
  claim @words() == ended((old self).words()) and @current.runs.is_empty()

  last = replace(edit @current, Paragraph {})
  proof blanks_have_no_words(last.runs)
  if last.runs.any(run => not run.text.is_blank()) { @done.push(last) }
}

fn Galley.finish(take self) -> List<Paragraph> {
  @end_paragraph()
  @done
}

// Each alternative that has text, on one line, for lists. A bracket inside it is cut down to "[…]".
pub fn excerpts(draft: Draft) -> Map<Branch, Text> {
  var found = Map<Branch, Text>()
  for token in draft.tokens {
    if token.kind is :tag(_) { continue }
    edit excerpt = found.get_or_insert(token.within.last() else continue, "")
    match token.kind {
      :line_break => excerpt.add(" ¶ ")
      :open(_) => excerpt.add("[…]")
      else => if token.is_wording() { excerpt.add(token.wording()) }
    }
  }

  found
}
