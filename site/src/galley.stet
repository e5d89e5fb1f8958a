// Collects tokens into paragraphs, and sets their numbers apart. The full draft and the readings
// both use it.
import unicode
import ./draft { Draft, Lead, Token }
import ./labels { Labels, Spot, are_cut_from, labels_of }
import ./layout
import ./numbering { Numbered, sets_off_a_number }
import ./numerals { split_article }
import ./prose { Paragraph, Run, all_marks, are_legible, marks_in }
import ./provisions { Provision }
import ./reading { Part }
import ./wording { ended, with_text, words_in }

part proofs/galley

pub type Galley { done: List<Paragraph> = [], current: Paragraph = Paragraph {} }

pub fn Galley.new() -> Galley { Galley {} }

pub fn Galley.add(edit self, take run: Run) {
  claim @marks() == (old self).marks() + marks_in([old run])
  claim if (old self).is_legible() and are_legible([old run]) { @is_legible() }
  claim @words()
    == if (old run).role == :gap {
      (old self).words()
    } else {
      with_text((old self).words(), (old run).text)
    }

  claim identical(@done, old @done) and identical(@current.runs, old @current.runs + [old run])

  proof wording.earlier_words_stay(
    layout.all_words(@done),
    words_in(layout.without_gaps(@current.runs)),
    run.text,
  )
  @current.runs.push(run)
}

pub fn Galley.add_lead(edit self, lead: Lead) {
  claim @keeps_marks(old self)
  claim @keeps_order(old self)
  claim @words() == ended((old self).words())

  proof wording.wordless_ends(@words(), " ")
  match lead {
    :space => @add(Run { role: :wording, text: " " })
    :new_paragraph => {
      // The paragraph before has lost the bracket, and may be left with only its number.
      @add(Run { role: :gap, text: "" })
      @end_paragraph()
    }
  }
}

// A blank just inside "[" or "]" counts as outside it, so it parts the words whichever is taken.
pub fn Galley.add_padding(edit self, token: Token) {
  proved require token.kind is :open(_) | :close(_)
  claim @keeps_marks(old self)
  claim @keeps_order(old self)
  claim @words()
    == if token.text.size > 1 or token.text.has('\n') {
      ended((old self).words())
    } else {
      (old self).words()
    }

  proof wording.wordless_ends(@words(), " ")
  if token.breaks_line() {
    @end_paragraph()
  } else if token.is_padded() {
    @add(Run { role: :wording, text: " " })
  }
}

pub fn Galley.add_text(
  edit self,
  token: Token,
  draft: Draft,
  is_struck: Bool = false,
  provision: Int = 0,
) {
  claim @keeps_marks(old self)
  claim @keeps_order(old self)
  claim if (old self).is_in_order() and token.kind is not :open(_) | :close(_) {
    @words() == layout.with_part((old self).words(), Part { token, fate: :kept }, "")
  }

  claim if token.kind is :open(_) | :close(_) { identical(self, old self) }

  run = Run {
    role: :wording,
    text: token.wording(),
    bracket: token.within.last()?.bracket,
    is_struck,
    provision,
  }

  match token.kind {
    :words if @spot() is some(spot) => @add_first_words(run, labels_of(token, draft, spot))
    :words if @begins_article(token, draft.provisions[provision]) => @add_article(run)
    :words | :escape | :mistake => @add(run)
    :reference => {
      at = draft.tokens.partition_point(it => it.start < token.start)
      @add(Run { ..run, role: :reference(at) })
    }
    :line_break => @end_paragraph()
    :heading => {
      @current.style = if token.text.trim() == "#" { :title } else { :heading }
      @current.heading = provision
    }
    :roll_call | :open(_) | :bar(_) | :close(_) | :tag(_) => {}
  }
}

// Where the next token stands, if the paragraph has nothing yet, or only a clause's number.
fn Galley.spot(self) -> Spot? {
  is_early = @current.style is :plain | :clause
    and @current.runs.all(run => run.role is :open | :bar | :gap | :label or run.text.is_blank())
    and @current.runs.count(run => run.role == :label) < 2
  if not is_early { return none }
  if @current.style == :plain { :at_start } else { :after_clause_number }
}

fn Galley.begins_article(self, token: Token, provision: Provision) -> Bool {
  provision.level == :article
    and provision.start == token.start
    and @current.runs.all(run => run.role == :gap or run.text.is_blank())
}

// The punctuation after the number goes with it, so that tidying finds no seam before it.
fn Galley.add_article(edit self, words: Run) {
  proved require words.role == :wording
  claim @keeps_marks(old self)
  claim @keeps_order(old self)
  claim @words() == with_text((old self).words(), words.text)

  (_, after) = split_article(words.text) else panic("the source has an article here")
  (_, title) = unicode.split_prefix_where(after, sets_off_a_number)
  cut = words.text.size - title.size
  number = words.text[..cut]
  proof wording.text_cut(@words(), words.text, cut)
  @add(Run { ..words, role: :article, text: number })
  @add(Run { ..words, text: words.text[cut..] })
}

pub fn Galley.has_body_text(self) -> Bool {
  @current.style is not :title | :heading
    and @current.runs.any(run => run.role == :wording and not run.text.is_blank())
}

fn Galley.add_first_words(edit self, words: Run, labels: Labels) {
  proved require words.role == :wording and are_cut_from(labels, words.text)
  claim @keeps_marks(old self)
  claim if (old self).awaits_number() {
    @is_in_order() and @words() == with_text((old self).words(), words.text)
  }

  var rest = words
  if labels.first is some(found) {
    @current.style = found.style
    rest = @add_number(rest, found)
  }

  if labels.item is some(found) { rest = @add_number(rest, found) }

  @add(rest)
}

// Returns what's left of the run.
fn Galley.add_number(edit self, words: Run, found: Numbered) -> Run {
  proved require words.role == :wording and numbering.has_words_of(found, words.text)
  claim @keeps_marks(old self) and result.role == :wording
  claim if (old self).awaits_number() {
    @awaits_number()
      and with_text(@words(), result.text) == with_text((old self).words(), words.text)
  }

  proof if @awaits_number() {
    numbers_have_ended(@current.runs)
    number_keeps_words(@words(), words.text, found)
  }

  @add(Run { ..words, role: :label, text: "{found.number} " })
  Run { ..words, text: found.wording }
}

pub fn Galley.end_paragraph(edit self) {
  claim @keeps_marks(old self)
  claim @keeps_order(old self)
  claim @words() == ended((old self).words()) and @current.runs.is_empty()

  last = replace(edit @current, Paragraph {})
  proof blanks_have_no_words(last.runs)
  if last.runs.any(run => not run.text.is_blank()) { @done.push(last) }
}

pub fn Galley.finish(take self) -> List<Paragraph> {
  @end_paragraph()
  @done
}
