// Mends the spacing, punctuation and capitals where brackets were. It leaves the words alone, since
// in a treaty even an "and" is somebody's position.
import unicode
import ./layout
import ./prose { Paragraph, Run, all_marks, are_legible, bare_number, is_mark, marks_in }
import ./quotes { Quotation, are_paired, can_open_quotation, may_precede_quotation }
import ./wording { begins_with_separator, ended, is_wordless, with_text, words_in }

part proofs/tidy

// What's on one side of the place where two runs meet.
// A `blank` is one that doesn't close up by itself, such as a no-break space.
type Edge = start | blank | word | abbreviation | opener | closer | comma | dash | pause | stop
type Mend = keep_both | drop_left | drop_right | drop_both

// Two commas become one, and not none, because they may be part of a list.
table mend_gap(left: Edge, right: Edge) -> Mend {
  :blank                               | _                                  => :drop_left
  _                                    | :blank                             => :drop_right
  :opener                              | :closer                            => :drop_both
  :dash                                | :dash                              => :drop_both
  :comma or :dash                      | :comma or :dash or :pause          => :drop_left
  :comma or :dash or :pause            | :stop or :closer                   => :drop_left
  :start or :opener or :pause or :stop | :comma or :dash or :pause or :stop => :drop_right
  _                                    | _                                  => :keep_both
}

// A phrase that's kept can still bring one comma too many, as in "nets[, if lost,]."
table mend_seam(left: Edge, right: Edge) -> Mend {
  :comma | :comma or :pause or :stop or :closer => :drop_left
  _      | _                                    => :keep_both
}

// Punctuation only goes if it has met more. A full stop or a closer never gives way to what comes
// after it, and an opener only goes along with a closer.
claim every left: Edge {
  every right: Edge {
    left == :blank
      or right == :blank
      or every mend in [mend_gap(left, right), mend_seam(left, right)] {
        (if left is :word | :closer or right is :word | :opener { mend == :keep_both })
          and (if left is :stop | :abbreviation { mend is :keep_both | :drop_right })
          and (if left == :opener and mend is :drop_left | :drop_both { right == :closer })
          and (if right == :closer and mend is :drop_right | :drop_both { left == :opener })
      }
  }
}

table edge_of(char: Char) -> Edge {
  '(' or '“' or '‘' => :opener
  ')' or '”' or '’' => :closer
  ','               => :comma
  '—' or '–'        => :dash
  ';' or ':'        => :pause
  '.' or '?' or '!' => :stop
  else              => if char.is_space() { :blank } else { :word }
}

const abbreviations: List<Text> = [
  "etc.", "e.g.", "i.e.", "sp.", "spp.", "Art.", "No.", "para.", "Ltd.", "a.m.", "p.m.",
]

// No run here ends in a space. One that's due is held back until it's known what follows.
type Mender {
  runs: List<Run> = [],
  is_space_due: Bool = false,
  // How the first phrase that's just been removed began. It's empty once its sentence has ended.
  removed: Text? = none,
  // The wording before it was mended, where "No [in writing]." doesn't yet look like "No."
  typed: Text = "",
  // Whether the sentence runs on after the last full stop in `runs`.
  is_abbreviated: Bool = false,
  // These have read as far as the mending has got.
  quotations: List<Quotation> = [Quotation('\'', '\''), Quotation('«', '»')],
}

// An emptied clause keeps its number for now, and pruning.stet decides whether that stays.
pub fn all_tidied(paragraphs: [Paragraph]) -> List<Paragraph> {
  proved require every paragraph in paragraphs { are_legible(paragraph.runs) }
  claim all_marks(result) == all_marks(paragraphs)
  claim layout.are_tidied(result, paragraphs)

  var kept = List<Paragraph>()
  for at, paragraph in paragraphs {
    invariant all_marks(kept) == all_marks(paragraphs[..at])

    if tidied_paragraph(paragraph) is some(found) {
      kept.push(found)
    } else if paragraph.style == :clause {
      kept.push(bare_number(paragraph))
    }
  }

  kept
}

// A paragraph that has lost all its wording goes, and takes its number with it.
fn tidied_paragraph(paragraph: Paragraph) -> Paragraph? {
  proved require are_legible(paragraph.runs)
  claim marks_in(result?.runs else []) == marks_in(paragraph.runs)
  claim if result is some(kept) {
    layout.is_tidied(kept, paragraph)
  } else {
    layout.is_emptied(paragraph)
  }

  label = paragraph.runs.filter(run => run.role == :label)
  body = tidy(paragraph.runs.filter(run => run.role != :label))
  proof labels_are_not_marks(paragraph.runs)
  has_removal = paragraph.runs.any(run => run.role == :gap)
  if body.is_empty() and has_removal { return none }
  Paragraph { ..paragraph, has_removal, runs: label + body }
}

pub fn tidy(runs: [Run]) -> List<Run> {
  proved require are_legible(runs)
  claim wording.keeps_words(result, runs)
  claim marks_in(result) == marks_in(runs)

  var mender = Mender {}
  spec var progress: List<List<Int>> = [mender.words()]
  for at, run in runs {
    invariant mender.is_sound()
      and wording.follows(progress, runs[..at])
      and progress[at] == mender.words()

    if run.role != :gap { mender.add(run, runs[at + 1..]) } else { mender.leave_out(run.text) }

    spec progress += [mender.words()]
  }

  mender.runs
}

fn Mender.leave_out(edit self, phrase: Str) {
  proved require @is_sound()
  claim @is_sound() and @words() == (old self).words()
  claim marks_in(@runs) == marks_in(old @runs)

  if @removed is none | some("") { @removed = phrase }
  @read("[]")

  // The blanks before it go even if nothing follows.
  _ = @mend("", "")
}

fn Mender.read(edit self, text: Str) {
  claim identical(self, Mender { ..old self, quotations: @quotations })

  for edit quotation in @quotations { quotation.read(text) }
}

fn Mender.add(edit self, run: Run, later: [Run]) {
  proved require @is_sound() and are_legible([run])
  claim @is_sound()
  claim wording.adds_words((old self).words(), run.text, @words())
  claim marks_in(@runs) == marks_in(old @runs + [run])

  @typed.add(run.text)
  attached = attached_to(run, later)
  rest = @mend(run.text, attached)
  spec before = (old self).words()
  proof what_is_left_adds_words(self, before, run.text, rest)
  if rest.is_empty() { return }
  var text = rest.words().list().join(" ")
  if @needs_capital() and not keeps_its_case(text) {
    spec first = text.first_chars(1)
    proof wording.capital_adds_words(before, run.text, rest, text, first, unicode.upper(first))
    text = capitalized(text)
  }

  prove wording.adds_words(before, run.text, wording.spaced_as(rest, with_text(@words(), text)))
  @append(run, text, attached)
  @read(rest)
  @is_space_due = rest.trim_end().size < rest.size
  @removed = none
  if text.has('.') {
    @is_abbreviated = runs_on(@typed, later.first()?.text else "")
  }
}

// The kept text that follows `run`, unless that ends with a space.
fn attached_to(run: Run, later: [Run]) -> Text {
  if run.text.trim_end().size < run.text.size { return "" }
  later.first_where(it => it.role != :gap)?.text else ""
}

// Puts down a run's mended text, after any space that's due.
fn Mender.append(edit self, run: Run, text: Str, attached: Str) {
  proved require @is_sound() and text.size > 0
  proved require if run.role == :undecided { text == run.text and is_mark(text) }
  claim marks_in(@runs) == marks_in(old @runs + [run])
  claim @is_sound()
  claim words_in(@runs) == with_text((old self).words(), text)

  proof wording.wordless_ends(words_in(@runs), " ")
  proof if begins_with_separator(text) { wording.separator_comes_first(words_in(@runs), text) }
  if @is_space_due and @allows_space_before(text, attached) {
    bracket = if @runs.last() is some(last) and last.bracket == run.bracket {
      run.bracket
    } else {
      none
    }

    @runs.push(Run { role: :wording, text: " ", bracket })
  }

  @runs.push(Run { ..run, text })
}

// Whether the sentence runs on after the last full stop in `typed`, which `next` follows.
fn runs_on(typed: Str, next: Str) -> Bool {
  (before, some(after)) = typed.cut_last('.') else return false

  // The points inside a word are part of it, so "r.p.m." isn't "p.m."
  (_, word) = unicode.split_suffix_where(before, it => it == '.' or unicode.is_word_char(it))
  begins_with_pause(if after.is_empty() { next } else { after })
    or abbreviations.has("{word.trim_start_chars(ascii_set("."))}.")
}

fn begins_with_pause(text: Str) -> Bool { text.get(0) is some(',' | ';' | ':') }

// Takes off the punctuation that would collide, and returns what's left of the text.
fn Mender.mend(edit self, text: Str, attached: Str) -> Text {
  proved require @is_sound()
  claim @is_sound()
  claim @has_mended((old self).words(), text, result)
  claim result.size == 0 or not result[0].is_space()
  claim marks_in(@runs) == marks_in(old @runs)
  claim if is_mark(text) { result == text }

  var rest = text
  loop {
    invariant @is_sound() and @has_mended((old self).words(), text, rest)

    if rest.trim_start().size < rest.size {
      @is_space_due = true
      @read(" ")
    }

    proof wording.spaces_are_wordless(rest.bytes[..rest.size - rest.trim_start().size])
    proof wording.stripped_again(text, rest, rest.trim_start())
    rest = rest.trim_start()
    prove @has_mended((old self).words(), text, rest)
    (left, right) = (@left_edge(), @right_edge(rest, attached))
    mend = @mend_between(left, right, rest)
    if mend == :keep_both { return rest }
    proof if mend != :drop_left { wording.first_is_wordless(rest) }
    if mend != :drop_right { @drop_last_char() }
    if mend != :drop_left and rest.next_char() is some(char) { @read("{char}") }

    // What has gone may have been all that kept two words apart, or the blank in « nets ».
    if mend == :drop_both or left == :blank or right is :blank | :closer { @is_space_due = true }

    // The abbreviation's full stop now stands for the one that came after the bracket.
    if left == :abbreviation and right == :stop {
      @is_abbreviated = begins_with_pause(rest)
      @removed = none
    } else if right == :stop and @removed is not none and not @needs_capital() {
      @removed = ""
    }
  }
}

// The tables go by the kinds of edges, and these exceptions by the characters themselves.
fn Mender.mend_between(self, left: Edge, right: Edge, text: Str) -> Mend {
  match (left, right) {
    (:opener, :closer) if not @is_closed_by(text) => :keep_both
    (:start | :opener | :stop | :abbreviation, :stop) if begins_with_ellipsis(text) => :keep_both
    (:stop | :abbreviation, :stop) if @last_char() == '.' and text.starts_with(".") => :drop_right
    else => if @removed is none { mend_seam(left, right) } else { mend_gap(left, right) }
  }
}

fn begins_with_ellipsis(text: Str) -> Bool { text.starts_with("...") or text.starts_with(". . .") }

fn Mender.drop_last_char(edit self) {
  proved require @is_sound() and @ends_with_separator()
  claim @is_sound()
  claim ended(words_in(@runs)) == words_in(old @runs)
  claim marks_in(@runs) == marks_in(old @runs)

  var last = @runs.pop() else return
  _ = last.text.pop()
  proof separator_ends_words(old @runs, last.text.size)
  proof wording.spaces_are_wordless(last.text.bytes[last.text.trim_end().size..])
  proof wording.tail_is_cut(words_in(@runs), last.text, last.text.trim_end().size)
  @is_space_due = last.text.ends_with(" ")
  @runs.push(Run { ..last, text: last.text.trim_end() })
  while @runs.last() is some(run) and run.text.is_blank() {
    invariant marks_in(@runs) == marks_in(old @runs) and are_legible(@runs)

    proof wording.blanks_are_wordless(run.text)
    proof wording.wordless_ends(words_in(@runs[..@runs.size - 1]), run.text)
    if not run.text.is_empty() { @is_space_due = true }
    _ = @runs.pop()
  }
}

fn Mender.left_edge(self) -> Edge {
  claim if result is not :start | :word { @ends_with_separator() }
  claim if result != :word and @is_sound() { has_ended(words_in(@runs)) }

  var text: Str = (@runs.last() else return :start).text
  char = text.next_back() else return :start
  prove if wording.is_separator(Int(char)) { has_ended(words_in(@runs)) } by {
    separator_ends_words(@runs, text.size)
  }

  match char {
    '.' if @is_abbreviated => :abbreviation
    '"' => if @is_in_quotes() { :opener } else { :closer }
    '\'' | '«' if @has_open_quotation(char) => :opener
    else => edge_of(char)
  }
}

fn Mender.right_edge(self, text: Str, attached: Str) -> Edge {
  claim if result != :word { begins_with_separator(text) }

  var rest = text
  char = rest.next_char() else return :word
  if begins_word(char, "{rest.first_chars(2)}{attached.first_chars(2)}") { return :word }
  match char {
    '"' => if @is_in_quotes() { :closer } else { :opener }
    '\'' | '»' if @has_open_quotation(char) => :closer
    else => edge_of(char)
  }
}

fn Mender.last_char(self) -> Char? { last_char((try @runs.last()).text) }

fn last_char(text: Str) -> Char? {
  var rest = text
  rest.next_back()
}

fn first_char(text: Str) -> Char? {
  var rest = text
  rest.next_char()
}

fn Mender.is_closed_by(self, text: Str) -> Bool {
  @last_char() is some(opening)
    and first_char(text) is some(closing)
    and are_paired(opening, closing)
}

fn Mender.has_open_quotation(self, char: Char) -> Bool {
  @quotations.any(it => it.is_open and it.is_written_with(char))
}

// None of ".5", "’90", "’s", "–18" and "–[undecided]" begins with punctuation.
fn begins_word(char: Char, after: Str) -> Bool {
  var rest = after
  next = rest.next_char() else return false
  match char {
    '.' => next.is_digit()
    '’' | '\'' | '»' => unicode.is_word_char(next)
    '–' if next == '.' => rest.get(0) is some('0'..='9')
    '–' => edge_of(next) == :word
      and next is not '"' | '\'' | '«' | '»'
      and not unicode.is_letter(next)
    else => false
  }
}

fn Mender.is_in_quotes(self) -> Bool {
  var is_open = false, previous: Char = ' '
  for run in @runs {
    for char in run.text.chars {
      if char == '"' { is_open = not is_open and may_precede_quotation(previous) }
      previous = char
    }
  }

  is_open
}

fn Mender.allows_space_before(self, text: Str, attached: Str) -> Bool {
  match (@left_edge(), @right_edge(text, attached)) {
    (:start, _) | (_, :comma | :pause | :stop) => false
    (:opener, _) => @is_padded(@last_char())
    (_, :closer) => @is_padded(first_char(text))
    else => true
  }
}

fn Mender.is_padded(self, quote: Char?) -> Bool {
  quote is some(char) and @quotations.any(it => it.is_written_with(char) and it.is_padded)
}

// A sentence that loses its first words passes its capital on.
fn Mender.needs_capital(self) -> Bool {
  claim if result and @is_sound() { has_ended(@words()) }

  removed: Str = @removed else return false
  first = removed.char_list().first_where(it => not it.is_space() and not can_open_quotation(it))
  first is some(letter) and unicode.is_upper(letter) and match @left_edge() {
    :start | :stop => true
    :opener => @opens_sentence()
    else => false
  }
}

// Whether the openers that the runs end with are the first thing in their sentence.
fn Mender.opens_sentence(self) -> Bool {
  text = @runs.map(run => run.text).join("")
  (before, openers) =
    unicode.split_suffix_where(text, it => it == '(' or it.is_space() or can_open_quotation(it))
  stop = last_char(before) else return true

  // A straight quote that touches the stop closes a quotation, and the sentence runs on after that.
  if openers[0] is '"' | '\'' { return false }
  edge_of(stop) == :stop and not (stop == '.' and @is_abbreviated)
}

// A capital would make another word of "pH" or "mW".
fn keeps_its_case(text: Str) -> Bool {
  text.first_chars(2).char_list() is [_, second] and unicode.is_upper(second)
}

fn capitalized(text: Str) -> Text {
  claim if text.size > 0 { result.size > 0 }
  claim if is_mark(text) { result == text }

  first = text.first_chars(1)
  "{unicode.upper(first)}{text[first.size..]}"
}
