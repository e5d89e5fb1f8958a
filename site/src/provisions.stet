// Finds the headings, clauses, items and other paragraphs of the source, in all its alternatives.
import ./characters { has_words }
import ./draft { Branch, Draft, Token, are_rivals }
import ./labels { Spot, labels_of, may_have_number }
import ./numbering { Numbered, split_item }
import ./numerals { base_of, plain_number, position_of_letters, position_of_roman, split_article }

// A provision belongs to the last one before it that's less deep. A `point` has a bullet, or a
// number such as "(1)", and a `passage` has neither. An article comes after its `heading`, since a
// reading can have the heading without the number.
pub table Level | depth: Int {
  draft         | 0
  title         | 1
  heading       | 2
  article       | 2
  subheading    | 3
  clause        | 3
  dotted_clause | 3
  letter        | 4
  roman         | 5
  point         | 6
  passage       | 6
}

pub data Provision {
  level: Level,
  // This is plain, as in "1 bis" or "b", or else empty.
  number: Text = "",
  // These are of the token that it begins in.
  start: Int = 0,
  within: List<Branch> = [],
  // Whether that token has a word after the number.
  has_words: Bool = false,
  // Whether its number is typeset as wording, as the last in "(b) (i)" is.
  is_inline: Bool = false,
  // The levels whose counts start again here, as at the words that lead in to a list.
  restarts: List<Level> = [],
}

// What a line has so far.
type Stage = nothing | hashes | clause_number | item_number | wording

// A line can be at several stages, since they depend on what a reading takes from its brackets.
type Scan {
  found: List<Provision> = [Provision { level: :draft }],
  stages: List<Stage> = [:nothing],
  // For each open bracket, the stages before it, and those that it can end at.
  open: List<(List<Stage>, List<Stage>)> = [],
}

// The first stands for the draft itself, so that all wording belongs to some provision.
pub fn provisions_in(draft: Draft) -> List<Provision> {
  var scan = Scan {}
  for token in draft.tokens { scan.read(token, draft) }
  var found = take scan.found
  for at in 0..found.size {
    if found[at].level == :roman and is_a_letter(found, at) { found[at].level = :letter }
    if (found[at].level, found[at].number[..]) is (:letter, "a") | (:roman, "i") {
      restart_at_lead_in(edit found, at)
    }
  }

  found
}

fn Scan.read(edit self, token: Token, draft: Draft) {
  if draft.leads.get(token.start) is some(:new_paragraph) { @stages = [:nothing] }
  match token.kind {
    :line_break => @stages = [:nothing]
    :open(_) => {
      if token.breaks_line() { @stages = [:nothing] }
      @open.push((@stages, @stages))
    }
    :bar(_) | :close(_) => @end_alternative(token)
    :heading => @add_heading(token)
    :words => @add_wording(token, @add_numbers(token, draft))

    // The full draft shows a mistake as text, so it can begin a paragraph too.
    :mistake => @add_wording(token, token.text)
    else => if token.is_wording() { @add_wording(token, token.wording()) }
  }
}

fn Scan.end_alternative(edit self, token: Token) {
  (before, earlier) = @open.pop() else panic("the parser only divides or closes an open bracket")
  ends = earlier + @stages.filter(it => not earlier.has(it))
  if token.kind is :bar(_) {
    @stages = before
    @open.push((before, ends))
  } else {
    @stages = if token.breaks_line() { [:nothing] } else { ends }
  }
}

fn Scan.add(edit self, token: Token, level: Level, number: Str = "", wording: Str = "") {
  @found.push(Provision {
    level,
    number: plain_number(number),
    start: token.start,
    within: token.within,
    has_words: has_words(wording),
    restarts: if level == :subheading { [:clause] } else { [] },
  })
}

fn Scan.add_heading(edit self, token: Token) {
  level: Level = match token.text.trim() {
    "#" => :title
    "##" => :heading
    else => :subheading
  }

  @add(token, level)
  @stages = if level == :heading { [:hashes] } else { [:wording] }
}

fn Scan.add_wording(edit self, token: Token, text: Str) {
  if text.is_blank() { return }
  if @stages == [:nothing] { @add(token, :passage, wording: text) }
  @stages = [:wording]
}

// Returns the wording that follows them.
fn Scan.add_numbers(edit self, token: Token, draft: Draft) -> Text {
  if @stages.has(:hashes)
      and may_have_number(token, draft)
      and split_article(token.text) is some((number, wording)) {
    @add(token, :article, number: number, wording: wording)
    return token.text
  }

  var rest = token.text
  if @spot() is some(spot) {
    labels = labels_of(token, draft, spot)
    if labels.first is some(found) { rest = @add_number(token, found) }
    if labels.item is some(found) { rest = @add_number(token, found) }
  }

  // The "(i)" of "(b) (i)" is no label, but without a place, the "(ii)" below it would become
  // "(i)".
  if @stages.has(:item_number)
      and split_item(rest)?.number == "(i)"
      and may_have_number(token, draft) {
    @add(token, :roman, number: "i", wording: rest)
    @found[@found.size - 1].is_inline = true
  }

  rest
}

// The earliest that the next token can stand in its paragraph, if that lets it have a number.
fn Scan.spot(self) -> Spot? {
  if @stages.has(:nothing) { return :at_start }
  if @stages.has(:clause_number) { :after_clause_number } else { none }
}

fn Scan.add_number(edit self, token: Token, found: Numbered) -> Text {
  @add(token, level_of(found), number: found.number, wording: found.wording)
  @stages = match found.style {
    :clause => [:clause_number]
    :item => [:item_number]
    else => [:wording]
  }

  found.wording
}

// An "(i)" is Roman until its neighbors are known.
fn level_of(found: Numbered) -> Level {
  number = plain_number(found.number)
  match found.style {
    :clause => if number.has('.') { :dotted_clause } else { :clause }
    :item if position_of_roman(base_of(number)) is not none => :roman
    :item if position_of_letters(base_of(number)) is not none => :letter
    else => :point
  }
}

// Whether a numeral such as "(i)" carries on the letters, and not a Roman list.
fn is_a_letter(found: [Provision], at: Int) -> Bool {
  item = found[at]
  spot = position_of_letters(base_of(item.number)) else return false
  last_letter = found[..at].last_where(it => is_beside(it, item, :letter)) else return false
  is_inserted = item.number.has(' ')
  if last_letter.level != :letter
      or last_letter.start == item.start
      or position_of_letters(base_of(last_letter.number)) != spot - Int(not is_inserted) {
    return false
  }

  before: read Provision? = found[..at].last_where(it => is_beside(it, item, :roman))
  after: read Provision? = found[at + 1..].first_where(it => is_beside(it, item, :roman))
  not (before is some(previous) and are_roman_neighbors(previous, item))
    and not (after is some(next) and are_roman_neighbors(item, next))
}

// Whether `other` can be read with `item`, and is no deeper than `level`.
fn is_beside(other: Provision, item: Provision, level: Level) -> Bool {
  other.level.depth <= level.depth and not are_rivals(other.within, item.within)
}

fn are_roman_neighbors(first: Provision, second: Provision) -> Bool {
  first.level == :roman
    and second.level == :roman
    and position_of_roman(base_of(first.number)).map(it => it + 1)
      == position_of_roman(second.number)
}

// The paragraphs just before a list's first item part it from any list before them.
fn restart_at_lead_in(edit found: List<Provision>, first: Int) {
  for at in reverse 0..first {
    if are_rivals(found[at].within, found[first].within) { continue }
    if found[at].level is not :point | :passage { return }
    found[at].restarts = [found[first].level]
  }
}
