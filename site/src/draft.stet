// What a negotiating draft is made of. The text is a flat list of tokens, each of which knows the
// alternatives around it, so a bracket can hold half a word or several articles.
import ./outline { Outline }
import ./provisions { Provision }

pub table Stance | sign: Str | label: Str {
  prefers        | "*"       | "prefers"
  supports       | "+"       | "supports"
  opposes        | "-"       | "opposes"
  silent         | ""        | "is silent"
}

pub data Delegation { key code: Text, name: Text }

// A stretch of the source, in bytes.
pub data Span { start: Int, end: Int }

// One alternative of one bracket, by their positions.
pub data Branch { bracket: Int, alternative: Int }

// Whether two things are in different alternatives of one bracket, so that no reading has both.
pub fn are_rivals(one: [Branch], other: [Branch]) -> Bool {
  shared = one.common_prefix(other).size
  shared < min(one.size, other.size) and one[shared].bracket == other[shared].bracket
}

pub data Alternative {
  // These are by the delegations' codes.
  stances: Map<Text, Stance> = Map(),
  // Where the tag is written. With no tag, it's the empty span where one would go.
  tag: Span = Span { start: 0, end: 0 },
}

pub data Bracket {
  alternatives: List<Alternative>,
  // The alternatives around the bracket, from the outermost in.
  within: List<Branch> = [],
  span: Span = Span { start: 0, end: 0 },
}

pub type Kind =
  | words
  | escape
  | reference
  | line_break
  | heading
  | roll_call
  | open(bracket: Int)
  | bar(bracket: Int)
  | close(bracket: Int)
  | tag(Branch)
  | mistake

// A bracket's own delimiters aren't `within` any of its alternatives.
pub data Token { kind: Kind, text: Text, start: Int = 0, within: List<Branch> = [] }

// What parts a later alternative from the wording before its bracket.
pub type Lead = space | new_paragraph

pub data Problem { span: Span, message: Text }

pub data Draft {
  delegations: List<Delegation> = [],
  // These are in the order that they open.
  brackets: List<Bracket> = [],
  tokens: List<Token> = [],
  problems: List<Problem> = [],
  // These are by the start of the alternative's first token.
  leads: Map<Int, Lead> = Map(),
  // These are in the source's order, and the outline counts them all.
  provisions: List<Provision> = [],
  outline: Outline = Outline {},
}

pub fn Alternative.stance(self, code: Str) -> Stance { @stances.get(code) else :silent }

pub fn Alternative.is_accepted_by(self, code: Str) -> Bool {
  // Silence is never support: it takes a tag that says so.
  claim result == (@stances.get(code) is some(:supports) | some(:prefers))

  @stance(code) is :supports | :prefers
}

pub fn Alternative.is_opposed_by(self, code: Str) -> Bool {
  claim result == (@stances.get(code) is some(:opposes))

  @stance(code) == :opposes
}

pub fn Draft.alternative(self, branch: Branch) -> edit Alternative {
  @brackets[branch.bracket].alternatives[branch.alternative]
}

pub fn Span.has(self, at: Int) -> Bool { @start <= at < @end }

pub fn Token.span(self) -> Span { Span { start: @start, end: @start + @text.size } }

// Whether it's part of a paragraph's text, and not notation. It may have only blanks.
pub fn Token.is_wording(self) -> Bool { @kind is :words | :escape | :reference }

pub fn Token.is_visible_wording(self) -> Bool { @is_wording() and not @text.is_blank() }

// For finding what comes next in the source, where a heading's "#" counts as much as a word.
pub fn Token.is_content(self) -> Bool { @is_visible_wording() or @kind == :heading }

// What it says, without an escape's backslash or a reference's angle brackets.
pub fn Token.wording(self) -> Str {
  match @kind {
    :escape => @text[1..]
    :reference => @text[1..@text.size - 1]
    else => @text
  }
}

// A "[", "|", "]" or tag takes the blanks that lay it out, so it can have a line break too.
pub fn Token.breaks_line(self) -> Bool { @text.has('\n') }

// Whether it's a "[" or a "|" with a blank after it, or a "]" with one before it. A line break
// counts as a blank.
pub fn Token.is_padded(self) -> Bool {
  match @kind {
    :open(_) | :close(_) => @text.size > 1
    :bar(_) => not @text.ends_with("|")
    else => false
  }
}

// The bracket of which this is the "[", a "|" or the "]".
pub fn Token.delimited_bracket(self) -> Int? {
  if @kind is :open(bracket) | :bar(bracket) | :close(bracket) { bracket } else { none }
}
