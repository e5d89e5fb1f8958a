// Reads the secretariat's source. It never gives up: a mistake is noted and the rest is still read,
// so that the full draft can be shown while someone is halfway through typing a bracket.
import ./draft {
  Alternative, Bracket, Branch, Delegation, Draft, Kind, Problem, Span, Stance, Token,
}
import unicode
import ./lexer { Piece, code_in, entries_in, roll_words }
import ./grammar { are_given_by, follows_its_tags, is_entry, is_path_before, lists_its_brackets }
import ./directory { faulty_references }
import ./leads { leads_in }
import ./outline { outline_of }
import ./provisions { provisions_in }

part proofs/parser

// Each token lists the alternatives around it, so a "[" key that's held down has to stop somewhere.
const deepest_nesting = 50

type Parser {
  draft: Draft = Draft {},
  // The alternatives that have been begun and not yet ended, from the outermost in.
  path: List<Branch> = [],
  is_after_tag: Bool = false,
}

// A draft with a mistake has no clean text, so these say little about one.
pub fn parse(source: Str) -> Draft {
  spec written = lexer.split(source)
  claim result.tokens.size == written.size
  claim if result.problems.is_empty() { grammar.seats_everyone(result.delegations, written) }
  claim if result.problems.is_empty() { grammar.has_plain_roll(written) }
  claim if result.problems.is_empty() { grammar.are_placed(result.tokens, written) }
  claim if result.problems.is_empty() { grammar.closes_every_bracket(written) }
  claim if result.problems.is_empty() { lists_its_brackets(result) }
  claim if result.problems.is_empty() { follows_its_tags(result) }

  pieces = lexer.split(source)
  var parser = Parser {}
  for at, piece in pieces {
    invariant parser.has_seated(pieces[..at]) and parser.has_read(pieces, 0)

    if piece.shape == :roll_call { parser.seat(piece) }
  }

  for at, piece in pieces {
    invariant parser.has_seated(pieces) and parser.has_read(pieces, at)
    invariant if parser.is_clean() { follows_its_tags(parser.draft) }

    spec before = parser.path
    parser.add(piece)
    prove if parser.is_clean() { is_path_before(pieces, at + 1, parser.path) } by {
      stack_follows_the_delimiters(pieces, at, before, parser.path)
    }
  }

  with_references_checked(with_structure(parser.finish(source.size)))
}

// Each of these is found from the one before.
fn with_structure(take draft: Draft) -> Draft {
  draft.leads = leads_in(draft)
  draft.provisions = provisions_in(draft)
  draft.outline = outline_of(draft.provisions, _ => true)
  draft
}

// This needs the outline, so it comes last, and puts all the mistakes in the source's order.
fn with_references_checked(take draft: Draft) -> Draft {
  draft.problems.append(faulty_references(draft))
  draft.problems.sort_by(problem => problem.span.start)
  draft
}

fn span_of(piece: Piece) -> Span {
  Span { start: piece.start, end: piece.start + piece.text.size }
}

fn Parser.report(edit self, piece: Piece, message: Str) {
  start = piece.start + piece.text.size - piece.text.trim_start().size
  span = Span { start, end: start + piece.text.trim().size }
  @draft.problems.push(Problem { span, message })
}

fn Parser.mistake(edit self, piece: Piece, message: Str) -> Kind {
  @report(piece, message)
  :mistake
}

// Reads a line such as "@KOR Korvath".
fn Parser.seat(edit self, piece: Piece) {
  spec room = old @draft.delegations
  claim if @is_clean() {
    old @draft.problems.is_empty()
      and grammar.is_plain(piece.text)
      and @draft.delegations.size == room.size + 1
      and @draft.delegations[..room.size] == room
      and @draft.delegations[room.size].code == code_in(piece.text)
      and every seat in room { seat.code != @draft.delegations[room.size].code }
  }

  words = roll_words(piece.text)
  code = code_in(piece.text)
  if code.is_empty() or not code.char_list().all(unicode.is_word_char) {
    @report(piece, "Give a delegation a short code and then its name, as in @KOR Korvath.")
  } else if piece.text.count("@") > 1 {
    // Otherwise the second would be read as part of a name, and its consent wouldn't be needed.
    @report(piece, "Give each delegation a line of its own.")
  } else if piece.text.bytes.any(byte => byte is '[' | ']' | '|' | '{' | '}') {
    // Otherwise a paragraph that had run on to this line would be lost, along with its disputes.
    @report(piece, "A delegation's line can't have a bracket or a tag on it.")
  } else if @draft.delegations.any(seat => seat.code == code) {
    @report(piece, "Another delegation already has the code {code}.")
  } else {
    name = if words.size > 1 { words[1..].join(" ") } else { "{words[0]}" }
    @draft.delegations.push(Delegation { code, name })
  }
}

fn Parser.add(edit self, piece: Piece) {
  spec was = old self
  spec count = old @draft.tokens.size
  claim identical(@draft.delegations, was.draft.delegations)
  claim @draft.tokens.size == count + 1 and identical(@draft.tokens[..count], was.draft.tokens)
  claim if @is_clean() { was.is_clean() and @has_added(piece, was) }
  claim if @is_clean() and lists_its_brackets(was.draft) { lists_its_brackets(@draft) }
  claim if @is_clean() and was.is_past_its_tags() { @is_past_its_tags() }
  claim if @is_clean() and was.is_past_its_tags() and follows_its_tags(was.draft) {
    follows_its_tags(@draft)
  }

  // Without this, a forgotten "|" would give one wording the backers of two.
  if @is_after_tag and piece.shape is not :bar | :close {
    @report(piece, "A tag ends its alternative, so | or ] has to come next.")
  }

  kind: Kind = match piece.shape {
    :words => :words
    :escape => :escape
    :reference => :reference
    :line_break => :line_break
    :heading => :heading
    :roll_call if @path.is_empty() => :roll_call
    :roll_call => @mistake(piece, "A delegation can't be named inside a bracket.")
    :open => @open(piece)
    :bar => @divide(piece)
    :close => @close(piece)
    :tag => @tag(piece)
    :stray_brace => @mistake(piece, `A tag needs both of its braces on one line, as in {+KOR}.`)
    :stray_angle =>
      @mistake(piece, "A reference needs its > on the same line, and no bracket inside it.")
  }

  depth = if kind is :open(_) | :bar(_) { @path.size - 1 } else { @path.size }
  @is_after_tag = kind is :tag(_)
  @draft.tokens.push(Token { kind, text: piece.text, start: piece.start, within: @path[..depth] })
}

fn Parser.open(edit self, piece: Piece) -> Kind {
  if @path.size == deepest_nesting {
    return @mistake(piece, "Brackets can only be nested {deepest_nesting} deep.")
  }

  bracket = @draft.brackets.size
  @draft.brackets.push(Bracket {
    alternatives: [Alternative {}],
    within: @path,
    span: span_of(piece),
  })

  @path.push(Branch { bracket, alternative: 0 })
  :open(bracket)
}

fn Parser.end_alternative(edit self, at: Int) -> Branch? {
  branch = try @path.pop()
  if not @is_after_tag { @draft.alternative(branch).tag = Span { start: at, end: at } }
  branch
}

fn Parser.divide(edit self, piece: Piece) -> Kind {
  ended = @end_alternative(piece.start) else return @mistake(piece, "This | isn't in a bracket.")
  @draft.brackets[ended.bracket].alternatives.push(Alternative {})
  @path.push(Branch { bracket: ended.bracket, alternative: ended.alternative + 1 })
  :bar(ended.bracket)
}

fn Parser.close(edit self, piece: Piece) -> Kind {
  ended = @end_alternative(piece.start) else return @mistake(piece, "This ] was never opened.")
  @draft.brackets[ended.bracket].span.end = span_of(piece).end
  :close(ended.bracket)
}

fn Parser.tag(edit self, piece: Piece) -> Kind {
  branch = copy (@path.last() else return @mistake(piece, "This tag isn't in a bracket."))
  stances = @read_stances(piece)
  @draft.alternative(branch) = Alternative { stances, tag: span_of(piece) }
  :tag(branch)
}

fn Parser.read_stances(edit self, piece: Piece) -> Map<Text, Stance> {
  claim @draft.problems.size >= old @draft.problems.size
  claim identical(self, Parser {
    ..old self,
    draft: Draft { ..old @draft, problems: @draft.problems },
  })

  claim if @is_clean() { are_given_by(result, entries_in(piece.text)) }

  entries = entries_in(piece.text)
  var stances = Map<Text, Stance>()
  for at, entry in entries {
    invariant if @is_clean() { are_given_by(stances, entries[..at]) }

    match read_entry(entry) {
      none => @report(piece, "“{entry}” should be +, - or * and then a delegation's code.")
      some((code, _)) if not @draft.delegations.any(seat => seat.code == code) =>
        @report(piece, "No delegation has the code {code}.")
      some((code, _)) if stances.has(code) => @report(piece, "{code} is in this tag twice.")
      some((code, stance)) => stances[code] = stance
    }
  }

  stances
}

// Reads an entry such as "+KOR".
fn read_entry(entry: Str) -> (Text, Stance)? {
  claim if result is some((code, stance)) { is_entry(entry, code, stance) }

  stance = try Stance.all.first_where(it => it != :silent and entry.starts_with(it.sign))
  code = entry.trim_prefix(stance.sign)
  if code.is_empty() { none } else { (unicode.upper(code), stance) }
}

fn Parser.finish(take self, end: Int) -> Draft {
  claim result.problems.is_empty() == (old @draft.problems.is_empty() and old @path.is_empty())
  claim identical(result.tokens, old @draft.tokens)
  claim if result.problems.is_empty() { identical(result, old @draft) }

  for branch in @path {
    start = @draft.brackets[branch.bracket].span.start
    span = Span { start, end: start + 1 }
    @draft.problems.push(Problem { span, message: "This [ is never closed." })
    @draft.brackets[branch.bracket].span.end = end
  }

  @draft
}
