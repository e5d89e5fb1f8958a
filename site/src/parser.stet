// Reads the secretariat's source. It never gives up: a mistake is noted and the rest is still read,
// so that the full draft can be shown while someone is halfway through typing a bracket.
import ./draft {
  Alternative, Bracket, Branch, Delegation, Draft, Kind, Problem, Span, Stance, Token,
}
import unicode
import ./lexer { Piece }
import ./nesting { is_path_before, is_step, opened_before }

// Each token lists the alternatives around it, so a "[" key that's held down has to stop somewhere.
const deepest_nesting = 50

type Parser {
  draft: Draft = Draft {},
  // The alternatives that have been begun and not yet ended, from the outermost in.
  path: List<Branch> = [],
  is_after_tag: Bool = false,
}

// Each line that names a delegation has a seat of its own, in order, and there are no others.
pub spec fn seats_everyone(room: [Delegation], pieces: [Piece]) -> Bool {
  roll = pieces.filter(piece => piece.shape == :roll_call)
  room.size == roll.size
    and (every seat in 0..room.size { room[seat].code == code_in(roll[seat].text) })
    and every later in 0..room.size {
      every earlier in 0..later { room[earlier].code != room[later].code }
    }
}

pub spec fn is_read_from(token: Token, piece: Piece) -> Bool {
  token.text == piece.text and token.start == piece.start and match token.kind {
    :words => piece.shape == :words
    :escape => piece.shape == :escape
    :line_break => piece.shape == :line_break
    :heading => piece.shape == :heading
    :roll_call => piece.shape == :roll_call and token.within.is_empty()
    :open(_) => piece.shape == :open
    :bar(_) => piece.shape == :bar
    :close(_) => piece.shape == :close
    :tag(branch) => piece.shape == :tag and token.within.last() == branch
    :mistake => false
  }
}

// Whether each token knows every alternative around it. That leaves out "|" and "]", which have no
// wording.
pub spec fn are_placed(tokens: [Token], pieces: [Piece]) -> Bool {
  tokens.size <= pieces.size and every at, token in tokens {
    is_read_from(token, pieces[at])
      and (token.kind is :bar(_) | :close(_) or is_path_before(pieces, at, token.within))
      and if token.kind is :open(number) { number == opened_before(pieces, at) }
  }
}

// Whether there's a bracket for each "[" and no other, with the same alternatives around it.
pub spec fn lists_its_brackets(draft: Draft) -> Bool {
  (every token in draft.tokens {
    if token.kind is :open(number) {
      draft.brackets.get(number) is some(bracket) and bracket.within == token.within
    }
  })
    and every number in 0..draft.brackets.size {
      any token in draft.tokens { token.kind == :open(number) }
    }
}

// Whether an entry such as "+kor" gives this delegation this stance. No entry gives silence.
spec fn is_entry(entry: Str, code: Str, stance: Stance) -> Bool {
  entry.size > 1
    and (entry[0], stance) is ('+', :supports) | ('*', :prefers) | ('-', :opposes)
    and unicode.upper(entry[1..]) == code
}

// Whether the stances are just those that the entries give.
spec fn are_given_by(stances: Map<Text, Stance>, entries: [Text]) -> Bool {
  (every code, stance in stances {
    any entry in entries { is_entry(entry, code, stance) }
  })
    and every entry in entries {
      any code, stance in stances { is_entry(entry, code, stance) }
    }
}

// Whether each alternative has the stances that its own tag gives, or none if it has no tag.
pub spec fn follows_its_tags(draft: Draft) -> Bool {
  (every token in draft.tokens {
    if token.kind is :tag(branch) {
      draft.brackets.get(branch.bracket) is some(bracket)
        and bracket.alternatives.get(branch.alternative) is some(alternative)
        and are_given_by(alternative.stances, entries_in(token.text))
    }
  })
    and every number, bracket in draft.brackets {
      every at, alternative in bracket.alternatives {
        alternative.stances.is_empty() or any token in draft.tokens {
          token.kind == :tag(Branch { bracket: number, alternative: at })
        }
      }
    }
}

// No alternative that has a tag can be given another, which would replace its stances.
spec fn Parser.is_past_its_tags(self) -> Bool {
  (every depth, step in @path {
    step.bracket < @draft.brackets.size
      and every outer in 0..depth { @path[outer].bracket < step.bracket }
  })
    and every token in @draft.tokens {
      if token.kind is :tag(branch) {
        branch.bracket < @draft.brackets.size and every depth, step in @path {
          step.bracket != branch.bracket
            or step.alternative > branch.alternative
            or (step == branch and @is_after_tag and depth == @path.size - 1)
        }
      }
    }
}

pub fn parse(source: Str) -> Draft {
  claim result.tokens.size == lexer.split(source).size
  claim if result.problems.is_empty() { are_placed(result.tokens, lexer.split(source)) }

  claim if result.problems.is_empty() { lists_its_brackets(result) }
  claim if result.problems.is_empty() { follows_its_tags(result) }

  // Every "[" is closed.
  claim if result.problems.is_empty() {
    nesting.depth_before(lexer.split(source), result.tokens.size) == 0
  }

  claim if result.problems.is_empty() { seats_everyone(result.delegations, lexer.split(source)) }

  pieces = lexer.split(source)
  var parser = Parser {}
  for at, piece in pieces {
    invariant if parser.draft.problems.is_empty() {
      seats_everyone(parser.draft.delegations, pieces[..at])
    }

    invariant parser.draft.tokens.is_empty()
      and parser.draft.brackets.is_empty()
      and parser.path.is_empty()

    if piece.shape == :roll_call { parser.seat(piece) }
  }

  for at, piece in pieces {
    invariant parser.draft.tokens.size == at
    invariant if parser.draft.problems.is_empty() {
      seats_everyone(parser.draft.delegations, pieces)
    }

    invariant if parser.draft.problems.is_empty() {
      parser.draft.brackets.size == opened_before(pieces, at)
    }

    invariant if parser.draft.problems.is_empty() { is_path_before(pieces, at, parser.path) }
    invariant if parser.draft.problems.is_empty() { are_placed(parser.draft.tokens, pieces) }

    invariant if parser.draft.problems.is_empty() { lists_its_brackets(parser.draft) }

    invariant if parser.draft.problems.is_empty() { parser.is_past_its_tags() }
    invariant if parser.draft.problems.is_empty() { follows_its_tags(parser.draft) }

    spec before = parser.path
    parser.add(piece)
    prove if parser.draft.problems.is_empty() { is_path_before(pieces, at + 1, parser.path) } by {
      nesting.stack_follows_the_marks(pieces, at, before, parser.path)
    }
  }

  parser.finish(source.size)
}

fn span_of(piece: Piece) -> Span {
  Span { start: piece.start, end: piece.start + piece.text.size }
}

fn Parser.report(edit self, piece: Piece, message: Str) {
  start = piece.start + piece.text.size - piece.text.trim_start().size
  span = Span { start, end: start + piece.text.trim().size }
  @draft.problems.push(Problem { span, message })
}

fn Parser.mistake(edit self, piece: Piece, message: Str) -> Kind {
  @report(piece, message)
  :mistake
}

fn roll_words(line: Str) -> List<Str> { unicode.words(line.cut('@').1 else "") }

fn code_in(line: Str) -> Text { unicode.upper(roll_words(line).first() else "") }

// Reads a line such as "@KOR Korvath".
fn Parser.seat(edit self, piece: Piece) {
  spec room = old @draft.delegations
  claim if @draft.problems.is_empty() {
    old @draft.problems.is_empty()
      and @draft.delegations.size == room.size + 1
      and @draft.delegations[..room.size] == room
      and @draft.delegations[room.size].code == code_in(piece.text)
      and every seat in room { seat.code != @draft.delegations[room.size].code }
  }

  words = roll_words(piece.text)
  code = code_in(piece.text)
  if code.is_empty() or not code.char_list().all(unicode.is_word_char) {
    @report(piece, "Give a delegation a short code and then its name, as in @KOR Korvath.")
  } else if piece.text.count("@") > 1 {
    // Otherwise the second would be read as part of a name, and its consent wouldn't be needed.
    @report(piece, "Give each delegation a line of its own.")
  } else if @draft.delegations.any(seat => seat.code == code) {
    @report(piece, "Another delegation already has the code {code}.")
  } else {
    name = if words.size > 1 { words[1..].join(" ") } else { "{words[0]}" }
    @draft.delegations.push(Delegation { code, name })
  }
}

fn Parser.add(edit self, piece: Piece) {
  claim @draft.problems.size >= old @draft.problems.size
  claim identical(@draft.delegations, old @draft.delegations)
  claim if @draft.problems.is_empty() and lists_its_brackets(old @draft) {
    lists_its_brackets(@draft)
  }

  claim if @draft.problems.is_empty() and (old self).is_past_its_tags() { @is_past_its_tags() }
  claim if @draft.problems.is_empty()
      and (old self).is_past_its_tags()
      and follows_its_tags(old @draft) {
    follows_its_tags(@draft)
  }

  spec count = old @draft.tokens.size
  claim @draft.tokens.size == count + 1 and identical(@draft.tokens[..count], old @draft.tokens)
  claim if @draft.problems.is_empty() {
    token = @draft.tokens[count]
    is_read_from(token, piece)
      and (token.kind is :bar(_) | :close(_) or token.within == old @path)
      and if token.kind is :open(number) { number == old @draft.brackets.size }
  }

  claim if @draft.problems.is_empty() {
    @draft.brackets.size == old @draft.brackets.size + Int(piece.shape == :open)
  }

  claim if @draft.problems.is_empty() { is_step(piece, old @draft.brackets.size, old @path, @path) }

  // Without this, a forgotten "|" would give one wording the backers of two.
  if @is_after_tag and piece.shape is not :bar | :close {
    @report(piece, "A tag ends its alternative, so | or ] has to come next.")
  }

  kind: Kind = match piece.shape {
    :words => :words
    :escape => :escape
    :line_break => :line_break
    :heading => :heading
    :roll_call if @path.is_empty() => :roll_call
    :roll_call => @mistake(piece, "A delegation can't be named inside a bracket.")
    :open => @open(piece)
    :bar => @divide(piece)
    :close => @close(piece)
    :tag => @tag(piece)
    :stray_brace => @mistake(piece, `A tag needs both of its braces on one line, as in {+KOR}.`)
  }

  depth = if kind is :open(_) | :bar(_) { @path.size - 1 } else { @path.size }
  @is_after_tag = kind is :tag(_)
  @draft.tokens.push(Token { kind, text: piece.text, start: piece.start, within: @path[..depth] })
}

fn Parser.open(edit self, piece: Piece) -> Kind {
  if @path.size == deepest_nesting {
    return @mistake(piece, "Brackets can only be nested {deepest_nesting} deep.")
  }

  bracket = @draft.brackets.size
  @draft.brackets.push(Bracket {
    alternatives: [Alternative {}],
    within: @path,
    span: span_of(piece),
  })

  @path.push(Branch { bracket, alternative: 0 })
  :open(bracket)
}

fn Parser.end_alternative(edit self, at: Int) -> Branch? {
  branch = try @path.pop()
  if not @is_after_tag { @draft.alternative(branch).tag = Span { start: at, end: at } }
  branch
}

fn Parser.divide(edit self, piece: Piece) -> Kind {
  ended = @end_alternative(piece.start) else return @mistake(piece, "This | isn't in a bracket.")
  @draft.brackets[ended.bracket].alternatives.push(Alternative {})
  @path.push(Branch { bracket: ended.bracket, alternative: ended.alternative + 1 })
  :bar(ended.bracket)
}

fn Parser.close(edit self, piece: Piece) -> Kind {
  ended = @end_alternative(piece.start) else return @mistake(piece, "This ] was never opened.")
  @draft.brackets[ended.bracket].span.end = span_of(piece).end
  :close(ended.bracket)
}

fn Parser.tag(edit self, piece: Piece) -> Kind {
  branch = copy (@path.last() else return @mistake(piece, "This tag isn't in a bracket."))
  stances = @read_stances(piece)
  @draft.alternative(branch) = Alternative { stances, tag: span_of(piece) }
  :tag(branch)
}

fn entries_in(tag: Str) -> List<Text> {
  unicode.words(tag.trim().trim_prefix(`{`).trim_suffix(`}`).replace(",", " ")).map(it => "{it}")
}

fn Parser.read_stances(edit self, piece: Piece) -> Map<Text, Stance> {
  claim @draft.problems.size >= old @draft.problems.size
  claim identical(self, Parser {
    ..old self,
    draft: Draft { ..old @draft, problems: @draft.problems },
  })

  claim if @draft.problems.is_empty() { are_given_by(result, entries_in(piece.text)) }

  entries = entries_in(piece.text)
  var stances = Map<Text, Stance>()
  for at, entry in entries {
    invariant if @draft.problems.is_empty() { are_given_by(stances, entries[..at]) }

    match read_entry(entry) {
      none => @report(piece, "“{entry}” should be +, - or * and then a delegation's code.")
      some((code, _)) if not @draft.delegations.any(seat => seat.code == code) =>
        @report(piece, "No delegation has the code {code}.")
      some((code, _)) if stances.has(code) => @report(piece, "{code} is in this tag twice.")
      some((code, stance)) => stances[code] = stance
    }
  }

  stances
}

// Reads an entry such as "+KOR".
fn read_entry(entry: Str) -> (Text, Stance)? {
  claim if result is some((code, stance)) { is_entry(entry, code, stance) }

  stance = try Stance.all.first_where(it => it != :silent and entry.starts_with(it.sign))
  code = entry.trim_prefix(stance.sign)
  if code.is_empty() { none } else { (unicode.upper(code), stance) }
}

fn Parser.finish(take self, end: Int) -> Draft {
  claim result.problems.is_empty() == (old @draft.problems.is_empty() and old @path.is_empty())
  claim identical(result.tokens, old @draft.tokens)
  claim if result.problems.is_empty() { identical(result, old @draft) }

  for branch in @path {
    start = @draft.brackets[branch.bracket].span.start
    span = Span { start, end: start + 1 }
    @draft.problems.push(Problem { span, message: "This [ is never closed." })
    @draft.brackets[branch.bracket].span.end = end
  }

  @draft.problems.sort_by(problem => problem.span.start)
  @draft
}
