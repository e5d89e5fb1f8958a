// What holds of a Parser between one piece and the next.
part of parser

spec fn Parser.is_clean(self) -> Bool { @draft.problems.is_empty() }

spec fn Parser.has_seated(self, pieces: [Piece]) -> Bool {
  if @is_clean() {
    grammar.seats_everyone(@draft.delegations, pieces) and grammar.has_plain_roll(pieces)
  }
}

spec fn Parser.has_read(self, pieces: [Piece], count: Int) -> Bool {
  require 0 <= count <= pieces.size

  @draft.tokens.size == count
    and if @is_clean() {
      @draft.brackets.size == grammar.opened_before(pieces, count)
        and is_path_before(pieces, count, @path)
        and grammar.are_placed(@draft.tokens, pieces)
        and lists_its_brackets(@draft)
        and @is_past_its_tags()
        and follows_its_tags(@draft)
    }
}

// How the parser differs from what it `was` before this piece.
spec fn Parser.has_added(self, piece: Piece, was: Parser) -> Bool {
  token = @draft.tokens.last() else return false
  opened = was.draft.brackets.size
  grammar.is_read_from(token, piece)
    and (token.kind is :bar(_) | :close(_) or token.within == was.path)
    and (if token.kind is :open(number) { number == opened })
    and @draft.brackets.size == opened + Int(piece.shape == :open)
    and is_step(piece, opened, was.path, @path)
}

// No alternative that has a tag can be given another, which would replace its stances.
spec fn Parser.is_past_its_tags(self) -> Bool {
  (every depth, step in @path {
    step.bracket < @draft.brackets.size
      and every outer in 0..depth { @path[outer].bracket < step.bracket }
  })
    and every token in @draft.tokens {
      if token.kind is :tag(branch) {
        branch.bracket < @draft.brackets.size and every depth, step in @path {
          step.bracket != branch.bracket
            or step.alternative > branch.alternative
            or (step == branch and @is_after_tag and depth == @path.size - 1)
        }
      }
    }
}

// What one piece does to the parser's stack, when `opened` brackets came before it.
spec fn is_step(piece: Piece, opened: Int, before: [Branch], after: [Branch]) -> Bool {
  match piece.shape {
    :open => after.size == before.size + 1
      and after[..before.size] == before
      and after[before.size].bracket == opened
      and after[before.size].alternative == 0
    :bar => before.size > 0
      and after.size == before.size
      and after[..before.size - 1] == before[..before.size - 1]
      and after[before.size - 1].bracket == before[before.size - 1].bracket
      and after[before.size - 1].alternative == before[before.size - 1].alternative + 1
    :close => before.size > 0 and after == before[..before.size - 1]
    else => after == before
  }
}

proof fn stack_follows_the_delimiters(pieces: [Piece], at: Int, before: [Branch], after: [Branch]) {
  require 0 <= at < pieces.size
  require is_path_before(pieces, at, before)
  require is_step(pieces[at], grammar.opened_before(pieces, at), before, after)
  claim is_path_before(pieces, at + 1, after)
}
