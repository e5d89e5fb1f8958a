import ./helpers { picked }

// With few letters, codes often share a start. The last two share their first byte.
type Spelling = List<u8> where 1 <= it.size <= 4
type Spellings = List<Spelling> where it.size <= 8

fn code_of(spelling: Spelling) -> Text {
  spelling.map(pick => "{picked("SAÉÈ".char_list(), pick)}").join("")
}

test "no two delegations have the same flag" (spellings: Spellings) {
  codes = spellings.map(code_of)
  for one in codes {
    for other in codes {
      expect (initials_of(one, codes) == initials_of(other, codes)) == (one == other)
    }
  }
}

test "a flag has the shortest start that's its own, or else its whole code" (spellings: Spellings) {
  codes = spellings.map(code_of)
  for code in codes {
    starts = List.filled_by(code.char_count(), at => code.first_chars(at + 1))
    own = starts.first_where(start => codes.all(it => it == code or not it.starts_with(start)))
    expect initials_of(code, codes) == (own else code)
  }
}
