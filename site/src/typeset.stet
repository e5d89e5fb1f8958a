// Lays out a reading's chosen tokens as paragraphs, with a gap or a mark for each bracket that gave
// it no wording.
import unicode
import ./draft { Draft }
import ./galley { Galley }
import ./labels { past_numbers }
import ./layout { open_points }
import ./prose { Paragraph, Run, all_marks, are_legible, is_mark }
import ./reading { Part }

pub fn laid_out(parts: [Part], draft: Draft, marker: Str?) -> List<Paragraph> {
  proved require if marker is some(text) { is_mark(text) }
  claim every paragraph in result { are_legible(paragraph.runs) }
  claim layout.lays_out(result, parts, draft, marker else "")
  claim if marker is not none {
    all_marks(result).map(it => it.bracket) == open_points(parts)
  }

  beginnings = beginnings_in(draft)
  worded = worded_brackets(parts)
  var galley = Galley()
  for at, part in parts {
    invariant galley.is_legible() and galley.is_in_order()
    invariant galley.words() == layout.chosen_words(parts[..at], draft, marker else "")
    invariant if marker is not none {
      galley.marks().map(it => it.bracket) == open_points(parts[..at])
    }

    if draft.leads.get(part.token.start) is some(lead) { galley.add_lead(lead) }
    if part.token.kind is :open(_) | :close(_) { galley.add_padding(part.token) }
    if stand_in(part, marker, beginnings, worded) is some(run) { galley.add(run) }
    galley.add_text(part.token, draft, provision: draft.outline.provision_at(part.token, draft))
  }

  galley.finish()
}

// What takes the place of a bracket from which no wording was taken.
fn stand_in(part: Part, marker: Str?, beginnings: Map<Int, Text>, worded: Set<Int>) -> Run? {
  :open(bracket) = part.token.kind else return none
  match part.fate {
    :kept if worded.has(bracket) => none
    :undecided if marker is some(text) => Run { role: :undecided, text, bracket }
    else => Run { role: :gap, text: beginnings.get(bracket) else "", bracket }
  }
}

// The brackets from which something was taken. The "no text" alternative has only its tag.
fn worded_brackets(parts: [Part]) -> Set<Int> {
  var worded = Set<Int>()
  for part in parts {
    if part.token.kind is not :tag(_) and part.token.within.last() is some(branch) {
      worded.add(branch.bracket)
    }
  }

  worded
}

// How each bracket's wording begins, from after any number to at least its first word.
fn beginnings_in(draft: Draft) -> Map<Int, Text> {
  var beginnings = Map<Int, Text>(), is_line_empty = true
  for token in draft.tokens {
    if token.breaks_line() { is_line_empty = true }

    // An escape is passed over, so that "\[Sic\]" begins with its capital.
    if not token.is_wording() or token.kind == :escape { continue }
    opens_line = is_line_empty
    is_line_empty = opens_line and token.text.is_blank()
    if token.within.is_empty() { continue }
    words = past_numbers(token, draft, opens_line)
    for branch in token.within {
      edit beginning = beginnings.get_or_insert(branch.bracket, "")
      if not beginning.chars.any(unicode.is_word_char) { beginning.add(words.trim_start()) }
    }
  }

  beginnings
}
