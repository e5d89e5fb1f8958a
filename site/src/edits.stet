// The changes that the page's buttons make. The source is the only record, so each one rewrites it.
import ./draft { Branch, Span, Stance }
import ./parser { parse }

// The new source, and what to select in it.
pub data Edit { source: Text, selected: Span }

const placeholder = "new wording"

fn spliced(source: Str, span: Span, text: Str) -> Text {
  "{source[..span.start]}{text}{source[span.end..]}"
}

pub fn with_stance(source: Str, branch: Branch, code: Str, stance: Stance) -> Text {
  draft = parse(source)
  var alternative = copy draft.alternative(branch)
  alternative.stances[code] = stance
  entries = draft.delegations
    .filter(seat => alternative.stance(seat.code) != :silent)
    .map(seat => "{alternative.stance(seat.code).sign}{seat.code}")

  // An empty tag goes, unless it's all that keeps two bits of notation apart, or one from a blank.
  before = source[..alternative.tag.start]
  if entries.is_empty()
      and before.bytes.last() is not some('[' | '|' | '#' | '\\' | ' ' | '\t' | '\n') {
    return spliced(source, alternative.tag, "")
  }

  typed = source[alternative.tag.start..alternative.tag.end]
  blanks = if typed.is_empty() { space_after(before) } else { typed.cut('{').0 }
  spliced(source, alternative.tag, "{blanks}\{{entries.join(" ")}}")
}

// A space straight after "[" would become part of the text, and one after "#" would make a heading.
fn space_after(before: Str) -> Str {
  if before.bytes.last() is some('[' | '#' | ' ') { "" } else { " " }
}

pub fn with_alternative(source: Str, bracket: Int) -> Edit {
  draft = parse(source)
  last = draft.brackets[bracket].alternatives.last() else panic("a bracket has an alternative")
  added = "{space_after(source[..last.tag.end])}| {placeholder}"
  end = last.tag.end + added.size
  Edit {
    source: spliced(source, Span { start: last.tag.end, end: last.tag.end }, added),
    selected: Span { start: end - placeholder.size, end },
  }
}

// This is none if the new bracket would cut across another, or take one of its tags or bars.
pub fn with_bracket(source: Str, selected: Span) -> Edit? {
  chosen = source[selected.start..selected.end]
  start = selected.end - chosen.trim_start().size
  wording = if chosen.is_blank() { placeholder } else { chosen.trim() }
  edited = spliced(source, Span { start, end: start + chosen.trim().size }, "[{wording}]")
  span = Span { start, end: start + wording.size + 2 }

  draft = parse(edited)
  if draft.delegations != parse(source).delegations { return none }
  made = try draft.brackets.first_where(bracket => bracket.span == span)
  [only] = made.alternatives else return none
  if not only.stances.is_empty() or not draft.problems.is_empty() { return none }
  Edit { source: edited, selected: Span { start: span.start + 1, end: span.end - 1 } }
}

// Where, in `after`, the part that differs from `before` ends.
pub fn end_of_change(before: Str, after: Str) -> Int {
  start = before.common_prefix(after).size
  after.size - before[start..].common_suffix(after[start..]).size
}
