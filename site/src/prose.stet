// Text that's ready to show.
import ./draft { Branch }

pub type Role =
  | wording
  | label    // A paragraph's number, such as "2." or "(b)", or its bullet.
  | article  // The start of a heading, such as "Article 5.". It's tidied as wording.
  | reference(token: Int)
  | flawed(token: Int)  // A reference that leads to no one provision in its reading.
  | undecided  // The mark for an undecided bracket. Nothing else in the code is called a mark.
  | lost_opening  // The notice that parts two lists, in place of a clause's removed opening line.
  | gap  // A removed phrase, until it's tidied away. Its text is how that phrase began.
  | open
  | bar
  | close
  | tag(Branch)

// `bracket` is the innermost one that the run comes from. Wording is struck once it has lost.
pub data Run {
  role: Role,
  text: Text,
  bracket: Int? = none,
  is_struck: Bool = false,
  // In a clean reading, the provision that it was typed in.
  provision: Int = 0,
  // The number that was typed, if renumbering has changed it.
  was: Text? = none,
}

// Whether this is a bracketed word, such as "[undecided]", which can't be taken for a blank.
pub spec fn is_mark(text: [u8]) -> Bool {
  text.size > 2
    and text[0] == '['
    and text[text.size - 1] == ']'
    and every byte in text { not byte.is_space() }
}

pub spec fn marks_in(runs: [Run]) -> [Run] { runs.filter(run => run.role == :undecided) }

pub spec fn are_legible(runs: [Run]) -> Bool {
  every run in runs {
    if run.role == :undecided { is_mark(run.text) }
  }
}

pub type Style = title | heading | plain | clause | item | bullet

pub data Paragraph {
  style: Style = :plain,
  has_removal: Bool = false,
  // In a clean reading, the provision that its "#" begins.
  heading: Int? = none,
  runs: List<Run> = [],
}

// A clause's number on a line of its own, to head whatever is left under it.
pub fn bare_number(clause: Paragraph) -> Paragraph {
  number = clause.runs.filter(run => run.role == :label)[0]
  Paragraph { ..clause, has_removal: true, runs: [Run { ..number, text: number.text.trim_end() }] }
}

pub spec fn all_marks(paragraphs: [Paragraph]) -> [Run] {
  paragraphs.flat_map(it => marks_in(it.runs))
}

pub fn Paragraph.plain_text(self) -> Text { @runs.map(run => run.text).join("") }

pub fn plain_text(paragraphs: [Paragraph]) -> Text {
  paragraphs.map(it => it.plain_text()).join("\n")
}
